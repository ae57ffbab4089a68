// Hull Blocks and Lifts: a ship's assembly outline, with its crane lifts and its steel orders.
import icons { Icon }
import widgets/toasts
import ./views/figures { Figures }
import ./views/outline_pane { OutlinePane }

view Page() {
  <div class="app">
    <header class="masthead dark">
      <h1><Icon name={icons.ship}/>"Hull Blocks and Lifts"</h1>
      <Figures/>
    </header>
    <main><OutlinePane/></main>
    <toasts.ToastList/>
  </div>
}
