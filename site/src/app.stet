// Hull Blocks and Lifts: a ship's assembly outline, with its crane lifts and its steel orders.
import icons { Icon }
import widgets/dialog
import widgets/shortcuts
import widgets/toasts
import widgets/tooltips
import ./order_sheet
import ./rules/plan { is_sound }
import ./stamps
import ./store
import ./views/figures { Figures }
import ./views/outline_import { OutlineImport }
import ./views/part_editor { PartDialog }
import ./views/save_warning { SaveWarning }
import ./views/toolbar { Toolbar }
import ./views/workspace { Workspace }

// No handler saves a plan that hasn't been validated. Undo and redo only bring back earlier ones.
claim before store.accept(_, plan) { is_sound(plan) }
claim never uses store.save except [store.accept, store.step_back, store.step_forward]
claim never uses Storage.set except [store.save]

// Within a plan, ordered steel stays on order or on the list to cancel, until the buyer clicks
// "Done".
claim never uses store.accept except [
  store.apply_edit,
  store.apply_regrouping,
  store.replace_plan,
  store.mark_canceled,
]

// Nothing is saved over a plan that this tab hasn't shown.
claim before store.save(_) { store.check_up_to_date returned true }

// Nor is a list of orders written from a plan that another tab has since marked.
claim before order_sheet.to_csv(_) { store.check_up_to_date returned true }

// Storage alone can't say that, since a busy window's copy of it is out of date.
claim before order_sheet.to_csv(_) { stamps.is_behind returned false }

type Shortcut = undo | redo

const commands = [
  shortcuts.Command { id: Shortcut.undo, label: "Undo", keys: "mod+z" },
  shortcuts.Command { id: Shortcut.redo, label: "Redo", keys: "mod+shift+z" },
]

fn run(shortcut: Shortcut) {
  match shortcut {
    :undo => store.step_back()
    :redo => store.step_forward()
  }
}

view Page() {
  var listener = shortcuts.Listener()

  <div class="app" on.keydown={if @listener.press(event, commands) is some(id) { run(id) }}>
    <header class="masthead dark">
      <h1><Icon name={icons.ship}/>"Hull Blocks and Lifts"</h1>
      <Figures/>
      <Toolbar/>
    </header>
    <SaveWarning/>
    <main><Workspace/></main>
    <PartDialog/>
    <OutlineImport/>
    <dialog.ConfirmDialog/>
    <toasts.ToastList/>
    <tooltips.Tooltips/>
  </div>
}
