// The buttons that act on the whole plan.
import icons { Icon }
import ../history
import ../store
import ./plan_menu { PlanMenu }

pub view Toolbar() {
  <div class="toolbar">
    <button
      class="ghost icon"
      aria-label="Undo"
      data-tip="Undo"
      disabled={not history.can_undo}
      on.click={store.step_back()}
    >
      <Icon name={icons.undo_2}/>
    </button>
    <button
      class="ghost icon"
      aria-label="Redo"
      data-tip="Redo"
      disabled={not history.can_redo}
      on.click={store.step_forward()}
    >
      <Icon name={icons.redo_2}/>
    </button>
    <PlanMenu/>
  </div>
}
