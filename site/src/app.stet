// Hull Blocks and Lifts: a ship's assembly outline, with its crane lifts and its steel orders.
import icons { Icon }
import widgets/dialog
import widgets/shortcuts
import widgets/toasts
import widgets/tooltips
import ./changes
import ./order_sheet
import ./other_tabs
import ./rules/outline_writer
import ./rules/plan { is_sound }
import ./rules/revision
import ./stamps
import ./views/figures { Figures }
import ./views/outline_import { OutlineImport }
import ./views/part_editor { PartDialog }
import ./views/save_warning { SaveWarning }
import ./views/toolbar { Toolbar }
import ./views/workspace { Workspace }

// No handler saves a plan that hasn't been validated. Undo and redo only bring back earlier ones.
claim before changes.save_as_step(_, _, plan) { is_sound(plan) }

claim never uses changes.save_unless_behind except [
  changes.save_as_step,
  changes.undo,
  changes.redo,
]

claim never uses Storage.set except [changes.save_unless_behind]

// Within a plan, ordered steel stays on order or on the list to cancel, until the buyer clicks
// "Done".
claim never uses changes.save_as_step except [
  changes.edit_plan,
  changes.regroup_and_report,
  changes.replace_plan,
  changes.mark_canceled,
]

// Nothing is saved over a plan that this tab hasn't shown.
claim before changes.save_unless_behind(_) { other_tabs.catch_up_or_refuse returned true }

// Nor is a list of orders written from a plan that another tab has since marked.
claim before order_sheet.to_csv(_) { other_tabs.catch_up_or_refuse returned true }

// Storage alone can't say that, since a busy window's copy of it is out of date.
claim before order_sheet.to_csv(_) { stamps.is_behind returned false }

// An import is worked out from the newest plan, and the outline isn't downloaded without a look.
claim before revision.revised(_, _, _) { other_tabs.catch_up_or_refuse returned true }
claim before outline_writer.to_csv(_) { other_tabs.catch_up_for_copy returned true }

type Shortcut = undo | redo

const commands = [
  shortcuts.Command { id: Shortcut.undo, label: "Undo", keys: "mod+z" },
  shortcuts.Command { id: Shortcut.redo, label: "Redo", keys: "mod+shift+z" },
]

fn run(shortcut: Shortcut) {
  match shortcut {
    :undo => changes.undo()
    :redo => changes.redo()
  }
}

view Page() {
  var listener = shortcuts.Listener()

  <div class="app" on.keydown={if @listener.press(event, commands) is some(id) { run(id) }}>
    <header class="masthead dark">
      <h1><Icon name={icons.ship}/>"Hull Blocks and Lifts"</h1>
      <Figures/>
      <Toolbar/>
    </header>
    <SaveWarning/>
    <main><Workspace/></main>
    <PartDialog/>
    <OutlineImport/>
    <dialog.ConfirmDialog/>
    <toasts.ToastList/>
    <tooltips.Tooltips/>
  </div>
}
