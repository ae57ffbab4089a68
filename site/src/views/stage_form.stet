import calls
import editing { Draft }
import form_state
import ../rules/lifting { Direction, Lift }
import ../rules/outline { Stage }
import ../rules/units { Name, WorkingDays }
import ../store
import ./form_dialog { Buttons }

data StageEntry { name: Name, days: WorkingDays = 5, lift: Lift? = none }

// With no `stage`, this makes a new one.
pub view StageForm(stage: Stage?, on.save: Stage, on.cancel) {
  var draft = Draft.of(stage.map(it => StageEntry { name: it.name, days: it.days, lift: it.lift }))
    .preset((edit new) => new.switch(true))

  fn submit(change: calls.Edit<StageEntry?>) {
    entry = form_state.typed(change) else return
    id = stage?.id else store.new_id()
    parts = stage?.parts else []
    on.save(Stage { id, name: entry.name.trim(), days: entry.days, lift: entry.lift, parts })
  }

  <form edits={edit @draft} key={stage?.id} autocomplete="off" on.submit={submit(form)}>
    <div class="fields">
      <label class="double">"Name" <input value={edit @draft.name}/></label>
      <label>"Working days" <input value={edit @draft.days}/></label>
    </div>
    if store.current.cranes.is_empty() {
      <p class="muted">"To give it a lift, first add a crane in the Yard tab."</p>
    } else {
      <label>
        <input type="checkbox" checked={edit @draft.lift}/>"A crane lifts it when it's finished"
      </label>
    }
    if @draft.lift.is_on() {
      <div class="fields">
        <label>
          "Crane"
          <select value={edit @draft.lift.crane}>
            <option value="">"Choose one"</option>
            for crane in store.current.cranes { <option value="{crane.id}">{crane.name}</option> }
          </select>
        </label>
        <label>
          "Line of the hooks"
          <select value={edit @draft.lift.direction}>
            <option value="">"Choose one"</option>
            for direction in Direction.all {
              <option value={direction.name}>{direction.label}</option>
            }
          </select>
        </label>
      </div>
      <div class="fields">
        <label>"Hook A at (m)" <input value={edit @draft.lift.hook_a}/></label>
        <label>"Hook B at (m)" <input value={edit @draft.lift.hook_b}/></label>
        <label>"Gear on each hook (t)" <input value={edit @draft.lift.gear}/></label>
      </div>
      <small class="muted">
        "Hooks are measured forward of the stern, or if they're side to side, to port of the centerline."
      </small>
    }
    <Buttons on.cancel={on.cancel()}/>
  </form>
}
