import ../rules/lifting { Direction, Lift }
import ../rules/outline { Stage }
import ../rules/units { Name, WorkingDays }
import ../store
import ./form_dialog { Buttons, NumberField }

// With no `stage`, this makes a new one.
pub view StageForm(stage: Stage?, on.save: Stage, on.cancel) {
  var is_lifted = stage?.lift is not none

  fn submit(name: Name, days: WorkingDays, lift: Lift?) {
    id = stage?.id else store.current.unused_part_id()
    on.save(Stage { id, name: name.trim(), days, lift, parts: stage?.parts else [] })
  }

  <form on.submit={submit(form)}>
    <div class="fields">
      <label class="double">
        "Name" <input name="name" value={stage?.name else ""} autocomplete="off"/>
      </label>
      <NumberField label="Working days" name="days" initial="{stage?.days else 5}"/>
    </div>
    if store.current.cranes.first() is some(crane) {
      <label>
        <input type="checkbox" checked={edit @is_lifted}/>"A crane lifts it when it's finished"
      </label>
      if @is_lifted {
        <LiftFields
          lift={stage?.lift
            else Lift { crane: crane.id, direction: :along, hook_a: 0, hook_b: 10, gear: 0.5 }}
        />
      }
    } else {
      <p class="muted">"To give it a lift, first add a crane in the Yard tab."</p>
    }
    <Buttons on.cancel={on.cancel()}/>
  </form>
}

view LiftFields(lift: Lift) {
  <div class="fields">
    <label>
      "Crane"
      <select name="lift.crane" value="{lift.crane}">
        for crane in store.current.cranes { <option value="{crane.id}">{crane.name}</option> }
      </select>
    </label>
    <label>
      "Line of the hooks"
      <select name="lift.direction" value={lift.direction.name}>
        for direction in Direction.all {
          <option value={direction.name}>{direction.label}</option>
        }
      </select>
    </label>
  </div>
  <div class="fields">
    <NumberField label="Hook A at (m)" name="lift.hook_a" initial="{lift.hook_a}"/>
    <NumberField label="Hook B at (m)" name="lift.hook_b" initial="{lift.hook_b}"/>
    <NumberField label="Gear on each hook (t)" name="lift.gear" initial="{lift.gear}"/>
  </div>
  <small class="muted">
    "Hooks are measured forward of the stern, or if they're side to side, to port of the centerline."
  </small>
}
