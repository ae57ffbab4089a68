import calls
import editing { Draft }
import form_state
import icons { Icon }
import ../changes
import ../rules/lifting { Crane, Limit }
import ../rules/units { Id, Name }
import ../store
import ./form_dialog { Buttons, FormDialog }

pub view Cranes() {
  // A new crane has an id that's not in the plan yet.
  var open_crane: Id? = none

  <section class="card stack cranes">
    <div class="row">
      <h2>"Cranes"</h2>
      <button class="small end" on.click={@open_crane = store.new_id()}>
        <Icon name={icons.plus}/>"Add crane"
      </button>
    </div>
    if store.current.cranes.is_empty() {
      <p class="muted">"There are none, so no stage can have a lift."</p>
    }
    <ul class="list" tabindex="-1">
      for crane in store.current.cranes {
        <li>
          <div>
            {crane.name}
            <small>"Hook A up to {crane.limit_a} t, hook B up to {crane.limit_b} t"</small>
          </div>
          <button
            class="ghost icon small"
            aria-label="Edit {crane.name}"
            on.click={@open_crane = crane.id}
          >
            <Icon name={icons.pencil}/>
          </button>
          <button
            class="ghost icon small"
            aria-label="Remove {crane.name}"
            on.click={changes.edit_plan(plan => plan.cranes.retain(other => other.id != crane.id))}
          >
            <Icon name={icons.trash_2}/>
          </button>
        </li>
      }
    </ul>
  </section>
  if @open_crane is some(id) {
    crane = store.current.crane(id)
    <FormDialog
      title={if crane is none { "Add a crane" } else { "Edit the crane" }}
      on.close={@open_crane = none}
    >
      <CraneForm key={id} id={id} crane={crane} on.close={@open_crane = none}/>
    </FormDialog>
  }
}

data CraneEntry { name: Name, limit_a: Limit, limit_b: Limit }

view CraneForm(id: Id, crane: Crane?, on.close) {
  var draft = Draft.of(crane.map(it => CraneEntry {
    name: it.name,
    limit_a: it.limit_a,
    limit_b: it.limit_b,
  })).preset((edit new) => new.switch(true))

  fn save(change: calls.Edit<CraneEntry?>) {
    entry = form_state.typed(change) else return
    CraneEntry { name, limit_a, limit_b } = entry
    if changes.edit_plan(plan => plan.put_crane(Crane {
      id,
      name: name.trim(),
      limit_a,
      limit_b,
    })) {
      on.close()
    }
  }

  <form edits={edit @draft} key={id} autocomplete="off" on.submit={save(form)}>
    <label>"Name" <input value={edit @draft.name}/></label>
    <div class="fields">
      <label>"Hook A's limit (t)" <input value={edit @draft.limit_a}/></label>
      <label>"Hook B's limit (t)" <input value={edit @draft.limit_b}/></label>
    </div>
    <Buttons on.cancel={on.close()}/>
  </form>
}
