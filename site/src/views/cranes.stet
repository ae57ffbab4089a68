import icons { Icon }
import ../rules/lifting { Crane, Limit }
import ../rules/units { Id, Name }
import ../store
import ./form_dialog { Buttons, FormDialog, NumberField }

pub view Cranes() {
  // A new crane has an id that's not in the plan yet.
  var editing: Id? = none

  fn save(id: Id, name: Name, limit_a: Limit, limit_b: Limit) {
    store.change(plan => plan.put_crane(Crane { id, name: name.trim(), limit_a, limit_b }))
    @editing = none
  }

  <section class="card stack cranes">
    <div class="row">
      <h2>"Cranes"</h2>
      <button class="small end" on.click={@editing = store.current.unused_crane_id()}>
        <Icon name={icons.plus}/>"Add crane"
      </button>
    </div>
    if store.current.cranes.is_empty() {
      <p class="muted">"There are none, so no stage can have a lift."</p>
    }
    <ul class="list" tabindex="-1">
      for crane in store.current.cranes {
        <li>
          <div>
            {crane.name}
            <small>"Hook A up to {crane.limit_a} t, hook B up to {crane.limit_b} t"</small>
          </div>
          <button
            class="ghost icon small"
            aria-label="Edit {crane.name}"
            on.click={@editing = crane.id}
          >
            <Icon name={icons.pencil}/>
          </button>
          <button
            class="ghost icon small"
            aria-label="Remove {crane.name}"
            on.click={store.change(plan => plan.cranes.retain(other => other.id != crane.id))}
          >
            <Icon name={icons.trash_2}/>
          </button>
        </li>
      }
    </ul>
  </section>
  if @editing is some(id) {
    crane = store.current.crane(id)
    <FormDialog
      title={if crane is none { "Add a crane" } else { "Edit the crane" }}
      on.close={@editing = none}
    >
      <form on.submit={save(id, form)}>
        <label>"Name" <input name="name" value={crane?.name else ""} autocomplete="off"/></label>
        <div class="fields">
          <NumberField
            label="Hook A's limit (t)"
            name="limit_a"
            initial={crane.map(it => "{it.limit_a}") else ""}
          />
          <NumberField
            label="Hook B's limit (t)"
            name="limit_b"
            initial={crane.map(it => "{it.limit_b}") else ""}
          />
        </div>
        <Buttons on.cancel={@editing = none}/>
      </form>
    </FormDialog>
  }
}
