// The buttons that add, edit, mirror and remove parts, and the dialog that they open.
import icons { Icon }
import widgets/dialog
import ../changes
import ../rules/edits
import ../rules/mirroring
import ../rules/outline { Part, Piece, Stage }
import ../rules/units { Id }
import ../selection
import ../store
import ../words
import ./closing { CloseIfReplaced }
import ./form_dialog { FormDialog }
import ./piece_form { PieceForm }
import ./stage_form { StageForm }

type Subject = new_piece(into: Id) | new_stage(into: Id) | existing(Id)

var subject: Subject? = none

fn close() { @subject = none }

fn add(part: Part, into: Id) {
  if changes.edit_plan(plan => edits.add(edit plan, part, into)) {
    selection.select(part.id())
    close()
  }
}

fn save_piece(piece: Piece) {
  if changes.edit_plan(plan => edits.revise(edit plan, piece)) { close() }
}

fn save_stage(stage: Stage) {
  if changes.edit_plan(plan => plan.hull.edit_stage(stage.id, it => it = copy stage)) { close() }
}

fn mirror(id: Id) {
  least_id = store.new_id()
  var twin = id
  if changes.edit_plan(plan => twin = mirroring.mirror(edit plan, id, least_id).id()) {
    selection.select(twin)
  }
}

action delete(piece: Piece) {
  skip if running

  detail = "The hull will be {words.weight(piece.steel.kilograms)} lighter."
    + if piece.ordered_on is none {
      ""
    } else {
      " Its steel is already on order, and will be listed to cancel."
    }

  if await dialog.confirm(
    "Delete {piece.name}?",
    detail: detail,
    accept: "Delete",
    is_destructive: true,
  ) {
    selection.select(selection.stage)
    changes.edit_plan(plan => edits.delete(edit plan.hull, piece))
  }
}

pub view AddButtons() {
  live tip = "Adds it to {store.results.name(selection.stage)}"

  <button class="ghost small" data-tip={@tip} on.click={@subject = :new_piece(selection.stage)}>
    <Icon name={icons.plus}/>"Add piece"
  </button>
  <button class="ghost small" data-tip={@tip} on.click={@subject = :new_stage(selection.stage)}>
    <Icon name={icons.plus}/>"Add stage"
  </button>
}

pub view PartButtons(id: Id) {
  <button class="small" on.click={@subject = :existing(id)}>
    <Icon name={icons.pencil}/>"Edit"
  </button>
  if id != store.current.hull.id {
    // The first click selects the twin, which a second mustn't mirror back.
    <button
      class="small"
      data-tip="Adds its twin on the other side of the ship"
      on.click={if event.click_count <= 1 { mirror(id) }}
    >
      <Icon name={icons.flip_vertical_2}/>"Mirror"
    </button>
  }
  if store.results.need(id) is some(need) {
    <button
      class="small icon"
      aria-label="Delete this piece"
      data-tip="Delete this piece"
      on.click={delete(need.piece)}
    >
      <Icon name={icons.trash_2}/>
    </button>
  } else if id != store.current.hull.id {
    <button
      class="small"
      data-tip="Removes the stage, and leaves its parts in the next one"
      on.click={if event.click_count <= 1 { changes.ungroup(id) }}
    >
      <Icon name={icons.ungroup}/>"Ungroup"
    </button>
  }
}

pub view PartDialog() {
  if delete.running { <CloseIfReplaced on.close={delete.stop()}/> }
  if @subject is some(subject) {
    <FormDialog title={title_for(subject)} on.close={close()}>
      match subject {
        :new_piece(into) => <PieceForm
          key={into}
          piece={none}
          on.save={add(:piece(value), into)}
          on.cancel={close()}
        />
        :new_stage(into) => <StageForm
          key={into}
          stage={none}
          on.save={add(:stage(value), into)}
          on.cancel={close()}
        />
        :existing(id) => <EditForm id={id}/>
      }
    </FormDialog>
  }
}

view EditForm(id: Id) {
  if store.results.need(id) is some(need) {
    <PieceForm key={id} piece={need.piece} on.save={save_piece(value)} on.cancel={close()}/>
  } else if store.results.job(id) is some(job) {
    <StageForm key={id} stage={copy job.stage} on.save={save_stage(value)} on.cancel={close()}/>
  } else {
    <p>"It has been removed in another tab."</p>
    <button on.click={close()}>"Close"</button>
  }
}

fn title_for(about: Subject) -> Text {
  match about {
    :new_piece(_) => "Add a piece"
    :new_stage(_) => "Add a stage"
    :existing(id) => if store.results.job(id) is none { "Edit the piece" } else { "Edit the stage" }
  }
}
