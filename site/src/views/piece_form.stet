import calls
import editing { Draft }
import form_state
import ../rules/outline { Contour, Form, Grade, Piece, Position, Steel, usual_form }
import ../rules/units { Name, PlanDate }
import ../store
import ../today
import ./form_dialog { Buttons }

data PieceEntry { name: Name, steel: Steel, position: Position, form: Form, ordered_on: PlanDate? }

fn entry_for(piece: Piece) -> PieceEntry {
  PieceEntry {
    name: piece.name,
    steel: piece.steel,
    position: piece.position,
    form: piece.form,
    ordered_on: piece.ordered_on,
  }
}

// With no `piece`, this makes a new one.
pub view PieceForm(piece: Piece?, on.save: Piece, on.cancel) {
  var draft = Draft.of(piece.map(entry_for)).preset((edit new) => {
    if piece is none {
      new.steel.grade.set(:a)
      new.position.set(Position { x: 0, y: 0, z: 0 })
      new.form.set(usual_form)
    }
  })

  fn submit(change: calls.Edit<PieceEntry?>) {
    entry = form_state.typed(change) else return
    PieceEntry { name, steel, position, form: size, ordered_on } = entry
    id = piece?.id else store.new_id()
    on.save(Piece { id, name: name.trim(), steel, position, form: size, ordered_on })
  }

  <form edits={edit @draft} key={piece?.id} autocomplete="off" on.submit={submit(form)}>
    <div class="fields">
      <label class="double">"Name" <input value={edit @draft.name}/></label>
      <label>
        "Ordered on" <input type="date" max="{today.date}" value={edit @draft.ordered_on}/>
      </label>
    </div>
    <div class="fields">
      <label>"Weight (kg)" <input value={edit @draft.steel.kilograms}/></label>
      <label>
        "Grade"
        <select value={edit @draft.steel.grade}>
          for grade in Grade.all { <option value={grade.name}>{grade.label}</option> }
        </select>
      </label>
      <label>"Thickness (mm)" <input value={edit @draft.steel.thickness}/></label>
    </div>
    <fieldset class="fields">
      <legend>"Its center of gravity in the hull, in meters"</legend>
      <label>"Forward of the stern" <input value={edit @draft.position.x}/></label>
      <label>"To port (− is starboard)" <input value={edit @draft.position.y}/></label>
      <label>"Above the keel" <input value={edit @draft.position.z}/></label>
    </fieldset>
    <fieldset class="fields">
      <legend>"Its size in the pictures, in meters. A flat plate has one side of 0."</legend>
      <label>"Length" <input value={edit @draft.form.length}/></label>
      <label>"Breadth" <input value={edit @draft.form.breadth}/></label>
      <label>"Height" <input value={edit @draft.form.height}/></label>
      <label>
        "Shape"
        <select value={edit @draft.form.contour}>
          for contour in Contour.all { <option value={contour.name}>{contour.name}</option> }
        </select>
      </label>
    </fieldset>
    <Buttons on.cancel={on.cancel()}/>
  </form>
}
