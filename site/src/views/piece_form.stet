import ../rules/outline { Contour, Form, Grade, Piece, Position, Steel }
import ../rules/units { Name, PlanDate }
import ../store
import ./form_dialog { Buttons, NumberField }

// With no `piece`, this makes a new one.
pub view PieceForm(piece: Piece?, on.save: Piece, on.cancel) {
  live at = piece?.position else Position { x: 0, y: 0, z: 0 }
  live drawn = piece?.form else Form { length: 10, breadth: 3, height: 0 }

  fn submit(name: Name, steel: Steel, position: Position, size: Form, ordered_on: PlanDate?) {
    id = piece?.id else store.current.unused_part_id()
    on.save(Piece { id, name: name.trim(), steel, position, form: size, ordered_on })
  }

  <form on.submit={submit(form)}>
    <div class="fields">
      <label class="double">
        "Name" <input name="name" value={piece?.name else ""} autocomplete="off"/>
      </label>
      <label>
        "Ordered on"
        <input name="ordered_on" type="date" max="{store.date_today}" value={piece?.ordered_on}/>
      </label>
    </div>
    <div class="fields">
      <NumberField
        label="Weight (kg)"
        name="steel.kilograms"
        initial={piece.map(it => "{it.steel.kilograms}") else ""}
      />
      <label>
        "Grade"
        <select name="steel.grade" value={(piece?.steel.grade else Grade.a).name}>
          for grade in Grade.all { <option value={grade.name}>{grade.label}</option> }
        </select>
      </label>
      <NumberField
        label="Thickness (mm)"
        name="steel.thickness"
        initial={piece.map(it => "{it.steel.thickness}") else ""}
      />
    </div>
    <fieldset class="fields">
      <legend>"Its center of gravity in the hull, in meters"</legend>
      <NumberField label="Forward of the stern" name="position.x" initial="{@at.x}"/>
      <NumberField label="To port (− is starboard)" name="position.y" initial="{@at.y}"/>
      <NumberField label="Above the keel" name="position.z" initial="{@at.z}"/>
    </fieldset>
    <fieldset class="fields">
      <legend>"Its size in the pictures, in meters. A flat plate has one side of 0."</legend>
      <NumberField label="Length" name="size.length" initial="{@drawn.length}"/>
      <NumberField label="Breadth" name="size.breadth" initial="{@drawn.breadth}"/>
      <NumberField label="Height" name="size.height" initial="{@drawn.height}"/>
      <label>
        "Shape"
        <select name="size.contour" value={@drawn.contour.name}>
          for contour in Contour.all { <option value={contour.name}>{contour.name}</option> }
        </select>
      </label>
    </fieldset>
    <Buttons on.cancel={on.cancel()}/>
  </form>
}
