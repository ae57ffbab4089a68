// The outline as the planner has it: a row for each part, with names in place of ids, and with no
// lifts or orders.
import ./names { comparable }
import ./outline { Form, Part, Position, Stage, Steel }
import ./plan { Refusal }
import ./units { WorkingDays }

pub type Entry = stage(days: WorkingDays) | piece(steel: Steel, position: Position, form: Form)
pub data Row { name: Text, joined_in: Text?, entry: Entry }

pub table Column | heading: Str     | is_required: Bool {
  part           | "Name"           | true
  joined_in      | "Joined in"      | true
  days           | "Days"           | true
  weight         | "Weight (kg)"    | true
  grade          | "Grade"          | true
  thickness      | "Thickness (mm)" | true
  x              | "X"              | true
  y              | "Y"              | true
  z              | "Z"              | true
  length         | "Length"         | false
  breadth        | "Breadth"        | false
  height         | "Height"         | false
  shape          | "Shape"          | false
}

// Each stage comes just before its parts.
pub fn rows_of(part: Part, joined_in: Text? = none) -> List<Row> {
  name: Text = comparable(part.name())
  match part {
    :piece(it) => [Row { name, joined_in, entry: :piece(it.steel, it.position, it.form) }]
    :stage(it) => [Row { name, joined_in, entry: :stage(it.days) }]
      + it.parts.flat_map(inner => rows_of(inner, name))
  }
}

pub fn cell(row: Row, column: Column) -> Text {
  match (column, row.entry) {
    (:part, _) => row.name
    (:joined_in, _) => row.joined_in else ""
    (:days, :stage(days)) => "{days}"
    (:weight, :piece(steel, _, _)) => "{steel.kilograms}"
    (:grade, :piece(steel, _, _)) => steel.grade.label
    (:thickness, :piece(steel, _, _)) => "{steel.thickness}"
    (:x, :piece(_, position, _)) => "{position.x}"
    (:y, :piece(_, position, _)) => "{position.y}"
    (:z, :piece(_, position, _)) => "{position.z}"
    (:length, :piece(_, _, form)) => "{form.length}"
    (:breadth, :piece(_, _, form)) => "{form.breadth}"
    (:height, :piece(_, _, form)) => "{form.height}"
    (:shape, :piece(_, _, form)) => form.contour.name
    else => ""
  }
}

pub fn check_names(hull: Stage) {
  var seen = Set<Text>()
  for row in rows_of(:stage(hull)) {
    if seen.has(row.name) {
      fail Refusal {
        reason: "More than one of the plan's parts is named “{row.name}”. An outline goes by names, so give each its own first.",
      }
    }

    seen.add(row.name)
  }
}

// How many of the parts here, at any depth, are just as the row says.
pub spec fn matches(part: Part, joined_in: Text?, row: Row) -> Int {
  is_match = row.name == comparable(part.name()) and row.joined_in == joined_in and match part {
    :piece(piece) => row.entry == Entry.piece(piece.steel, piece.position, piece.form)
    :stage(stage) => row.entry == Entry.stage(stage.days)
  }

  Int(is_match) + match part {
    :piece(_) => 0
    :stage(stage) => stage.parts.sum(inner => matches(inner, comparable(stage.name), row))
  }
}
