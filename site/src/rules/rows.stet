// The outline as the planner has it: a row for each part, with names in place of ids, and with no
// lifts or orders.
import unicode
import ./outline { Form, Part, Piece, Position, Stage, Steel }
import ./plan { Refusal }
import ./units { WorkingDays }

pub type Entry = stage(days: WorkingDays) | piece(steel: Steel, position: Position, form: Form)
pub data Row { name: Text, joined_in: Text?, entry: Entry }

// A cell can't keep the spaces around a name, so a part goes by its name without them.
pub fn in_cell(name: Str) -> Str { unicode.trim(name) }

// Each stage comes just before its parts.
pub fn rows_of(part: Part, joined_in: Text? = none) -> List<Row> {
  name: Text = in_cell(part.name())
  match part {
    :piece(it) => [Row { name, joined_in, entry: :piece(it.steel, it.position, it.form) }]
    :stage(it) => [Row { name, joined_in, entry: :stage(it.days) }]
      + it.parts.flat_map(inner => rows_of(inner, name))
  }
}

pub fn check_names(hull: Stage) {
  var seen = Set<Text>()
  for row in rows_of(:stage(hull)) {
    if seen.has(row.name) {
      fail Refusal {
        reason: "More than one of the plan's parts is named “{row.name}”. An outline goes by names, so give each its own first.",
      }
    }

    seen.add(row.name)
  }
}

// How many of the parts here, at any depth, are just as the row says.
pub spec fn matches(part: Part, joined_in: Text?, row: Row) -> Int {
  is_match = row.name == in_cell(part.name()) and row.joined_in == joined_in and match part {
    :piece(piece) => row.entry == Entry.piece(piece.steel, piece.position, piece.form)
    :stage(stage) => row.entry == Entry.stage(stage.days)
  }

  Int(is_match) + match part {
    :piece(_) => 0
    :stage(stage) => stage.parts.sum(inner => matches(inner, in_cell(stage.name), row))
  }
}
