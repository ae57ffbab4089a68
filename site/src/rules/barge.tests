// A hull that's small enough to work out by hand, which the tests share.
//
//     1 Barge, 5 days
//       2 Aft block, 3 days, lifted by hooks at 0 m and 10 m
//         3 Bottom panel, 2 days
//           10 Keel       10 t of A 12 mm at (2, 0, 0)
//           11 Bilge       6 t of A 12 mm at (6, 2, 1)
//         12 Bulkhead      4 t of AH36 10 mm at (10, -1, 3)
//       4 Fore block, 10 days
//         13 Deck         20 t of A 15 mm at (15, 0, 4)
import time
import ./calendar { Calendar, Holiday }
import ./lifting { Crane, Lift }
import ./marking
import ./outline { Form, Grade, Piece, Position, Stage, Steel }
import ./outline_reader
import ./plan { Plan }
import ./revision
import ./units { Coordinate, Id, Kilograms, Thickness }

pub fn date(text: Str) -> time.Date { time.Date.parse(text) else panic("that isn't a date") }
pub fn day(text: Str) -> Int { date(text).day_number() }

pub fn plate(
  id: Id,
  name: Str,
  kilograms: Kilograms,
  at: (Coordinate, Coordinate, Coordinate),
  grade: Grade = :a,
  thickness: Thickness = 12,
) -> Piece {
  Piece {
    id,
    name,
    steel: Steel { kilograms, grade, thickness },
    position: Position { x: at.0, y: at.1, z: at.2 },
    form: Form { length: 4, breadth: 2, height: 0 },
  }
}

pub fn hull() -> Stage {
  keel = plate(10, "Keel", 10_000, (2, 0, 0))
  bilge = plate(11, "Bilge", 6_000, (6, 2, 1))
  bulkhead = plate(12, "Bulkhead", 4_000, (10, -1, 3), grade: :ah36, thickness: 10)
  deck = plate(13, "Deck", 20_000, (15, 0, 4), thickness: 15)

  lift = Lift { crane: 1, direction: :along, hook_a: 0, hook_b: 10, gear: 0.5 }
  panel = Stage { id: 3, name: "Bottom panel", days: 2, parts: [:piece(keel), :piece(bilge)] }
  aft = Stage { id: 2, name: "Aft block", days: 3, lift, parts: [:stage(panel), :piece(bulkhead)] }
  fore = Stage { id: 4, name: "Fore block", days: 10, parts: [:piece(deck)] }
  Stage { id: 1, name: "Barge", days: 5, parts: [:stage(aft), :stage(fore)] }
}

pub fn plan() -> Plan {
  holidays: List<Holiday> = [
    Holiday { name: "New Year", first: date("2027-01-01"), last: date("2027-01-01") },
    Holiday { name: "Seollal", first: date("2027-02-06"), last: date("2027-02-09") },
  ]

  var made = Plan {
    hull: hull(),
    due: date("2027-02-19"),
    calendar: Calendar { holidays },
    cranes: [Crane { id: 1, name: "Gantry", limit_a: 12, limit_b: 11 }],
  }

  made.lead_times[:a] = 30
  made.lead_times[:ah36] = 35
  made
}

// The hull takes 19 to 23 April, the aft block 14 to 16, its panel 12 and 13, and the fore block 5
// to 16.
pub fn due_in_april() -> Plan { Plan { ..plan(), due: date("2027-04-23") } }

// The barge that's due in April, with these pieces' steel on order.
pub fn with_orders(pieces: [Id], on: Str = "2027-03-01") -> Plan {
  ordered(due_in_april(), pieces, on)
}

// The barge that's due in February, with the Deck's steel on order.
pub fn with_deck_ordered(on: Str = "2026-12-20") -> Plan { ordered(plan(), [13], on) }

fn ordered(take made: Plan, pieces: [Id], on: Str) -> Plan {
  marking.mark_ordered(edit made, pieces, date(on))
  made
}

// The barge that's due in April, with its Keel 1 m to port, so that the Aft block can be mirrored.
pub fn offset_barge() -> Plan {
  var made = due_in_april()
  made.hull.edit_pieces(it => if it.id == 10 { plate(10, "Keel", 10_000, (2, 1, 0)) } else { it })
  made
}

// The planner's file for this hull, in which the Barge is row 2.
pub const file = """
  Name,Joined in,Days,Weight (kg),Grade,Thickness (mm),X,Y,Z
  Barge,,5,,,,,,
  Aft block,Barge,3,,,,,,
  Bottom panel,Aft block,2,,,,,,
  Keel,Bottom panel,,10000,A,12,2,0,0
  Bilge,Bottom panel,,6000,A,12,6,2,1
  Bulkhead,Aft block,,4000,AH36,10,10,-1,3
  Fore block,Barge,10,,,,,,
  Deck,Fore block,,20000,A,15,15,0,4
  """

// That file, with each first text replaced by the second.
pub fn file_with(edits: [(Str, Str)]) -> Text {
  var text = Text(file)
  for (from, to) in edits {
    if not text.contains(from) { panic("the file doesn't have that") }
    text = text.replace(from, to)
  }

  text
}

// What importing a file makes of a plan.
pub fn imported(was: Plan, text: Str) -> Plan {
  revision.revised(was, outline_reader.read(text, was.hull), 0)
}
