import ./barge { date, file_with }
import ./outline { Form, Piece }
import ./outline_rows { rows_of }
import ./outline_writer { to_csv }
import ./sample

fn problems(text: Str) -> List<Problem> {
  _ = read(text, barge.hull()) catch bad { return bad.problems }

  []
}

fn bad_rows(text: Str) -> List<Int?> { problems(text).map(problem => problem.row) }

// A hull with a stage at each level below it, and a piece in the last.
fn chain(levels: Int, top: Str = "") -> Text {
  stages = List.filled_by(levels - 1, at => "S{at + 2},S{at + 1},1")
  "{barge.file.lines()[0]}\nS1,{top},1\n{stages.join("\n")}\nKeel,S{levels},,1,A,1,0,0,0"
}

test "a known piece keeps its own size, and a new one gets the form's" {
  expect read(barge.file, barge.hull()) == rows_of(:stage(barge.hull()))
  deck = read(file_with([("Deck", "Hatch")]), barge.hull())[7]
  expect deck.entry is :piece(_, _, form) and form == Form { length: 10, breadth: 3, height: 0 }
}

test "problems with values and with joins are listed together, by their rows" {
  text = file_with([("10000", "0.4"), ("6000,A", "6000,Q"), ("Deck,Fore block", "Deck,Bow")])
  expect bad_rows(text) == [5, 6, 9]
  expect bad_rows(text.replace("Keel", "\nKeel")) == [6, 7, 10]
}

test "a fault in the outline is reported where it is, and not for all that's under it" {
  (from, to, numbers, words) = each<(Text, Text, List<Int?>, Text)>(
    ("Bilge", "Keel", [6], "“Keel” is already in row 5"),
    ("Keel", "Fore block", [8], "“Fore block” is already in row 5"),
    ("Bilge", " ", [6], "Name is blank"),
    ("Deck,Fore block", "Deck,Keel", [9], "“Keel”, but no stage has that name"),
    ("Deck,Fore block", "Deck,fore block", [9], "no stage has that name"),
    ("Deck,Fore block", "Deck,", [9], "every piece needs"),
    ("Aft block,Barge", "Aft block,Bottom panel", [3, 4], "loop"),
    ("Aft block,Barge", "Aft block,Aft block", [3], "loop"),
    ("Barge,,", "Barge,Fore block,", [none, 2, 8], "no hull"),
    ("Fore block,Barge", "Fore block,", [8], "nor has row 2"),
    ("Fore block,Barge,10", "Fore block,Barge,", [8], "neither"),
    ("Keel,Bottom panel,", "Keel,Bottom panel,2", [5], "both"),
    ("Barge,,", ",,,,,,,,,A note\nBarge,,", [2], "more cells"),
    ("Barge,,5", "Barge,,5,", [2], "more cells"),
    ("Aft block,2", "Aft block,2,5", [4], "more cells"),
    ("Keel", "Keel, flat", [5], "more cells"),
    ("12,2,0,0", "12,2,0,1,000", [5], "It has more cells"),
    ("Grade", "Steel", [1], "no “Grade” column"),
  )
  text = file_with([(from, to)])
  expect bad_rows(text) == numbers and problems(text)[0].reason.contains(words)
}

test "a row that has only a remark is passed over" {
  text = file_with([("Z", "Z,Remarks"), ("Keel", ",,,,,,,,,Aft end\nKeel")])
  expect read(text, barge.hull()) == rows_of(:stage(barge.hull()))
}

test "the heading row alone has no hull" { expect bad_rows(barge.file.lines()[0]) == [none] }

test "stages go twelve levels deep, however long the chain or the loop that's given" {
  expect bad_rows(chain(12)).is_empty()
  expect bad_rows(chain(each(13, 5000))) == [14]
  expect bad_rows(chain(5000, top: "S5000")).size == 5001
}

test "a download reads back as the hull's own rows" {
  hull = sample.tanker(date("2027-03-01")).hull
  expect read(to_csv(hull), barge.hull()) == rows_of(:stage(hull))
}

test "that's so for any piece, whatever its name" (piece: Piece) {
  hull = Stage { id: 1, name: "Hull of {piece.name}", days: 1, parts: [:piece(piece)] }
  expect read(to_csv(hull), barge.hull()) == rows_of(:stage(hull))
}

type Mark = Int where 0 <= it < 16

test "and for a name that's all quotes, signs and spaces" (picks: List<Mark>) {
  marks = [
    "'",
    "\"",
    "=",
    "+",
    "-",
    "@",
    ",",
    ";",
    " ",
    "\t",
    "\r",
    "\n",
    "0",
    "1",
    "\u{a0}",
    "\u{200b}",
  ]
  name = picks.map(pick => marks[pick]).join("")
  if name.is_blank() { return }
  hull = Stage { id: 1, name, days: 1, parts: [:piece(barge.hull().pieces()[0])] }
  expect read(to_csv(hull), barge.hull()) == rows_of(:stage(hull))
}

table Cell | text: Str {
  blank    | ""
  space    | " "
  digit    | "5"
  group    | "000"
  word     | "check with class"
  quoted   | "\"1,5\""
}

type Pick = Int where 0 <= it <= 8

// Cells are put in anywhere in one of the barge's rows, or in a blank row after them.
test "a row that's longer than the heading row has just that problem, unless it's blank" (
  headings: List<Cell>,
  row: Pick,
  added: List<(Pick, Cell)>,
) {
  var lines: List<Text> = barge.file.lines().map(line => Text(line)) + [",,,,,,,,"]
  for heading in headings { lines[0].add(",{heading.text}") }
  var cells = lines[row + 1].split(',').list().map(cell => Text(cell))
  for (at, cell) in added { cells.insert(at + 1, cell.text) }
  lines[row + 1] = cells.join(",")

  found = problems(lines.join("\n")).filter(problem => problem.row == row + 2)
  if added.size > headings.size and cells.any(cell => not cell.is_blank()) {
    expect found.size == 1 and found[0].reason.contains("more cells")
  } else {
    expect not found.any(problem => problem.reason.contains("more cells"))
  }
}
