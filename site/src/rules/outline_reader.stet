// Reads the planner's whole file, and checks that its rows make one outline.
import ./csv_file { BadFile, Problem }
import ./names { comparable }
import ./outline { Stage, usual_form }
import ./outline_rows { Row }
import ./plan { max_levels }
import ./row_reader { Sheet }

// Where a row puts its part. This is known even if the rest of the row can't be read, so that a
// stage with a slip in its row doesn't have all its parts reported too. The hull's `stage` is
// blank.
data Joint { row: Int, name: Text, stage: Text, is_piece: Bool }

fn Joint.problem(self, reason: Str) -> Problem { Problem { row: @row, reason } }

const too_many_cells = "It has more cells than the heading row. Decimals take a point, and a cell with a comma needs quotes."

// Fails with all of the file's problems, in the order of their rows. Where the file leaves out a
// size, a piece that's in `known` keeps its own.
pub fn read(text: Str, known: Stage) -> List<Row> {
  // A row that's too long may have been shifted into the wrong columns, so it's never imported.
  claim if succeeds { fits_headings(text) }

  sheet = Sheet(text)
  forms = Map.of(known.pieces(), piece => (comparable(piece.name), piece.form))
  var rows = List<Row>(), joints = List<Joint>(), problems = List<Problem>(), shifted = Set<Int?>()
  for at, written in sheet.rows {
    invariant problems.size > 0
      or every done in 0..at { sheet.rows[done].cells.size <= sheet.headings.cells.size }

    (name, stage) = (sheet.cell(written, :part), sheet.cell(written, :joined_in))
    joint = Joint { row: written.number, name, stage, is_piece: sheet.is_piece(written) }
    if written.cells.size > sheet.headings.cells.size {
      // Whatever else looks wrong with it may only be its shift, and isn't reported. With no name,
      // it may be no part at all.
      problems.push(written.problem(too_many_cells))
      shifted.add(written.number)
      if not name.is_empty() { joints.push(joint) }
    } else if sheet.is_part(written) {
      joints.push(joint)
      entry = sheet.entry(written, forms.get(name) else usual_form) catch bad {
        problems.extend(bad.problems)
        continue
      }

      rows.push(Row { name, joined_in: if stage.is_empty() { none } else { stage }, entry })
    }
  }

  all = outline_problems(joints).filter(problem => not shifted.has(problem.row)) + problems
  if not all.is_empty() {
    fail BadFile { problems: all.sorted_by(problem => problem.row else 0) }
  }

  rows
}

// Whether no row that isn't blank has more cells than the heading row.
spec fn fits_headings(text: Str) -> Bool {
  csv_file.rows_in(text) returns rows and every row in rows { row.cells.size <= rows[0].cells.size }
}

fn outline_problems(joints: [Joint]) -> List<Problem> {
  name_problems(joints) + hull_problems(joints) + join_problems(joints)
}

fn name_problems(joints: [Joint]) -> List<Problem> {
  var first_rows = Map<Text, Int>(), problems = List<Problem>()
  for joint in joints {
    name = joint.name
    if name.is_blank() {
      problems.push(joint.problem("Name is blank. Enter a name."))
    } else if first_rows.get(name) is some(first) {
      problems.push(joint.problem("The name “{name}” is already in row {first}."))
    } else {
      first_rows[name] = joint.row
    }
  }

  problems
}

fn hull_problems(joints: [Joint]) -> List<Problem> {
  tops = joints.filter(joint => joint.stage.is_empty())
  hull_row = tops.first_where(joint => not joint.is_piece)?.row
  var problems = List<Problem>()
  if hull_row is none {
    reason = "There's no hull, which is the one stage with no “Joined in”."
    problems.push(Problem { row: none, reason })
  }

  for joint in tops {
    if joint.is_piece {
      problems.push(joint.problem("It has no “Joined in”, which every piece needs."))
    } else if hull_row is some(first) and first != joint.row {
      problems.push(
        joint.problem(
          "It has no “Joined in”, and nor has row {first}. Only the hull can be without one."
        )
      )
    }
  }

  problems
}

fn join_problems(joints: [Joint]) -> List<Problem> {
  var stages = Map<Text, Int>()
  for at, joint in reverse joints {
    if not joint.is_piece and not joint.name.is_empty() { stages[joint.name] = at }
  }

  parents: List<Int?> = joints.map(joint => stages.get(joint.stage))
  looped = loops_in(parents)
  var problems = List<Problem>()
  for at, joint in joints {
    stage = joint.stage
    if parents[at] is none and not stage.is_empty() {
      problems.push(joint.problem("It's joined in “{stage}”, but no stage has that name."))
    } else if looped.has(at) {
      problems.push(joint.problem("It's joined in “{stage}”, which makes a loop."))
    } else if not joint.is_piece and is_first_too_deep(parents, at) {
      problems.push(joint.problem("Stages can be at most {max_levels} levels deep."))
    }
  }

  problems
}

// The rows that are inside themselves. A walk that comes back to its own trail has found a loop.
fn loops_in(parents: [Int?]) -> Set<Int> {
  var looped = Set<Int>(), trails = Map<Int, Int>()
  for start in 0..parents.size {
    var next: Int? = start
    while next is some(at) and not trails.has(at) {
      trails[at] = start
      next = parents[at]
    }

    while next is some(at) and trails.get(at) == start and not looped.has(at) {
      looped.add(at)
      next = parents[at]
    }
  }

  looped
}

fn is_first_too_deep(parents: [Int?], stage: Int) -> Bool {
  var above = stage
  for _ in 0..max_levels { above = parents[above] else return false }

  parents[above] is none
}
