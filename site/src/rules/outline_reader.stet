// Reads the planner's file, and checks that its rows make one outline.
import ./names { comparable }
import ./outline { Stage, usual_form }
import ./outline_rows { Row }
import ./plan { max_levels }
import ./row_reader { BadFile, Line, Problem, fits_headings, lines_of }

// Fails with all of the file's problems, in the order of their rows. Where the file leaves out a
// size, a piece that's in `known` keeps its own.
pub fn read(text: Str, known: Stage) -> List<Row> {
  // A row that's too long may have been shifted into the wrong columns, so it's never imported.
  claim if succeeds { fits_headings(text) }

  lines = lines_of(text)
  forms = Map.of(known.pieces(), piece => (comparable(piece.name), piece.form))
  var found = List<Row>(), problems = outline_problems(lines)
  for at, line in lines {
    invariant problems.size > 0 or every done in 0..at { not lines[done].is_too_long }

    (name, stage) = (line.cell(:part), line.cell(:joined_in))
    entry = line.entry(forms.get(name) else usual_form) catch bad {
      problems.extend(bad.problems)
      continue
    }

    found.push(Row { name, joined_in: if stage.is_empty() { none } else { stage }, entry })
  }

  if not problems.is_empty() {
    fail BadFile { problems: problems.sorted_by(problem => problem.row else 0) }
  }

  found
}

// Whatever else looks wrong with a row that's too long may only be its shift, and isn't reported.
// If it has a name it still counts, so that its parts aren't reported either.
fn outline_problems(lines: [Line]) -> List<Problem> {
  too_long = Set.of(lines.filter(line => line.is_too_long).map(line => some(line.number)))
  parts = lines.filter(line => not (line.is_too_long and line.cell(:part).is_empty()))
  problems = name_problems(parts) + hull_problems(parts) + join_problems(parts)
  problems.filter(problem => not too_long.has(problem.row))
}

fn name_problems(lines: [Line]) -> List<Problem> {
  var first_rows = Map<Text, Int>(), problems = List<Problem>()
  for line in lines {
    name = line.cell(:part)
    if name.is_blank() {
      problems.push(line.problem("Name is blank. Enter a name."))
    } else if first_rows.get(name) is some(first) {
      problems.push(line.problem("The name “{name}” is already in row {first}."))
    } else {
      first_rows[name] = line.number
    }
  }

  problems
}

fn hull_problems(lines: [Line]) -> List<Problem> {
  tops = lines.filter(line => line.cell(:joined_in).is_empty())
  hull_row = tops.first_where(line => not line.is_piece())?.number
  var problems = List<Problem>()
  if hull_row is none {
    reason = "There's no hull, which is the one stage with no “Joined in”."
    problems.push(Problem { row: none, reason })
  }

  for line in tops {
    if line.is_piece() {
      problems.push(line.problem("It has no “Joined in”, which every piece needs."))
    } else if hull_row is some(first) and first != line.number {
      problems.push(
        line.problem(
          "It has no “Joined in”, and nor has row {first}. Only the hull can be without one."
        )
      )
    }
  }

  problems
}

// A stage whose own row is wrong still counts, so that its parts aren't all reported too.
fn join_problems(lines: [Line]) -> List<Problem> {
  var stages = Map<Text, Int>()
  for at, line in reverse lines {
    if not line.is_piece() and not line.cell(:part).is_empty() { stages[line.cell(:part)] = at }
  }

  parents: List<Int?> = lines.map(line => stages.get(line.cell(:joined_in)))
  looped = loops_in(parents)
  var problems = List<Problem>()
  for at, line in lines {
    stage = line.cell(:joined_in)
    if parents[at] is none and not stage.is_empty() {
      problems.push(line.problem("It's joined in “{stage}”, but no stage has that name."))
    } else if looped.has(at) {
      problems.push(line.problem("It's joined in “{stage}”, which makes a loop."))
    } else if not line.is_piece() and is_first_too_deep(parents, at) {
      problems.push(line.problem("Stages can be at most {max_levels} levels deep."))
    }
  }

  problems
}

// The rows that are inside themselves. A walk that comes back to its own trail has found a loop.
fn loops_in(parents: [Int?]) -> Set<Int> {
  var looped = Set<Int>(), trails = Map<Int, Int>()
  for start in 0..parents.size {
    var next: Int? = start
    while next is some(at) and not trails.has(at) {
      trails[at] = start
      next = parents[at]
    }

    while next is some(at) and trails.get(at) == start and not looped.has(at) {
      looped.add(at)
      next = parents[at]
    }
  }

  looped
}

fn is_first_too_deep(parents: [Int?], stage: Int) -> Bool {
  var above = stage
  for _ in 0..max_levels { above = parents[above] else return false }

  parents[above] is none
}
