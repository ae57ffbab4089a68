// Reads the planner's spreadsheet as far as its cells, and what each row says of its own part.
import csv
import ./names { comparable }
import ./numbers
import ./outline { Contour, Form, Grade, Position, Steel }
import ./outline_rows { Column, Entry }
import ./units { Coordinate, Kilograms, Length, Meters, Millimeters, Thickness, WorkingDays }

// `row` is the number that a spreadsheet shows, or none if the problem is the whole file's.
pub data Problem { row: Int?, reason: Text }
pub data BadFile { problems: List<Problem> }

// A row that isn't blank, with a cell for each Column. It `is_too_long` if it has more cells than
// the heading row, so that a comma may have pushed some out of their columns.
pub data Line { number: Int, cells: List<Text>, is_too_long: Bool }

const piece_columns: List<Column> = [:weight, :grade, :thickness, :x, :y, :z]

// Fails only if the rows can't be made out at all.
pub fn lines_of(text: Str) -> List<Line> {
  claim fails or fits_headings(text) or result.any(line => line.is_too_long)

  records = records_of(text)
  [(heading_number, headings), ..] = records[..]
    else fail BadFile { problems: [Problem { row: none, reason: "The file is empty." }] }
  places = find_columns(headings, heading_number)
  records[1..].filter_map(((number, written)) => {
    cells = places.map(place => Text(if place is some(at) { written.get(at) else "" } else { "" }))
    is_too_long = written.size > headings.size
    if not is_too_long and cells.all(cell => cell.is_empty()) { return none }
    Line { number, cells, is_too_long }
  })
}

// Whether no row that isn't blank has more cells than the heading row.
pub spec fn fits_headings(text: Str) -> Bool {
  records_of(text) returns records
    and every record in records { record.1.size <= records[0].1.size }
}

// The rows that aren't blank, each with its number.
fn records_of(text: Str) -> List<(Int, List<Text>)> {
  repaired = csv.repair(text, ',', csv.Leniency { quotes: :allow_bare, trim_around_quotes: true })
  var reader = csv.reader(repaired, ',')
  var records = List<(Int, List<Text>)>()
  loop {
    has_row = reader.next() catch error {
      reason = "It can't be read as CSV, since {error.kind.message()}."
      fail BadFile { problems: [Problem { row: reader.row_number, reason }] }
    }

    if not has_row { return records }
    cells = reader.row.map(cell => tidy(cell))
    if cells.any(cell => not cell.is_empty()) { records.push((reader.row_number, cells)) }
  }
}

// This also takes off the ' that a download puts before a name such as =A1.
fn tidy(cell: Str) -> Text {
  if cell.is_blank() { "" } else { comparable(csv.unescape_formula(comparable(cell))) }
}

// Where each Column is among the headings.
fn find_columns(headings: [Text], row: Int) -> List<Int?> {
  var places = List<Int?>(), problems = List<Problem>()
  for column in Column.all {
    places.push(headings.find_where(it => it.equals_no_case_ascii(column.heading)))
    count = headings.count(it => it.equals_no_case_ascii(column.heading))
    if count == 0 and column.is_required {
      problems.push(Problem { row, reason: "There's no “{column.heading}” column." })
    } else if count > 1 {
      problems.push(Problem { row, reason: "There's more than one “{column.heading}” column." })
    }
  }

  if not problems.is_empty() { fail BadFile { problems } }
  places
}

pub fn Line.cell(self, column: Column) -> Str { @cells[Int(column)] }

pub fn Line.problem(self, reason: Str) -> Problem { Problem { row: @number, reason } }

fn Line.has_days(self) -> Bool { not @cell(:days).is_empty() }

fn Line.has_steel(self) -> Bool { piece_columns.any(column => not @cell(column).is_empty()) }

pub fn Line.is_piece(self) -> Bool { @has_steel() and not @has_days() }

// `form` stands in for any size or shape that's left out.
pub fn Line.entry(self, form: Form) -> Entry {
  claim if @is_too_long { fails }
  claim if fails BadFile(bad) { bad.problems.size > 0 }

  var wrong = List<Text>()
  if @is_too_long {
    wrong.push(
      "It has more cells than the heading row. Decimals take a point, and a cell with a comma needs quotes."
    )
  } else if @has_days() and @has_steel() {
    wrong.push("It has both a stage's Days and a piece's steel or position.")
  } else if @has_days() {
    if @value(:days, edit wrong, read_days) is some(days) { return :stage(days) }
  } else if @has_steel() {
    if @piece(form, edit wrong) is some(piece) { return piece }
  } else {
    wrong.push("It has neither a stage's Days nor a piece's steel and position.")
  }

  fail BadFile { problems: wrong.map(reason => @problem(reason)) }
}

// Every cell is read before any is used, so that each one that's wrong is reported.
fn Line.piece(self, form: Form, edit wrong: List<Text>) -> Entry? {
  kilograms = @value(:weight, edit wrong, read_weight)
  grade = @value(:grade, edit wrong, read_grade)
  thickness = @value(:thickness, edit wrong, read_thickness)
  x = @value(:x, edit wrong, read_coordinate)
  y = @value(:y, edit wrong, read_coordinate)
  z = @value(:z, edit wrong, read_coordinate)
  length = @value(:length, edit wrong, read_length, if_blank: form.length)
  breadth = @value(:breadth, edit wrong, read_length, if_blank: form.breadth)
  height = @value(:height, edit wrong, read_length, if_blank: form.height)
  contour = @value(:shape, edit wrong, read_shape, if_blank: form.contour)
  :piece(
    Steel { kilograms: try kilograms, grade: try grade, thickness: try thickness },
    Position { x: try x, y: try y, z: try z },
    Form { length: try length, breadth: try breadth, height: try height, contour: try contour },
  )
}

fn Line.value<T: Copy>(
  self,
  column: Column,
  edit wrong: List<Text>,
  parse: fn(Str) -> T?,
  if_blank: T? = none,
) -> T? {
  cell = @cell(column)
  found = if cell.is_empty() { if_blank } else { parse(cell) }
  if found is none {
    shown = if cell.is_empty() { "blank" } else { "“{cell}”" }
    wrong.push("{column.heading} is {shown}. Enter {wanted(column)}.")
  }

  found
}

fn wanted(column: Column) -> Text {
  match column {
    :part | :joined_in => "a name"
    :days => "from 1 to 500 whole working days"
    :weight => "from 1 to 10,000,000 kg"
    :grade => "one of {Grade.all.map(grade => grade.label).join(", ")}"
    :thickness => "from 1 to 500 mm"
    :x | :y | :z => "from -1,000 to 1,000 m"
    :length | :breadth | :height => "from 0 to 1,000 m"
    :shape => "one of {Contour.all.map(contour => contour.name).join(", ")}"
  }
}

// Days are counted and not measured, so they aren't rounded.
fn read_days(cell: Str) -> WorkingDays? {
  number = try numbers.read(cell, 0)
  if number.is_exact { WorkingDays.of(number.units) } else { none }
}

fn read_weight(cell: Str) -> Kilograms? { Kilograms.of(try numbers.read(cell, 0)?.units) }

fn read_thickness(cell: Str) -> Thickness? {
  Thickness.of(Millimeters.units(try numbers.read(cell, 1)?.units))
}

fn read_meters(cell: Str) -> Meters? { Meters.units(try numbers.read(cell, 2)?.units) }
fn read_coordinate(cell: Str) -> Coordinate? { Coordinate.of(try read_meters(cell)) }
fn read_length(cell: Str) -> Length? { Length.of(try read_meters(cell)) }
fn read_grade(cell: Str) -> Grade? { Grade.from_name(cell.lower_ascii()) }
fn read_shape(cell: Str) -> Contour? { Contour.from_name(cell.lower_ascii()) }
