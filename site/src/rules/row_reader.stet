// Finds the columns of the planner's file, and reads what each row says of its own part.
import ./csv_file { BadFile, Problem, TextRow }
import ./numbers
import ./outline { Contour, Form, Grade, Position, Steel }
import ./outline_rows { Column, Entry }
import ./units { Coordinate, Kilograms, Length, Meters, Millimeters, Thickness, WorkingDays }

// `places` says where each Column is among the headings, and `rows` are those below them.
pub data Sheet { headings: TextRow, places: List<Int?>, rows: List<TextRow> }

const piece_columns: List<Column> = [:weight, :grade, :thickness, :x, :y, :z]

// Fails only if the rows can't be made out at all.
pub fn Sheet.new(text: Str) -> Sheet {
  var rows = csv_file.rows_in(text)
  if rows.is_empty() {
    fail BadFile { problems: [Problem { row: none, reason: "The file is empty." }] }
  }

  headings = rows.remove(0)
  Sheet { places: find_columns(headings), headings, rows }
}

fn find_columns(headings: TextRow) -> List<Int?> {
  var places = List<Int?>(), problems = List<Problem>()
  for column in Column.all {
    places.push(headings.cells.find_where(it => it.equals_no_case_ascii(column.heading)))
    count = headings.cells.count(it => it.equals_no_case_ascii(column.heading))
    if count == 0 and column.is_required {
      problems.push(headings.problem("There's no “{column.heading}” column."))
    } else if count > 1 {
      problems.push(headings.problem("There's more than one “{column.heading}” column."))
    }
  }

  if not problems.is_empty() { fail BadFile { problems } }
  places
}

// This is blank if the file has no such column, or the row stops short of it.
pub fn Sheet.cell(self, row: TextRow, column: Column) -> Str {
  at = @places[Int(column)] else return ""
  row.cells.get(at) else ""
}

// A row that has text only in other columns, such as a remark, isn't about a part.
pub fn Sheet.is_part(self, row: TextRow) -> Bool { Column.all.any(column => @has(row, column)) }

pub fn Sheet.is_piece(self, row: TextRow) -> Bool { @has_steel(row) and not @has(row, :days) }

fn Sheet.has(self, row: TextRow, column: Column) -> Bool { not @cell(row, column).is_empty() }

fn Sheet.has_steel(self, row: TextRow) -> Bool { piece_columns.any(column => @has(row, column)) }

// `form` stands in for any size or shape that's left out.
pub fn Sheet.entry(self, row: TextRow, form: Form) -> Entry {
  claim if fails BadFile(bad) { bad.problems.size > 0 }

  var wrong = List<Text>()
  if @has(row, :days) and @has_steel(row) {
    wrong.push("It has both a stage's Days and a piece's steel or position.")
  } else if @has(row, :days) {
    if @value(row, :days, edit wrong, read_days) is some(days) { return :stage(days) }
  } else if @has_steel(row) {
    if @piece(row, form, edit wrong) is some(piece) { return piece }
  } else {
    wrong.push("It has neither a stage's Days nor a piece's steel and position.")
  }

  fail BadFile { problems: wrong.map(reason => row.problem(reason)) }
}

// Every cell is read before any is used, so that each one that's wrong is reported.
fn Sheet.piece(self, row: TextRow, form: Form, edit wrong: List<Text>) -> Entry? {
  kilograms = @value(row, :weight, edit wrong, read_weight)
  grade = @value(row, :grade, edit wrong, read_grade)
  thickness = @value(row, :thickness, edit wrong, read_thickness)
  x = @value(row, :x, edit wrong, read_coordinate)
  y = @value(row, :y, edit wrong, read_coordinate)
  z = @value(row, :z, edit wrong, read_coordinate)
  length = @value(row, :length, edit wrong, read_length, if_blank: form.length)
  breadth = @value(row, :breadth, edit wrong, read_length, if_blank: form.breadth)
  height = @value(row, :height, edit wrong, read_length, if_blank: form.height)
  contour = @value(row, :shape, edit wrong, read_shape, if_blank: form.contour)
  :piece(
    Steel { kilograms: try kilograms, grade: try grade, thickness: try thickness },
    Position { x: try x, y: try y, z: try z },
    Form { length: try length, breadth: try breadth, height: try height, contour: try contour },
  )
}

fn Sheet.value<T: Copy>(
  self,
  row: TextRow,
  column: Column,
  edit wrong: List<Text>,
  parse: fn(Str) -> T?,
  if_blank: T? = none,
) -> T? {
  cell = @cell(row, column)
  found = if cell.is_empty() { if_blank } else { parse(cell) }
  if found is none {
    shown = if cell.is_empty() { "blank" } else { "“{cell}”" }
    wrong.push("{column.heading} is {shown}. Enter {wanted(column)}.")
  }

  found
}

fn wanted(column: Column) -> Text {
  match column {
    :part | :joined_in => "a name"
    :days => "from 1 to 500 whole working days"
    :weight => "from 1 to 10,000,000 kg"
    :grade => "one of {Grade.all.map(grade => grade.label).join(", ")}"
    :thickness => "from 1 to 500 mm"
    :x | :y | :z => "from -1,000 to 1,000 m"
    :length | :breadth | :height => "from 0 to 1,000 m"
    :shape => "one of {Contour.all.map(contour => contour.name).join(", ")}"
  }
}

// Days are counted and not measured, so they aren't rounded.
fn read_days(cell: Str) -> WorkingDays? {
  number = try numbers.read(cell, 0)
  if number.is_exact { WorkingDays.of(number.units) } else { none }
}

fn read_weight(cell: Str) -> Kilograms? { Kilograms.of(try numbers.read(cell, 0)?.units) }

fn read_thickness(cell: Str) -> Thickness? {
  Thickness.of(Millimeters.units(try numbers.read(cell, 1)?.units))
}

fn read_meters(cell: Str) -> Meters? { Meters.units(try numbers.read(cell, 2)?.units) }
fn read_coordinate(cell: Str) -> Coordinate? { Coordinate.of(try read_meters(cell)) }
fn read_length(cell: Str) -> Length? { Length.of(try read_meters(cell)) }
fn read_grade(cell: Str) -> Grade? { Grade.from_name(cell.lower_ascii()) }
fn read_shape(cell: Str) -> Contour? { Contour.from_name(cell.lower_ascii()) }
