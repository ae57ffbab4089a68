// The outline as a spreadsheet.
import csv
import ./outline { Stage }
import ./rows { Row, check_names, rows_of }

pub table Column | heading: Str     | is_required: Bool {
  part           | "Name"           | true
  joined_in      | "Joined in"      | true
  days           | "Days"           | true
  weight         | "Weight (kg)"    | true
  grade          | "Grade"          | true
  thickness      | "Thickness (mm)" | true
  x              | "X"              | true
  y              | "Y"              | true
  z              | "Z"              | true
  length         | "Length"         | false
  breadth        | "Breadth"        | false
  height         | "Height"         | false
  shape          | "Shape"          | false
}

pub fn to_csv(hull: Stage) -> Text {
  check_names(hull)

  // A spreadsheet would otherwise take a name such as 3-4 for a date.
  var sheet = csv.Writer.for_people(',', [:words, :words])
  sheet.write_row(Column.all.map(column => Text(column.heading)))
  for row in rows_of(:stage(hull)) { sheet.write_row(Column.all.map(column => cell(row, column))) }

  // Without this mark, Excel garbles names in Korean.
  "\u{feff}{sheet.take_text()}"
}

pub fn cell(row: Row, column: Column) -> Text {
  match (column, row.entry) {
    (:part, _) => row.name
    (:joined_in, _) => row.joined_in else ""
    (:days, :stage(days)) => "{days}"
    (:weight, :piece(steel, _, _)) => "{steel.kilograms}"
    (:grade, :piece(steel, _, _)) => steel.grade.label
    (:thickness, :piece(steel, _, _)) => "{steel.thickness}"
    (:x, :piece(_, position, _)) => "{position.x}"
    (:y, :piece(_, position, _)) => "{position.y}"
    (:z, :piece(_, position, _)) => "{position.z}"
    (:length, :piece(_, _, form)) => "{form.length}"
    (:breadth, :piece(_, _, form)) => "{form.breadth}"
    (:height, :piece(_, _, form)) => "{form.height}"
    (:shape, :piece(_, _, form)) => form.contour.name
    else => ""
  }
}
