// Writes the outline as the planner's file, which outline_reader.stet reads.
import csv
import ./csv_file
import ./outline { Stage }
import ./outline_rows { Column, cell, check_names, rows_of }

pub fn to_csv(hull: Stage) -> Text {
  check_names(hull)

  // A spreadsheet would otherwise take a name such as 3-4 for a date.
  var sheet = csv.Writer.for_people(',', [:words, :words])
  sheet.write_row(Column.all.map(column => Text(column.heading)))
  for row in rows_of(:stage(hull)) { sheet.write_row(Column.all.map(column => cell(row, column))) }

  csv_file.for_excel(sheet.take_text())
}
