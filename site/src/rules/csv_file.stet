// A CSV file as a spreadsheet writes and reads it, whatever its columns are.
import csv
import ./names { comparable }

// A row as it's written in the file. `number` is the one that a spreadsheet shows.
pub data TextRow { number: Int, cells: List<Text> }

// `row` is a row's number, or none if the problem is the whole file's.
pub data Problem { row: Int?, reason: Text }
pub data BadFile { problems: List<Problem> }

pub fn TextRow.problem(self, reason: Str) -> Problem { Problem { row: @number, reason } }

// The rows that aren't blank.
pub fn rows_in(text: Str) -> List<TextRow> {
  repaired = csv.repair(text, ',', csv.Leniency { quotes: :allow_bare, trim_around_quotes: true })
  var reader = csv.reader(repaired, ',')
  var rows = List<TextRow>()
  loop {
    has_row = reader.next() catch error {
      reason = "It can't be read as CSV, since {error.kind.message()}."
      fail BadFile { problems: [Problem { row: reader.row_number, reason }] }
    }

    if not has_row { return rows }
    cells = reader.row.map(cell => tidy(cell))
    if cells.any(cell => not cell.is_empty()) {
      rows.push(TextRow { number: reader.row_number, cells })
    }
  }
}

// Any cell may hold a name. This also takes off the ' that a download puts before one such as =A1.
fn tidy(cell: Str) -> Text {
  if cell.is_blank() { "" } else { comparable(csv.unescape_formula(comparable(cell))) }
}

// Without this mark, Excel garbles names in Korean.
pub fn for_excel(text: Str) -> Text { "\u{feff}{text}" }
