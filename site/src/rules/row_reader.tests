const heading = "Name,Joined in,Days,Weight (kg),Grade,Thickness (mm),X,Y,Z"
const own_form = Form { length: 4, breadth: 2, height: 1, contour: :bow }

fn entries(text: Str) -> List<Entry> {
  sheet = Sheet(text)
  sheet.rows.filter(row => sheet.is_part(row)).map(row => sheet.entry(row, own_form))
}

fn problems(text: Str) -> List<Text> {
  _ = entries(text) catch bad {
    return bad.problems.map(it => "{it.row else 0}: {it.reason}")
  }

  []
}

fn keel(form: Form = own_form) -> Entry {
  :piece(
    Steel { kilograms: 10_000, grade: :ah36, thickness: 12.3 },
    Position { x: 2, y: -1, z: 0 },
    form,
  )
}

test "the same row can be written in many ways" {
  text = each(
    "{heading}\nKeel,Barge,,10000,AH36,12.3,2,-1,0",
    "\u{feff}{heading.upper_ascii()}\r\nKeel,Barge,, \"9,999.5\" , ah36\u{a0},12.25,2.004,-0.995,0\r\n",
    "z,y,x,Remarks,thickness (mm),grade,weight (kg),days, joined in ,name,Remarks\n0,-1,2,5\" pipe,12.3,AH36,1e4",
    "\n,,\n{heading},Remarks,\n , ,,\n,,,,,,,,,Aft end\nKeel,Barge,,10000,AH36,12.3,2,-1,0,,A note\n\n",
    "{heading}\rKeel,Barge,,10000,AH36,12.3,2,-1,0\r",
  )
  expect entries(text) == [keel()]
}

test "each size that's left out, as a column or as a cell, is the one that stands in" {
  text = "{heading},Length,Height,Shape\nKeel,Barge,,10000,AH36,12.3,2,-1,0,"
  expect entries("{text}7.125,,") == [keel(Form { ..own_form, length: 7.13 })]
  expect entries("{text},0,STERN") == [keel(Form { ..own_form, height: 0, contour: :stern })]
  expect entries("{heading},Length\nBarge,,5.0,,,,,,,84") == [:stage(5)]
}

test "a row has the number that a spreadsheet shows" {
  sheet = Sheet("\n{heading}\n\"Two\nlines\",,5\n\n,,,\nBarge,,5")
  expect sheet.rows.map(row => row.number) == [3, 6]
}

test "each cell that a form would refuse is a problem" {
  expect problems("{heading},Length,Shape\nKeel,Barge,,0.4,Q,500.05,,1000.005,ten,-0.005,round")
    == [
      "2: Weight (kg) is “0.4”. Enter from 1 to 10,000,000 kg.",
      "2: Grade is “Q”. Enter one of A, B, D, E, AH32, DH32, EH32, AH36, DH36, EH36.",
      "2: Thickness (mm) is “500.05”. Enter from 1 to 500 mm.",
      "2: X is blank. Enter from -1,000 to 1,000 m.",
      "2: Y is “1000.005”. Enter from -1,000 to 1,000 m.",
      "2: Z is “ten”. Enter from -1,000 to 1,000 m.",
      "2: Length is “-0.005”. Enter from 0 to 1,000 m.",
      "2: Shape is “round”. Enter one of square, bow, stern.",
    ]
  expect problems("{heading}\nKeel,Barge,,0.5,A,0.95,-1000.004,1000,0").is_empty()
}

test "a row or a heading that makes no sense is a problem" {
  (text, expected) = each(
    ("{heading}\nBarge,,2.5", "2: Days is “2.5”."),
    ("{heading}\nBarge,,501", "2: Days is “501”."),
    ("{heading}\nBarge,,5,,,,,,0", "2: It has both"),
    ("{heading}\nBarge", "2: It has neither"),
    (
      "{heading}\n\"A\nB\",,5\n\"Keel,Barge",
      "3: It can't be read as CSV, since a quote isn't closed.",
    ),
    ("\n{heading.replace("Grade,", "")}", "2: There's no “Grade” column."),
    ("{heading},x", "1: There's more than one “X” column."),
    (" \n", "0: The file is empty."),
  )
  expect problems(text).size == 1 and problems(text)[0].starts_with(expected)
}
