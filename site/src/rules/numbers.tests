import ./units { Meters }

fn units(text: Str, places: Int) -> Int? { read(text, places)?.units }

test units {
  "9,999.5", 0                   => 10_000
  "9999.49999999999999999999", 0 => 9999
  "1,234,567", 0                 => 1_234_567
  "-0.995", 2                    => -100
  "1.005", 2                     => 101
  "-0.004", 2                    => 0
  "12.25", 1                     => 123
  ".5", 0                        => 1
  "+7.", 1                       => 70
  "1.2E+3", 0                    => 1200
  "5e-3", 2                      => 1
  "5e-4", 2                      => 0
  "-1.77636E-15", 2              => 0
}

test "what isn't plainly a number isn't read as one" {
  text = each(
    "",
    "-",
    ".",
    "12,5",
    "0,500",
    "1234,567",
    ",500",
    "1,000,",
    "1.000,5",
    "1.2.3",
    "--1",
    "-+1",
    "10 t",
    "1 000",
    "e3",
    "1e",
    "NaN",
    "12.5é",
    "1e999",
    "1e-9999999999",
    "9223372036854775807.5",
  )
  expect read(text, 0) is none
}

test "a number is rounded as Stet's decimals are" (thousandths: i32) {
  size = Int(thousandths).abs()
  sign = if thousandths < 0 { "-" } else { "" }
  text = "{sign}{(size / 1000).with_commas()}.{(size % 1000).zero_pad(3)}"
  nearest = Meters.units(thousandths).div(10, :half_up).units
  expect read(text, 2) == Rounded { units: nearest, is_exact: size % 10 == 0 }
}

test "no text makes it panic" (text: Text) { _ = read(text, 2) }
