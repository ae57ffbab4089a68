// Reads numbers as a spreadsheet writes them, such as 9,999.5 or -1.8E-15. It goes by their digits,
// since a float would put some halves on the wrong side.

// A number in units of some decimal place. `is_exact` is false if it had to be rounded to that.
pub data Rounded { units: Int, is_exact: Bool }

// Halves go away from zero. This is none if the text isn't a number, or is one too large to hold.
pub fn read(text: Str, places: Int) -> Rounded? {
  lowered = text.lower_ascii()
  (number, power) = lowered.cut('e')
  exponent = try read_exponent(power else "0")
  unsigned = number.strip_prefix("-") else number.strip_prefix("+") else number
  (grouped, fraction) = unsigned.cut('.')
  whole = try without_commas(grouped)
  digits = "{whole}{fraction else ""}"
  if digits.is_empty() or not digits.bytes.all(digit => digit.is_digit()) { return none }

  // With enough zeros at each end, the last place to keep falls among the digits.
  end = whole.size + exponent + places
  padded = "{"0".repeat(1 + max(-end, 0))}{digits.pad_end(max(end, 0) + 1, '0')}"
  (kept, dropped) = (padded.bytes[..1 + max(end, 0)], padded.bytes[1 + max(end, 0)..])
  size = try (try kept.parse_digits(10)).checked_add(Int(dropped[0] >= '5'))
  Rounded {
    units: if number.starts_with("-") { -size } else { size },
    is_exact: dropped.all(digit => digit == '0'),
  }
}

// No spreadsheet writes one of more than three digits.
fn read_exponent(text: Str) -> Int? {
  exponent = try text.to_int()
  if -999 <= exponent <= 999 { exponent } else { none }
}

// The comma in 12,5 or 0,500 is a decimal one, and skipping it would give a wrong number.
fn without_commas(whole: Str) -> Text? {
  (first, some(rest)) = whole.cut(',') else return whole
  if not (1 <= first.size <= 3) or first.starts_with("0") { return none }
  if rest.split(',').list().any(group => group.size != 3) { return none }
  whole.replace(",", "")
}
