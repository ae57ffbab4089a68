type Light = Int where 0 <= it <= 2000

test "a weight reads back exactly if it's under 100 kg, and otherwise to within 50 kg" (
  kilograms: Light,
) {
  (number, unit) = weight(kilograms).cut(' ')
  expect unit == if 1 <= kilograms <= 99 { "kg" } else { "t" }
  figures = number.replace(".", "").to_int() else panic("that isn't a number")
  expect if unit == "kg" { figures == kilograms } else { (figures * 100 - kilograms).abs() <= 50 }
}

test weight {
  0   => "0.0 t"
  1   => "1 kg"
  99  => "99 kg"
  100 => "0.1 t"
}
