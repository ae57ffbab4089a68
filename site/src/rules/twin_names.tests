test "port and starboard are swapped, all at once" {
  expect twin_name("Port support") == "Starboard support"
  expect twin_name("Tie, starboard to port") == "Tie, port to starboard"
  expect twin_name("Starboard port-side (port)") == "Port starboard-side (starboard)"
  expect twin_name("H30_port") == "H30_starboard"
  expect twin_name("“port” 외판") == "“starboard” 외판"
}

test "a name with neither as a whole word is marked as mirrored" {
  name = each(
    "Support",
    "Porthole",
    "ports",
    "port2",
    "PORT",
    "portál",
    "porta\u{301}l",
    "port\u{301}",
    "port측",
    "용골",
    "-",
    "Bilge(mirrored)",
    "Bilge (mirrored) 2",
    "(mirrored)",
  )
  expect twin_name(name) == "{name} (mirrored)"
}

test "such a name loses one ending if it has that, unless it would be left blank" {
  expect twin_name("Bilge (mirrored)") == "Bilge"
  expect twin_name("Bilge (mirrored) (mirrored)") == "Bilge (mirrored)"
  expect twin_name("Port bilge (mirrored)") == "Starboard bilge (mirrored)"
  blank = each("", " ", "\u{200b}")
  expect twin_name("{blank} (mirrored)") == "{blank} (mirrored) (mirrored)"
}

table Word      | text: Str       | swapped: Str {
  port          | "port"          | "starboard"
  starboard     | "starboard"     | "port"
  big_port      | "Port"          | "Starboard"
  big_starboard | "Starboard"     | "Port"
  support       | "support"       | "support"
  both          | "portstarboard" | "portstarboard"
  korean        | "좌현"          | "좌현"
}

table Gap | text: Str {
  space   | " "
  comma   | ", "
  slash   | "/"
  dash    | "–"
}

test "a name is swapped word by word, and keeps what's between its words" (
  first: Word,
  rest: List<(Gap, Word)>,
) {
  name = first.text + rest.map(((gap, word)) => gap.text + word.text).join("")
  swapped = first.swapped + rest.map(((gap, word)) => gap.text + word.swapped).join("")
  has_a_side = first.swapped != first.text or rest.any(((_, word)) => word.swapped != word.text)
  expect twin_name(name) == if has_a_side { swapped } else { "{name} (mirrored)" }
}
