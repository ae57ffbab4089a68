import ./barge
import ./outline { Piece }

fn with_bilge_named(name: Str) -> Stage {
  var hull = barge.hull()
  hull.edit_pieces(piece => if piece.id == 11 { Piece { ..piece, name } } else { piece })
  hull
}

test "a spreadsheet won't run a name, or take it for a date" {
  name = each("=A1", "3-4")
  expect to_csv(with_bilge_named(name)).contains("'{name}")
}

test "no outline is written while two parts would have the same name in it" {
  (name, shared) = each(("Keel", "Keel"), (" Keel\u{a0}", "Keel"), ("Barge", "Barge"))
  reason = to_csv(with_bilge_named(name)) catch refusal { refusal.reason }
  expect reason.starts_with("More than one of the plan's parts is named “{shared}”.")
}
