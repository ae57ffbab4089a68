// What a part's twin on the other side of the ship is called.
import unicode

const ending = " (mirrored)"

table other_side(word: Str) -> Str? {
  "port"      => "starboard"
  "starboard" => "port"
  "Port"      => "Starboard"
  "Starboard" => "Port"
  else        => none
}

pub fn twin_name(name: Str) -> Text {
  var swapped = "", rest = name
  while not rest.is_empty() {
    (word, after_word) = unicode.split_prefix_where(rest, unicode.is_word_char)
    (gap, after_gap) = unicode.split_prefix_where(after_word, c => not unicode.is_word_char(c))
    swapped.add(other_side(word) else word)
    swapped.add(gap)
    rest = after_gap
  }

  if swapped != name { return swapped }

  // A twin's twin gets the part's own name, which is refused while that part is still there.
  if name.strip_suffix(ending) is some(own) and not own.is_blank() { own } else { name + ending }
}
