// The rule for comparing parts' names, which an import and a mirroring both go by.
import unicode

// Two names are the same if this is, so the spaces around them don't count.
pub fn comparable(name: Str) -> Str { unicode.trim(name) }
