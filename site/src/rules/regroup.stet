// Changes to the shape of the outline.
import ./outline { Measure, Part, Stage, part_total, total }
import ./units { Id }

// A part goes into the stage `into`, just before the part `before` if that's there, or else last.
pub data Place { into: Id, before: Id? = none }

// Moves a piece, or a stage with all that's in it. Returns false if the part or its new stage isn't
// there. That covers moving a stage into itself, since its inner stages are taken out with it.
pub fn move(edit hull: Stage, id: Id, place: Place) -> Bool {
  // No piece is lost, repeated or altered, so the hull's weight and moments stay as they were.
  claim every measure: Measure { total(hull, measure) == total(old hull, measure) }
  claim result or identical(hull, old hull)

  var regrouped = copy hull
  part = remove(edit regrouped, id) else return false
  if not insert(edit regrouped, part, place) { return false }
  hull = regrouped
  true
}

// Takes a part out, however deep it is.
pub fn remove(edit stage: Stage, id: Id) -> Part? {
  claim every measure: Measure {
    total(old stage, measure)
      == total(stage, measure) + if result is some(part) { part_total(part, measure) } else { 0 }
  }

  for at in 0..stage.parts.size {
    if stage.parts[at].id() == id { return stage.parts.remove(at) }
    if edit stage.parts[at] is :stage(inner) {
      if remove(edit inner, id) is some(part) { return part }
    }
  }

  none
}

// Returns false if the place's stage isn't there.
pub fn insert(edit stage: Stage, part: Part, place: Place) -> Bool {
  claim every measure: Measure {
    total(stage, measure)
      == total(old stage, measure) + if result { part_total(part, measure) } else { 0 }
  }

  if stage.id == place.into {
    at = stage.parts.find_where(other => other.id() == place.before) else stage.parts.size
    stage.parts.insert(at, copy part)
    return true
  }

  for at in 0..stage.parts.size {
    if edit stage.parts[at] is :stage(inner) {
      if insert(edit inner, part, place) { return true }
    }
  }

  false
}

// Does away with a stage, and leaves its parts in its place. Returns false if it isn't there.
pub fn ungroup(edit stage: Stage, id: Id) -> Bool {
  claim every measure: Measure { total(stage, measure) == total(old stage, measure) }

  for at in 0..stage.parts.size {
    if stage.parts[at] is :stage(inner) and inner.id == id {
      stage.parts = stage.parts[..at] + copy inner.parts + stage.parts[at + 1..]
      return true
    }

    if edit stage.parts[at] is :stage(inner) {
      if ungroup(edit inner, id) { return true }
    }
  }

  false
}
