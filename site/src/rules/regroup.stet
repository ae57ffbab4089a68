// Changes to the shape of the outline.
import ./outline { Measure, Part, Stage, Tally, is_like, part_tally, part_total, tally, total }
import ./units { Id }

// A part goes into the stage `into`, just before the part `before` if that's there, or else last.
pub data Place { into: Id, before: Id? = none }

// Moves a piece, or a stage with all that's in it. Returns false if the part or its new stage isn't
// there. That covers moving a stage into itself, since its inner stages are taken out with it.
pub fn move(edit hull: Stage, id: Id, place: Place) -> Bool {
  // No piece is lost, repeated or altered, so the hull's weight and moments stay as they were.
  claim every measure: Measure { total(hull, measure) == total(old hull, measure) }
  claim result or identical(hull, old hull)

  // Nor is any stage lost, repeated or altered, so each keeps its days and its lift.
  claim is_like(hull, old hull)
  claim every stage: Stage {
    tally(hull, :stages_like(stage)) == tally(old hull, :stages_like(stage))
  }

  // Every move that makes sense is made, and no other. In a valid plan, at most one part matches.
  spec matches = tally(old hull, :with_id(id))
  claim if matches > 0 and has_stage(old hull, place.into, id) { result }
  claim if result { matches > 0 }
  claim if result and matches == 1 { has_stage(old hull, place.into, id) }

  // The part lands where it was put, and is nowhere else. Every other part stays in its stage.
  claim if result { sits_at(hull, id, place) }
  claim tally(hull, :with_id(id)) == matches
  claim every other: Id {
    every stage: Id {
      other == id or tally(hull, :joined(other, stage)) == tally(old hull, :joined(other, stage))
    }
  }

  var regrouped = copy hull
  part = remove(edit regrouped, id) else return false
  proof leaving_out(regrouped, place.into, id)
  if not insert(edit regrouped, part, place) { return false }
  hull = regrouped
  true
}

// Whether the outline has this stage, apart from the part `outside` and all that's in it.
pub spec fn has_stage(stage: Stage, id: Id, outside: Id?) -> Bool {
  stage.id == id or any part in stage.parts {
    part is :stage(inner) and inner.id != outside and has_stage(inner, id, outside)
  }
}

// Leaving a part out can only hide a stage, and hides none if the part isn't there.
proof fn leaving_out(stage: Stage, id: Id, outside: Id) {
  claim if has_stage(stage, id, outside) { has_stage(stage, id, none) }
  claim if has_stage(stage, id, none) and tally(stage, :with_id(outside)) == 0 {
    has_stage(stage, id, outside)
  }
}

pub spec fn sits_at(stage: Stage, id: Id, place: Place) -> Bool {
  (stage.id == place.into and comes_before(stage.parts, id, place.before))
    or any part in stage.parts { part is :stage(inner) and sits_at(inner, id, place) }
}

// Whether a part is just before `next`, or is last because no other part here is `next`.
spec fn comes_before(parts: [Part], id: Id, next: Id?) -> Bool {
  any at, part in parts {
    part.id() == id
      and if at + 1 < parts.size {
        parts[at + 1].id() == next
      } else {
        every other in 0..at { parts[other].id() != next }
      }
  }
}

// Whether the outline has this very part, in the place's stage, with nothing between the two.
pub spec fn is_followed_by(stage: Stage, part: Part, place: Place) -> Bool {
  any at, it in stage.parts {
    (it == part and stage.id == place.into and stage.parts.get(at + 1)?.id() == place.before)
      or (it is :stage(inner) and is_followed_by(inner, part, place))
  }
}

// Whether a tally asks which stage this part is joined in.
spec fn asks_where(sought: Tally, id: Id) -> Bool { sought is :joined(part, _) and part == id }

// Returns a part, however deep it is, and the place that's just after it.
pub fn find(stage: Stage, id: Id) -> (Part, Place)? {
  claim (result is none) == (tally(stage, :with_id(id)) == 0)
  claim if result is some((part, place)) {
    part.id() == id and is_followed_by(stage, part, place) and has_stage(stage, place.into, none)
  }

  for at, part in stage.parts {
    if part.id() == id {
      return (part, Place { into: stage.id, before: stage.parts.get(at + 1)?.id() })
    }

    if part is :stage(inner) and find(inner, id) is some(found) { return found }
  }

  none
}

// Takes a part out, however deep it is.
pub fn remove(edit stage: Stage, id: Id) -> Part? {
  claim every measure: Measure {
    total(old stage, measure)
      == total(stage, measure) + if result is some(part) { part_total(part, measure) } else { 0 }
  }

  claim is_like(stage, old stage)
  claim (result is none) == (tally(old stage, :with_id(id)) == 0)
  claim if result is some(part) { part.id() == id } else { stage == old stage }
  claim every sought: Tally {
    if result is some(part) and not asks_where(sought, id) {
      tally(old stage, sought) == tally(stage, sought) + part_tally(part, stage.id, sought)
    }
  }

  claim every other: Id {
    has_stage(stage, other, id) == has_stage(old stage, other, id)
  }

  for at in 0..stage.parts.size {
    if stage.parts[at].id() == id { return stage.parts.remove(at) }
    if edit stage.parts[at] is :stage(inner) {
      if remove(edit inner, id) is some(part) { return part }
    }
  }

  none
}

// Returns false if the place's stage isn't there.
pub fn insert(edit stage: Stage, part: Part, place: Place) -> Bool {
  claim every measure: Measure {
    total(stage, measure)
      == total(old stage, measure) + if result { part_total(part, measure) } else { 0 }
  }

  claim is_like(stage, old stage)
  claim result == has_stage(old stage, place.into, none)
  claim if result { sits_at(stage, part.id(), place) } else { stage == old stage }
  claim every sought: Tally {
    if result {
      tally(stage, sought) == tally(old stage, sought) + part_tally(part, place.into, sought)
    }
  }

  if stage.id == place.into {
    at = stage.parts.find_where(other => other.id() == place.before) else stage.parts.size
    stage.parts.insert(at, copy part)
    return true
  }

  for at in 0..stage.parts.size {
    if edit stage.parts[at] is :stage(inner) {
      if insert(edit inner, part, place) { return true }
    }
  }

  false
}

// Does away with a stage, and leaves its parts in its place. Returns false if it isn't there.
pub fn ungroup(edit stage: Stage, id: Id) -> Bool {
  claim every measure: Measure { total(stage, measure) == total(old stage, measure) }

  // Just that stage goes. The others keep their days and their lifts.
  claim result
    == (any part in old stage.parts { part is :stage(inner) and has_stage(inner, id, none) })
  claim result or stage == old stage
  claim tally(stage, :with_id(id)) == tally(old stage, :with_id(id)) - Int(result)
  claim is_like(stage, old stage)
  claim every other: Stage {
    other.id == id or tally(stage, :stages_like(other)) == tally(old stage, :stages_like(other))
  }

  for at in 0..stage.parts.size {
    if stage.parts[at] is :stage(inner) and inner.id == id {
      prove every sought: Tally {
        sought is :joined(_, _)
          or inner.parts.sum(part => part_tally(part, stage.id, sought)) == tally(inner, sought)
      }

      stage.parts = stage.parts[..at] + copy inner.parts + stage.parts[at + 1..]
      return true
    }

    if edit stage.parts[at] is :stage(inner) {
      if ungroup(edit inner, id) { return true }
    }
  }

  false
}
