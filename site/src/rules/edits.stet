// Changes to what's in the outline. Unlike regrouping, these do change the hull.
import ./marking { with_lead_time }
import ./outline {
  Measure, Part, Piece, Stage, amount, has_same_frame, part_total, pieces_in, total,
}
import ./plan { Plan, Refusal }
import ./regroup { Place, has_stage, sits_at }
import ./units { Id }

// A piece that's added as ordered keeps its grade's lead time, as one that's revised does.
pub fn add(edit plan: Plan, entered: Part, into: Id) {
  spec before = old plan.hull
  spec saved = match entered {
    :piece(piece) => Part.piece(with_lead_time(old plan, piece))
    :stage(_) => entered
  }

  claim succeeds == has_stage(before, into, none)
  claim identical(plan, Plan { ..old plan, hull: plan.hull })
  claim if succeeds {
    sits_at(plan.hull, entered.id(), Place { into })
  } else {
    plan.hull == before
  }

  claim every measure: Measure {
    fails or total(plan.hull, measure) == total(before, measure) + part_total(saved, measure)
  }

  part: Part = if entered is :piece(piece) { :piece(with_lead_time(plan, piece)) } else { entered }
  if not regroup.insert(edit plan.hull, part, Place { into }) {
    fail Refusal { reason: "That stage is no longer in the outline." }
  }
}

// The whole piece has to match, since by the time that a delete is confirmed, its id may have been
// given to something else.
pub fn delete(edit hull: Stage, piece: Piece) {
  claim succeeds or identical(hull, old hull)
  claim every measure: Measure {
    fails or total(hull, measure) == total(old hull, measure) - amount(piece, measure)
  }

  var rest = copy hull
  if regroup.remove(edit rest, piece.id) != Part.piece(piece) {
    fail Refusal { reason: "That piece has been changed or removed since you chose to delete it." }
  }

  hull = rest
}

// Different steel can't pass for what was ordered, or it would never be bought. A piece's form has
// no lead time, so the one in `entered` isn't used.
pub fn revise(edit plan: Plan, entered: Piece) {
  spec before = pieces_in(old plan.hull)
  spec found = before.first_where(piece => piece.id == entered.id)
  claim succeeds == (found is some(piece) and not swaps_ordered_steel(piece, entered))
  claim succeeds or identical(plan, old plan)

  // Just that piece changes, and it stays where it is. Correcting its date keeps its lead time.
  spec saved = with_lead_time(old plan, Piece { ..entered, kept_lead_time: found?.kept_lead_time })
  claim identical(plan, Plan { ..old plan, hull: plan.hull })
  claim if succeeds { has_same_frame(plan.hull, old plan.hull) }
  claim if succeeds {
    pieces_in(plan.hull) == before.map(piece => if piece.id == entered.id { saved } else { piece })
  }

  // No piece stays on order while its steel changes, so long as only one piece has this id.
  claim if every piece in before { piece.id != entered.id or piece == found } {
    every at, piece in before { not swaps_ordered_steel(piece, pieces_in(plan.hull)[at]) }
  }

  was = plan.hull.pieces().first_where(piece => piece.id == entered.id)
    else fail Refusal { reason: "That piece is no longer in the outline." }
  if was.ordered_on is not none and entered.ordered_on is not none and entered.steel != was.steel {
    fail Refusal {
      reason: "This piece's steel is on order. To change the steel, clear “Ordered on” too.",
    }
  }

  revised = with_lead_time(plan, Piece { ..entered, kept_lead_time: was.kept_lead_time })
  plan.hull.edit_pieces(piece => if piece.id == revised.id { revised } else { piece })
}

spec fn swaps_ordered_steel(was: Piece, now: Piece) -> Bool {
  was.ordered_on is not none and now.ordered_on is not none and now.steel != was.steel
}
