// Changes to what's in the outline. Unlike regrouping, these do change the hull.
import ./outline { Part, Piece, Stage, has_same_frame, pieces_in }
import ./plan { Refusal }
import ./regroup { Place }
import ./units { Id }

pub fn add(edit hull: Stage, part: Part, into: Id) {
  if not regroup.insert(edit hull, part, Place { into }) {
    fail Refusal { reason: "That stage is no longer in the outline." }
  }
}

// Different steel can't pass for what was ordered, or it would never be bought.
pub fn revise(edit hull: Stage, revised: Piece) {
  spec before = pieces_in(old hull)
  spec found = before.first_where(piece => piece.id == revised.id)
  claim succeeds == (found is some(piece) and not swaps_ordered_steel(piece, revised))
  claim succeeds or identical(hull, old hull)

  // Just that piece changes, and it stays where it is.
  claim if succeeds { has_same_frame(hull, old hull) }
  claim if succeeds {
    pieces_in(hull) == before.map(piece => if piece.id == revised.id { revised } else { piece })
  }

  // No piece keeps its order while its steel changes, so long as only one piece has this id.
  claim if every piece in before { piece.id != revised.id or piece == found } {
    every at, piece in before { not swaps_ordered_steel(piece, pieces_in(hull)[at]) }
  }

  was = hull.pieces().first_where(piece => piece.id == revised.id)
    else fail Refusal { reason: "That piece is no longer in the outline." }
  if was.ordered_on is not none
      and revised.ordered_on == was.ordered_on
      and revised.steel != was.steel {
    fail Refusal {
      reason: "This piece's steel is on order. To change the steel, clear “Ordered on” too.",
    }
  }

  hull.edit_pieces(piece => if piece.id == revised.id { revised } else { piece })
}

spec fn swaps_ordered_steel(was: Piece, now: Piece) -> Bool {
  now.ordered_on is some(date) and was.ordered_on == date and now.steel != was.steel
}
