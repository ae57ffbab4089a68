// Changes to what's in the outline. Unlike regrouping, these do change the hull.
import ./outline { Part, Piece, Stage }
import ./plan { Refusal }
import ./regroup { Place }
import ./units { Id }

pub fn add(edit hull: Stage, part: Part, into: Id) {
  if not regroup.insert(edit hull, part, Place { into }) {
    fail Refusal { reason: "That stage is no longer in the outline." }
  }
}

// Different steel can't pass for what was ordered, or it would never be bought.
pub fn revise(edit hull: Stage, revised: Piece) {
  was = hull.pieces().first_where(piece => piece.id == revised.id)
    else fail Refusal { reason: "That piece is no longer in the outline." }
  if was.ordered_on is not none
      and revised.ordered_on == was.ordered_on
      and revised.steel != was.steel {
    fail Refusal {
      reason: "This piece's steel is on order. To change the steel, clear “Ordered on” too.",
    }
  }

  hull.edit_pieces(piece => if piece.id == revised.id { piece = copy revised })
}
