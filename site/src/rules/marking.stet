// Puts a piece's steel on order, and takes it off.
//
// Being on order is two fields of a Piece, `ordered_on` and `kept_lead_time`, since that's how
// plans are saved, and an older one has the first without the second. This file keeps the two in
// step, and `Plan.validate` refuses a plan in which they aren't.
import ./outline { Piece, Stage, has_same_frame, pieces_in }
import ./plan { Plan }
import ./units { Id, LeadTime, PlanDate }

// A piece that has just been given "Ordered on" takes its grade's lead time, and keeps that until
// the date is cleared.
pub fn with_lead_time(plan: Plan, piece: Piece) -> Piece {
  claim result == Piece { ..piece, kept_lead_time: result.kept_lead_time }
  claim result.kept_lead_time == match (piece.ordered_on, piece.kept_lead_time) {
    (none, _) => none
    (_, none) => some(plan.lead_time(piece.steel.grade))
    (_, kept) => kept
  }

  Piece { ..piece, kept_lead_time: piece.ordered_on.map(_ => plan.lead_time_for(piece)) }
}

pub fn off_order(piece: Piece) -> Piece {
  Piece { ..piece, ordered_on: none, kept_lead_time: none }
}

// Records that these pieces' steel was ordered, with the lead time that its grade has now. One
// that's already on order keeps its first date and lead time.
pub fn mark_ordered(edit plan: Plan, pieces: [Id], date: PlanDate) {
  claim identical(plan, Plan { ..old plan, hull: plan.hull })
  claim has_same_frame(plan.hull, old plan.hull)
  claim pieces_in(plan.hull).size == pieces_in(old plan.hull).size
  claim every at, was in pieces_in(old plan.hull) {
    marked = Piece {
      ..was,
      ordered_on: date,
      kept_lead_time: (old plan).lead_time(was.steel.grade),
    }

    pieces_in(plan.hull)[at]
      == if pieces.has(was.id) and was.ordered_on is none { marked } else { was }
  }

  var hull = copy plan.hull
  hull.edit_pieces(piece => {
    if pieces.has(piece.id) and piece.ordered_on is none {
      Piece { ..piece, ordered_on: date, kept_lead_time: plan.lead_time(piece.steel.grade) }
    } else {
      piece
    }
  })

  plan.hull = hull
}

// Steel that isn't on order goes on following its grade.
pub fn correct_lead_time(edit hull: Stage, pieces: [Id], days: LeadTime) {
  claim has_same_frame(hull, old hull) and pieces_in(hull).size == pieces_in(old hull).size
  claim every at, was in pieces_in(old hull) {
    is_corrected = pieces.has(was.id) and was.ordered_on is not none
    pieces_in(hull)[at] == if is_corrected { Piece { ..was, kept_lead_time: days } } else { was }
  }

  hull.edit_pieces(piece => {
    if pieces.has(piece.id) and piece.ordered_on is not none {
      Piece { ..piece, kept_lead_time: days }
    } else {
      piece
    }
  })
}

pub fn mark_not_ordered(edit hull: Stage, pieces: [Id]) {
  claim has_same_frame(hull, old hull) and pieces_in(hull).size == pieces_in(old hull).size
  claim every at, was in pieces_in(old hull) {
    pieces_in(hull)[at]
      == if pieces.has(was.id) {
        Piece { ..was, ordered_on: none, kept_lead_time: none }
      } else {
        was
      }
  }

  hull.edit_pieces(piece => if pieces.has(piece.id) { off_order(piece) } else { piece })
}
