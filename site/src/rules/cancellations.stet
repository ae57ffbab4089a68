// Steel that has been taken off an order, which the mill will deliver unless it's told.
import ./outline { Grade, Piece, Stage, pieces_in }
import ./plan { Plan }
import ./units { Name, PlanDate, Thickness }

// One kind of steel, ordered on one day.
pub data Batch { grade: Grade, thickness: Thickness, ordered_on: PlanDate }

// A line of the list to cancel. It may weigh more than any one piece can.
pub data Cancellation { batch: Batch, names: List<Name>, kilograms: Int } where kilograms > 0

// A line for each batch of steel that was on order in one hull, and isn't in the other.
pub fn between(was: Stage, now: Stage) -> List<Cancellation> {
  claim every batch: Batch { listed(result, batch) == dropped(pieces_in(was), now, batch) }

  ordered = now.pieces().filter(piece => piece.ordered_on is not none)
  kept = Set.of(ordered.map(piece => (piece.id, piece.steel)))
  var lines = List<Cancellation>()
  for at, piece in was.pieces() {
    invariant every batch: Batch {
      listed(lines, batch) == dropped(pieces_in(was)[..at], now, batch)
    }

    if piece.ordered_on is some(ordered_on) and not kept.has((piece.id, piece.steel)) {
      steel = piece.steel
      add(edit lines, Batch { grade: steel.grade, thickness: steel.thickness, ordered_on }, piece)
    }
  }

  lines
}

fn add(edit lines: List<Cancellation>, batch: Batch, piece: Piece) {
  kilograms: Int = piece.steel.kilograms
  if lines.find_where(line => line.batch == batch) is some(at) {
    lines[at].names.push(piece.name)
    lines[at].kilograms += kilograms
  } else {
    lines.push(Cancellation { batch, names: [piece.name], kilograms })
  }
}

spec fn is_in(piece: Piece, batch: Batch) -> Bool {
  piece.ordered_on == batch.ordered_on
    and piece.steel.grade == batch.grade
    and piece.steel.thickness == batch.thickness
}

spec fn is_on_order(piece: Piece, hull: Stage) -> Bool {
  any it in pieces_in(hull) {
    it.id == piece.id and it.steel == piece.steel and it.ordered_on is not none
  }
}

// The weight of those of a batch's pieces that the hull no longer has on order.
spec fn dropped(pieces: [Piece], hull: Stage, batch: Batch) -> Int {
  pieces.sum(it => if is_in(it, batch) and not is_on_order(it, hull) {
    it.steel.kilograms
  } else {
    0
  })
}

spec fn listed(lines: [Cancellation], batch: Batch) -> Int {
  lines.sum(line => if line.batch == batch { line.kilograms } else { 0 })
}

// Whether a change has kept the lines that there were, and added just the steel that it took off
// order.
pub spec fn keeps_track(now: Plan, was: Plan) -> Bool {
  now.to_cancel.size >= was.to_cancel.size
    and now.to_cancel[..was.to_cancel.size] == was.to_cancel
    and every batch: Batch {
      listed(now.to_cancel, batch)
        == listed(was.to_cancel, batch) + dropped(pieces_in(was.hull), now.hull, batch)
    }
}
