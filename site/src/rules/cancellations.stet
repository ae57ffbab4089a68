// Steel that has been taken off an order, which the mill will deliver unless it's told.
import ./outline { Grade, Piece, Stage, pieces_in }
import ./plan { Plan }
import ./units { Id, Name, PlanDate, Thickness }

// One kind of steel, ordered on one day.
pub data Batch { grade: Grade, thickness: Thickness, ordered_on: PlanDate }

// A line of the list to cancel. It may weigh more than any one piece can.
pub data Cancellation { batch: Batch, names: List<Name>, kilograms: Int } where kilograms > 0

// A line for each batch of steel that was on order in one hull, and isn't in the other. A piece
// that stays on order but is lighter has just the difference listed.
pub fn between(was: Stage, now: Stage) -> List<Cancellation> {
  claim every batch: Batch { listed(result, batch) == dropped(pieces_in(was), now, batch) }

  on_order = weights_on_order(now.pieces())
  var lines = List<Cancellation>()
  for at, piece in was.pieces() {
    invariant every batch: Batch {
      listed(lines, batch) == dropped(pieces_in(was)[..at], now, batch)
    }

    ordered_on = piece.ordered_on else continue
    steel = piece.steel
    batch = Batch { grade: steel.grade, thickness: steel.thickness, ordered_on }
    kept = on_order.get((piece.id, steel.grade, steel.thickness)) else 0
    if 0 < kept < steel.kilograms {
      add(edit lines, batch, "{piece.name} (surplus)", steel.kilograms - kept)
    } else if kept != steel.kilograms {
      add(edit lines, batch, piece.name, steel.kilograms)
    }
  }

  lines
}

fn weights_on_order(pieces: [Piece]) -> Map<(Id, Grade, Thickness), Int> {
  claim every piece: Piece {
    (result.get((piece.id, piece.steel.grade, piece.steel.thickness)) else 0)
      == still_on_order(piece, pieces)
  }

  var weights = Map<(Id, Grade, Thickness), Int>()
  for piece in pieces {
    steel = piece.steel
    if piece.ordered_on is not none {
      weights.get_or_insert((piece.id, steel.grade, steel.thickness), 0) += steel.kilograms
    }
  }

  weights
}

fn add(edit lines: List<Cancellation>, batch: Batch, name: Name, kilograms: Int) {
  if lines.find_where(line => line.batch == batch) is some(at) {
    lines[at].names.push(name)
    lines[at].kilograms += kilograms
  } else {
    lines.push(Cancellation { batch, names: [name], kilograms })
  }
}

spec fn is_in(piece: Piece, batch: Batch) -> Bool {
  piece.ordered_on == batch.ordered_on
    and piece.steel.grade == batch.grade
    and piece.steel.thickness == batch.thickness
}

// Whether a piece is on order as a later version of another, in the same grade and thickness.
spec fn follows(now: Piece, was: Piece) -> Bool {
  now.id == was.id
    and now.ordered_on is not none
    and now.steel.grade == was.steel.grade
    and now.steel.thickness == was.steel.thickness
}

spec fn still_on_order(was: Piece, pieces: [Piece]) -> Int {
  claim result >= 0

  pieces.sum(now => if follows(now, was) { now.steel.kilograms } else { 0 })
}

// What's no longer needed of a piece's order. None of it will do for a heavier piece.
spec fn unwanted(piece: Piece, hull: Stage) -> Int {
  kept = still_on_order(piece, pieces_in(hull))
  if kept <= piece.steel.kilograms { piece.steel.kilograms - kept } else { piece.steel.kilograms }
}

// The weight of a batch's pieces that the hull no longer has on order.
pub spec fn dropped(pieces: [Piece], hull: Stage, batch: Batch) -> Int {
  pieces.sum(it => if is_in(it, batch) { unwanted(it, hull) } else { 0 })
}

spec fn listed(lines: [Cancellation], batch: Batch) -> Int {
  lines.sum(line => if line.batch == batch { line.kilograms } else { 0 })
}

// Whether a change has kept the lines that there were, and added just the steel that it took off
// order.
pub spec fn keeps_track(now: Plan, was: Plan) -> Bool {
  now.to_cancel.size >= was.to_cancel.size
    and now.to_cancel[..was.to_cancel.size] == was.to_cancel
    and every batch: Batch {
      listed(now.to_cancel, batch)
        == listed(was.to_cancel, batch) + dropped(pieces_in(was.hull), now.hull, batch)
    }
}

pub spec fn on_order(pieces: [Piece], batch: Batch) -> Int {
  pieces.sum(it => if is_in(it, batch) { it.steel.kilograms } else { 0 })
}

// Whether a piece that's on order needs no more than was ordered for an earlier version of it.
spec fn is_covered(now: Piece, was: Piece) -> Bool {
  follows(now, was)
    and now.ordered_on == was.ordered_on
    and now.steel.kilograms <= was.steel.kilograms
}

// If a change orders nothing new, each kilogram that was on order either still is or is dropped.
pub proof fn adds_up(was: [Piece], hull: Stage, batch: Batch) {
  require was.all_distinct(it => it.id) and pieces_in(hull).all_distinct(it => it.id)
  require every now in pieces_in(hull) {
    now.ordered_on is none or any earlier in was { is_covered(now, earlier) }
  }

  claim on_order(was, batch) == on_order(pieces_in(hull), batch) + dropped(was, hull, batch)

  spec pieces = pieces_in(hull)
  prove every earlier in was { still_on_order(earlier, pieces) <= earlier.steel.kilograms } by {
    only_one(pieces, earlier.id, now => if follows(now, earlier) { now.steel.kilograms } else { 0 })
  }

  // Each ordered piece has its steel from just one earlier piece, so adding up the shares by the
  // earlier pieces or by the later ones gives the same weight.
  prove every now in pieces {
    was.sum(earlier => share(earlier, now, batch))
      == if is_in(now, batch) { now.steel.kilograms } else { 0 }
  } by {
    // Only the earlier piece with the same id has a share in this one.
    only_one(was, now.id, earlier => share(earlier, now, batch))
  }

  sum_by_rows_or_columns(
    was,
    pieces,
    (earlier, now) => share(earlier, now, batch),
    earlier => if is_in(earlier, batch) { still_on_order(earlier, pieces) } else { 0 },
    now => if is_in(now, batch) { now.steel.kilograms } else { 0 },
  )
}

// How much of an earlier piece's order, if it's in this batch, a later piece has.
spec fn share(was: Piece, now: Piece, batch: Batch) -> Int {
  if is_in(was, batch) and follows(now, was) { now.steel.kilograms } else { 0 }
}

// A sum to which only one id adds anything is that piece's term.
proof fn only_one(pieces: [Piece], id: Id, term: fn(Piece) -> Int) {
  require pieces.all_distinct(it => it.id)
  require every piece in pieces { piece.id == id or term(piece) == 0 }
  claim every piece in pieces { piece.id != id or pieces.sum(term) == term(piece) }
  claim if every piece in pieces { piece.id != id } { pieces.sum(term) == 0 }

  if pieces.size > 0 { only_one(pieces[..pieces.size - 1], id, term) }
}
