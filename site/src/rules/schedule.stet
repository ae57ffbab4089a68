// Works back from the day that the hull is due. Each stage ends on the working day before the next
// one starts, and a piece's steel is in the yard on the working day before its own stage starts.
import ./calendar { Day, working_days }
import ./outline { Measure, Part, Piece, Stage, amount, part_total, total }
import ./plan { Plan }
import ./units { Id }

// What one piece asks of the buyer. `stage` is the one that it's joined in.
pub data Need { piece: Piece, stage: Id, arrive_by: Day, order_by: Day, lead_time: Int }

// When the steel will come, if it has been ordered.
pub fn Need.expected(self) -> Day? { (try @piece.ordered_on).day_number() + @lead_time }

pub spec fn needed(all: [Need], measure: Measure) -> Int {
  all.sum(need => amount(need.piece, measure))
}

// `work` is the number of working days from the start of a piece's stage until the hull is done.
data Fitting { piece: Piece, stage: Id, work: Size }

// Whether the piece is in this part, inside stages whose days add up to `work`.
spec fn takes(part: Part, piece: Piece, work: Int) -> Bool {
  match part {
    :piece(found) => found == piece and work == 0
    :stage(stage) => any inner in stage.parts { takes(inner, piece, work - stage.days) }
  }
}

spec fn takes_in(stage: Stage, piece: Piece, work: Int) -> Bool {
  any part in stage.parts { takes(part, piece, work - stage.days) }
}

pub spec fn is_joined_in(stage: Stage, piece: Piece, id: Id) -> Bool {
  any part in stage.parts {
    match part {
      :piece(found) => found == piece and stage.id == id
      :stage(inner) => is_joined_in(inner, piece, id)
    }
  }
}

pub fn needs(plan: Plan) -> List<Need> {
  // There's one need for each piece in the outline, and no others.
  claim every piece: Piece {
    result.count(need => need.piece == piece) == total(plan.hull, :copies(piece))
  }

  claim every measure: Measure { needed(result, measure) == total(plan.hull, measure) }

  // Its steel arrives on a working day, which leaves just the days that its stages take.
  claim every need in result { plan.calendar.is_working(need.arrive_by) }
  claim every need in result {
    takes_in(
      plan.hull,
      need.piece,
      working_days(plan.calendar, need.arrive_by, plan.due.day_number()),
    )
  }

  // It's ordered on the last working day that gives the mill its whole lead time.
  claim every need in result { is_ordered_in_time(plan, need) }

  // It has its grade's lead time, and names the stage that it's joined in.
  claim every need in result { need.lead_time == plan.lead_time(need.piece.steel.grade) }
  claim every need in result { is_joined_in(plan.hull, need.piece, need.stage) }

  all = fittings(plan.hull, 0)
  longest = all.map(fitting => fitting.work).max() else 0
  countdown = plan.calendar.countdown(plan.due.day_number(), longest + 1)
  all.map(fitting => need_for(plan, fitting, countdown[fitting.work]))
}

spec fn is_ordered_in_time(plan: Plan, need: Need) -> Bool {
  last_chance = need.arrive_by - plan.lead_time(need.piece.steel.grade)
  need.order_by <= last_chance
    and plan.calendar.is_working(need.order_by)
    and (every later in need.order_by + 1..=last_chance { not plan.calendar.is_working(later) })
}

fn need_for(plan: Plan, fitting: Fitting, arrive_by: Day) -> Need {
  lead_time = plan.lead_time(fitting.piece.steel.grade)
  order_by = plan.calendar.latest_working_day(arrive_by - lead_time)
  Need { piece: fitting.piece, stage: fitting.stage, arrive_by, order_by, lead_time }
}

fn fittings(stage: Stage, work_after: Size) -> List<Fitting> {
  claim every piece: Piece {
    result.count(fitting => fitting.piece == piece) == total(stage, :copies(piece))
  }

  claim every measure: Measure {
    result.sum(fitting => amount(fitting.piece, measure)) == total(stage, measure)
  }

  claim every fitting in result { takes_in(stage, fitting.piece, fitting.work - work_after) }
  claim every fitting in result { is_joined_in(stage, fitting.piece, fitting.stage) }

  work = work_after + stage.days
  var found = List<Fitting>()
  for at, part in stage.parts {
    invariant every piece: Piece {
      found.count(fitting => fitting.piece == piece)
        == stage.parts[..at].sum(done => part_total(done, :copies(piece)))
    }

    invariant every measure: Measure {
      found.sum(fitting => amount(fitting.piece, measure))
        == stage.parts[..at].sum(done => part_total(done, measure))
    }

    match part {
      :piece(piece) => found.push(Fitting { piece, stage: stage.id, work })
      :stage(inner) => found.append(fittings(inner, work))
    }
  }

  found
}
