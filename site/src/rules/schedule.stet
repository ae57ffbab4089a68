// Works back from the day that the hull is due. Each stage ends on the working day before the next
// one starts, and a piece's steel is in the yard on the working day before its own stage starts.
import ./calendar { Day, working_days }
import ./outline { Grade, Measure, Piece, Stage, amount, pieces_in, total }
import ./plan { Plan, is_sound }
import ./units { Id, LeadTime }

// What one piece asks of the buyer. `stage` is the one that it's joined in.
pub data Need { piece: Piece, stage: Id, arrive_by: Day, order_by: Day, lead_time: Int }

// When the steel will come, if it has been ordered.
pub fn Need.expected(self) -> Day? { (try @piece.ordered_on).day_number() + @lead_time }

pub spec fn needed(all: [Need], measure: Measure) -> Int {
  all.sum(need => amount(need.piece, measure))
}

// `work` is the number of working days from the start of a piece's stage until the hull is done.
data Fitting { piece: Piece, stage: Id, work: Size }

// Whether the piece is joined in the stage `id`, whose days add up to `work` with those of each
// stage that it goes into, up to this one.
pub spec fn takes(stage: Stage, piece: Piece, id: Id, work: Int) -> Bool {
  claim if result { work >= stage.days }

  any part in stage.parts {
    match part {
      :piece(found) => found == piece and stage.id == id and work == stage.days
      :stage(inner) => takes(inner, piece, id, work - stage.days)
    }
  }
}

pub fn needs(plan: Plan) -> List<Need> {
  // There's one need for each piece in the outline and no others, since copies are a Measure.
  claim every measure: Measure { needed(result, measure) == total(plan.hull, measure) }

  // Its steel arrives on a working day, which leaves just the days that its stages take.
  claim every need in result { plan.calendar.is_working(need.arrive_by) }
  claim every need in result {
    work = working_days(plan.calendar, need.arrive_by, plan.due.day_number())
    takes(plan.hull, need.piece, need.stage, work)
  }

  // It's ordered on the last working day that gives the mill its whole lead time.
  claim every need in result { is_ordered_in_time(plan, need) }

  // That's the one it was ordered with, or else its grade's. It decides whether an order is late.
  claim every need in result {
    need.lead_time == (need.piece.kept_lead_time else plan.lead_time(need.piece.steel.grade))
  }

  all = fittings(plan.hull, 0)
  longest = all.map(fitting => fitting.work).max() else 0
  countdown = plan.calendar.countdown(plan.due.day_number(), longest + 1)
  all.map(fitting => need_for(plan, fitting, countdown[fitting.work]))
}

// Changing the grades' lead times changes nothing about steel that's already on order.
pub proof fn placed_steel_stays(plan: Plan, lead_times: Map<Grade, LeadTime>) {
  require is_sound(plan)
  claim if needs(plan) returns before and needs(Plan { ..plan, lead_times }) returns after {
    after.size == before.size
      and every at, need in before { need.piece.ordered_on is none or after[at] == need }
  }
}

spec fn is_ordered_in_time(plan: Plan, need: Need) -> Bool {
  last_chance = need.arrive_by - need.lead_time
  need.order_by <= last_chance
    and plan.calendar.is_working(need.order_by)
    and (every later in need.order_by + 1..=last_chance { not plan.calendar.is_working(later) })
}

fn need_for(plan: Plan, fitting: Fitting, arrive_by: Day) -> Need {
  lead_time = plan.lead_time_for(fitting.piece)
  order_by = plan.calendar.latest_working_day(arrive_by - lead_time)
  Need { piece: fitting.piece, stage: fitting.stage, arrive_by, order_by, lead_time }
}

fn fittings(stage: Stage, work_after: Size) -> List<Fitting> {
  claim every measure: Measure {
    result.sum(fitting => amount(fitting.piece, measure)) == total(stage, measure)
  }

  claim every fitting in result { pieces_in(stage).has(fitting.piece) }
  claim every fitting in result {
    takes(stage, fitting.piece, fitting.stage, fitting.work - work_after)
  }

  work = work_after + stage.days
  var found = List<Fitting>()
  for part in stage.parts {
    match part {
      :piece(piece) => found.push(Fitting { piece, stage: stage.id, work })
      :stage(inner) => found.append(fittings(inner, work))
    }
  }

  found
}
