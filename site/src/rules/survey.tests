import time
import ./barge
import ./calendar { Holiday, date_of }
import ./regroup { Place }

test "each stage has its own weight and days" {
  rows = Survey(barge.plan()).jobs
    .map(job => "{job.stage.name} {job.mass.kilograms} {date_of(job.start)} {date_of(job.finish)}")
  expect rows == [
    "Barge 40000 2027-02-15 2027-02-19",
    "Aft block 20000 2027-02-10 2027-02-12",
    "Bottom panel 16000 2027-02-04 2027-02-05",
    "Fore block 20000 2027-01-28 2027-02-12",
  ]
}

test "a lift carries all that's in its stage, however deep" {
  var plan = barge.plan()
  expect Survey(plan).jobs[1].hoist?.check == Check { load_a: 10.9, load_b: 10.1, verdict: :passes }

  expect regroup.move(edit plan.hull, 13, Place { into: 3 })
  expect Survey(plan).jobs[1].hoist?.check
    == Check { load_a: 0.9, load_b: 40.1, verdict: :overweight }
}

test "a lift inside another has its own crane and its own load" {
  var plan = barge.plan()
  plan.put_crane(Crane { id: 0, name: "Jib", limit_a: 9, limit_b: 6.9 })
  lift = Lift { crane: 0, direction: :along, hook_a: 0, hook_b: 8, gear: 0 }
  plan.hull.edit_stage(3, panel => panel.lift = lift)

  // The panel's 16 t is centered at 3.5 m.
  jobs = Survey(plan).jobs
  expect jobs[2].hoist?.check == Check { load_a: 9, load_b: 7, verdict: :overweight }
  expect jobs.map(job => job.is_flagged()) == [false, false, true, false]
}

test "the largest values that can be entered give an answer, and not an overflow" {
  lift = Lift {
    crane: 1,
    direction: :along,
    hook_a: -1000,
    hook_b: each(-999.99, 1000),
    gear: 1000,
  }

  parts = List.filled_by(
    2000,
    id => outline.Part.piece(barge.plate(id, "Slab", 10_000_000, (1000, -1000, 1000))),
  )
  var plan = Plan { ..barge.plan(), hull: Stage { id: 5000, name: "Hull", days: 500, lift, parts } }
  plan.lead_times[:a] = 730
  plan.calendar.add(Holiday { name: "Closed", first: barge.date("2000-01-01"), last: plan.due })
  plan.validate()

  // Those 500 working days are the 100 weeks up to Friday 31 December 1999.
  survey = Survey(plan)
  expect date_of(survey.jobs[0].start) == barge.date("1998-02-02") and survey.jobs[0].is_flagged()
  expect survey.orders.map(order => order.kilograms()) == [20_000_000_000]
}

type PartId = Int where 2 <= it <= 13
type StageId = Int where 1 <= it <= 4
type Offset = Int where 0 <= it <= 70

// This model works forward a day at a time, as the yard would, and shares no code with the rules.
fn is_open(plan: Plan, date: time.Date) -> Bool {
  is_weekend = date.weekday() == 7 or (date.weekday() == 6 and not plan.calendar.works_saturdays)
  not is_weekend and plan.calendar.holidays.all(it => date < it.first or date > it.last)
}

fn later(date: time.Date, days: Int) -> time.Date { date.plus_days(days) else panic("it's near") }

fn finish_of(plan: Plan, survey: Survey, stage: Stage) -> time.Date? {
  var date = try stage.parts
    .filter_map(part => match part {
      :piece(piece) => survey.need(piece.id).map(need => date_of(need.arrive_by))
      :stage(inner) => finish_of(plan, survey, inner)
    })
    .max()

  for _ in 0..stage.days {
    date = later(date, 1)
    while not is_open(plan, date) { date = later(date, 1) }
  }

  date
}

test "a yard that starts when the steel comes finishes each stage on its day" (
  moves: List<(PartId, StageId)>,
  closures: List<(Offset, Offset)>,
  works_saturdays: Bool,
) {
  var plan = barge.plan()
  plan.calendar.works_saturdays = works_saturdays
  for (id, into) in moves { _ = regroup.move(edit plan.hull, id, Place { into }) }
  for (before_due, length) in closures {
    first = later(plan.due, -before_due)
    plan.calendar.holidays.push(Holiday { name: "Closed", first, last: later(first, length / 7) })
  }

  survey = Survey(plan)
  for job in survey.jobs {
    if job.mass.kilograms > 0 {
      expect finish_of(plan, survey, job.stage) == date_of(job.finish)
    }
  }

  expect date_of(survey.jobs[0].finish) <= plan.due
  ordered = survey.orders.flat_map(order => order.needs.map(need => need.piece.id))
  expect ordered.sorted() == [10, 11, 12, 13]
  expect Set.of(survey.orders.map(order => order.heading)).size == survey.orders.size
}
