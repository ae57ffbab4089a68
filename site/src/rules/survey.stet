// All that follows from a plan, worked out once so that every part of the page shows the same.
import ./calendar { Day }
import ./lifting { Check, Crane, Hook, Lift }
import ./mass { Mass }
import ./orders { Order }
import ./outline { Axis, Measure, Stage, stages_in, stages_of, total }
import ./plan { Plan }
import ./schedule { Need, needed }
import ./units { Id }

pub data Hoist { lift: Lift, crane: Crane, check: Check }

// A stage with its weight, its first and last days, and its lift. `next` is the stage it goes into.
pub data Job {
  stage: Stage,
  next: Id?,
  depth: Int,
  mass: Mass,
  start: Day,
  finish: Day,
  hoist: Hoist?,
}

// The jobs are in the outline's order, so the first is the hull.
pub data Survey { jobs: List<Job>, needs: List<Need>, orders: List<Order> }

pub fn Survey.new(plan: Plan) -> Survey {
  // Every stage has a job, with the weight and balance of all that's in it.
  claim result.jobs.map(job => job.stage) == stages_in(plan.hull)
  claim every job in result.jobs { is_weighed(job) }

  // Every lift is checked, with that weight and balance, its own hooks and its own crane.
  claim every job in result.jobs { is_checked(plan, job) }

  // The needs and the orders are the ones that those functions' claims are about.
  claim result.needs == schedule.needs(plan)
  claim result.orders == orders.total_up(result.needs)

  // So the orders hold each of the hull's pieces once, and nothing else, and weigh what it does.
  claim every measure: Measure {
    result.orders.sum(order => needed(order.needs, measure)) == total(plan.hull, measure)
  }

  needs = schedule.needs(plan)
  jobs = jobs_in(plan, plan.hull, plan.due.day_number(), none, 0)
  Survey { jobs, orders: orders.total_up(needs), needs }
}

spec fn is_weighed(job: Job) -> Bool {
  job.mass.kilograms == total(job.stage, :weight)
    and (every axis: Axis { job.mass.moment(axis) == total(job.stage, :moment(axis)) })
}

spec fn is_checked(plan: Plan, job: Job) -> Bool {
  lift = job.stage.lift else return job.hoist is none
  job.hoist is some(hoist) and is_hoist_for(plan, job.mass, lift, hoist)
}

spec fn is_hoist_for(plan: Plan, load: Mass, lift: Lift, hoist: Hoist) -> Bool {
  hoist.lift == lift
    and hoist.crane.id == lift.crane
    and plan.cranes.has(hoist.crane)
    and hoist.check == lifting.check(load, lift, hoist.crane)
}

fn jobs_in(plan: Plan, stage: Stage, deadline: Day, next: Id?, depth: Int) -> List<Job> {
  claim result.map(job => job.stage) == stages_in(stage)
  claim every job in result { is_weighed(job) and is_checked(plan, job) }

  days = plan.calendar.countdown(deadline, stage.days)
  (start, finish) = (days[stage.days - 1], days[0])
  load = mass.roll_up(stage)
  hoist = stage.lift.map(lift => hoist_for(plan, load, lift))

  var jobs: List<Job> = [Job { stage: copy stage, next, depth, mass: load, start, finish, hoist }]
  for at, part in stage.parts {
    invariant jobs.map(job => job.stage)
      == [stage] + stage.parts[..at].flat_map(done => stages_of(done))

    if part is :stage(inner) {
      jobs.append(jobs_in(plan, inner, start - 1, stage.id, depth + 1))
    }
  }

  jobs
}

pub fn hoist_for(plan: Plan, load: Mass, lift: Lift) -> Hoist {
  claim is_hoist_for(plan, load, lift, result)

  crane = plan.crane(lift.crane) else panic("a plan has every crane that its lifts use")
  Hoist { lift, check: lifting.check(load, lift, crane), crane }
}

pub fn Hoist.is_at_fault(self, hook: Hook) -> Bool {
  @check.verdict == :tips or @check.load(hook) > @crane.limit(hook)
}

pub fn Job.is_flagged(self) -> Bool { @hoist is some(hoist) and hoist.check.verdict != :passes }

pub fn Survey.job(self, id: Id) -> read Job? {
  @jobs.get(try @jobs.find_where(job => job.stage.id == id))
}

pub fn Survey.need(self, id: Id) -> read Need? {
  @needs.get(try @needs.find_where(need => need.piece.id == id))
}

// The first day by which any of a stage's steel is needed, at whatever depth it's joined.
pub fn Survey.first_arrival(self, stage: Stage) -> Day? {
  ids = Set.of(stage.stages().map(inner => inner.id))
  @needs.filter_map(need => if ids.has(need.stage) { need.arrive_by } else { none }).min()
}

// The stage that a piece or another stage is joined in.
pub fn Survey.parent(self, id: Id) -> Id? {
  if @need(id) is some(need) { need.stage } else { @job(id)?.next }
}

pub fn Survey.name(self, id: Id) -> Text {
  @need(id)?.piece.name else @job(id)?.stage.name else panic("no part has this id")
}

// A stage and then each one that it goes into, up to the hull.
pub fn Survey.route(self, stage: Id) -> List<Job> {
  var route = List<Job>()
  var next: Id? = stage
  while next is some(id) and @job(id) is some(job) {
    route.push(job)
    next = job.next
  }

  route
}
