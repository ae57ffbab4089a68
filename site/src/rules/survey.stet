// All that follows from a plan, worked out once so that every part of the page shows the same.
import ./calendar { Calendar, Day, is_last_working_day, working_days }
import ./lifting { Check, Crane, Hook, Lift }
import ./mass { Mass }
import ./orders { Order }
import ./outline { Axis, Measure, Stage, stages_in, stages_of, total }
import ./plan { Plan }
import ./schedule { Need, needed, takes }
import ./units { Id }

pub data Hoist { lift: Lift, crane: Crane, check: Check }

// A stage with its weight, its first and last days, and its lift. `next` is the stage it goes into.
pub data Job {
  stage: Stage,
  next: Id?,
  depth: Int,
  mass: Mass,
  start: Day,
  finish: Day,
  hoist: Hoist?,
}

// The jobs are in the outline's order, so the first is the hull.
pub data Survey { jobs: List<Job>, needs: List<Need>, orders: List<Order> }

pub fn Survey.new(plan: Plan) -> Survey {
  // Every stage has a job, with the weight and balance of all that's in it.
  claim result.jobs.map(job => job.stage) == stages_in(plan.hull)
  claim every job in result.jobs { is_weighed(job) }

  // Every lift is checked, with that weight and balance, its own hooks and its own crane.
  claim every job in result.jobs { is_checked(plan, job) }

  // So a stage that outweighs its crane is always flagged.
  claim every job in result.jobs { job.is_flagged() or is_light_enough(plan, job.stage) }

  // The needs and the orders are the ones that those functions' claims are about.
  claim result.needs == schedule.needs(plan)
  claim result.orders == orders.total_up(result.needs)

  // So the orders hold each of the hull's pieces once, and nothing else, and weigh what it does.
  claim every measure: Measure {
    result.orders.sum(order => needed(order.needs, measure)) == total(plan.hull, measure)
  }

  // Each stage has just the working days that it takes. The hull ends on the last one that's in
  // time, and any other stage ends on the last one before its next stage starts.
  claim every job in result.jobs { has_its_days(plan.calendar, job) }
  claim is_last_working_day(plan.calendar, result.jobs[0].finish, plan.due.day_number())
  claim are_in_sequence(plan.calendar, result.jobs)

  // No stage starts without its steel, though their dates are worked out separately.
  claim every need in result.needs {
    any job in result.jobs { supplies(plan.calendar, need, job) }
  }

  needs = schedule.needs(plan)
  jobs = jobs_in(plan, plan.hull, plan.due.day_number(), none, 0)
  Survey { jobs, orders: orders.total_up(needs), needs }
}

spec fn is_weighed(job: Job) -> Bool {
  job.mass.kilograms == total(job.stage, :weight)
    and (every axis: Axis { job.mass.moment(axis) == total(job.stage, :moment(axis)) })
}

spec fn is_checked(plan: Plan, job: Job) -> Bool {
  lift = job.stage.lift else return job.hoist is none
  job.hoist is some(hoist) and is_hoist_for(plan, job.mass, lift, hoist)
}

spec fn is_hoist_for(plan: Plan, load: Mass, lift: Lift, hoist: Hoist) -> Bool {
  hoist.lift == lift
    and hoist.crane.id == lift.crane
    and plan.cranes.has(hoist.crane)
    and lifting.check(load, lift, hoist.crane) returns _
    and hoist.check == lifting.check(load, lift, hoist.crane)
}

spec fn is_light_enough(plan: Plan, stage: Stage) -> Bool {
  lift = stage.lift else return true
  any crane in plan.cranes {
    crane.id == lift.crane
      and total(stage, :weight) <= (crane.limit_a.units + crane.limit_b.units) * 100
  }
}

spec fn has_its_days(yard: Calendar, job: Job) -> Bool {
  yard.is_working(job.start)
    and yard.is_working(job.finish)
    and job.start <= job.finish
    and 1 + working_days(yard, job.start, job.finish) == job.stage.days
}

spec fn is_just_before(yard: Calendar, day: Day, start: Day) -> Bool {
  day < start and is_last_working_day(yard, day, start - 1)
}

spec fn leads_to(yard: Calendar, job: Job, next: Job) -> Bool {
  job.next == next.stage.id
    and next.stage.parts.has(:stage(job.stage))
    and is_just_before(yard, job.finish, next.start)
}

spec fn are_in_sequence(yard: Calendar, jobs: [Job]) -> Bool {
  every job in jobs {
    job == jobs.first() or any next in jobs { leads_to(yard, job, next) }
  }
}

spec fn supplies(yard: Calendar, need: Need, job: Job) -> Bool {
  need.stage == job.stage.id and is_just_before(yard, need.arrive_by, job.start)
}

fn jobs_in(plan: Plan, stage: Stage, deadline: Day, next: Id?, depth: Int) -> List<Job> {
  claim result.map(job => job.stage) == stages_in(stage)
  claim every job in result { is_weighed(job) and is_checked(plan, job) }
  claim every job in result { has_its_days(plan.calendar, job) }
  claim result.size > 0 and result[0].stage == stage and result[0].next == next
  claim is_last_working_day(plan.calendar, result[0].finish, deadline)
  claim are_in_sequence(plan.calendar, result)
  claim every need: Need {
    work = working_days(plan.calendar, need.arrive_by, deadline)
    if plan.calendar.is_working(need.arrive_by) and takes(stage, need.piece, need.stage, work) {
      any job in result { supplies(plan.calendar, need, job) }
    }
  }

  var jobs: List<Job> = [job_for(plan, stage, deadline, next, depth)]
  spec own = jobs[0]
  start = jobs[0].start
  for at, part in stage.parts {
    invariant jobs.map(job => job.stage)
      == [stage] + stage.parts[..at].flat_map(done => stages_of(done))

    invariant jobs.size > 0 and jobs[0] == own

    if part is :stage(inner) {
      jobs.append(jobs_in(plan, inner, start - 1, stage.id, depth + 1))
    }
  }

  jobs
}

fn job_for(plan: Plan, stage: Stage, deadline: Day, next: Id?, depth: Int) -> Job {
  claim is_weighed(result) and is_checked(plan, result) and has_its_days(plan.calendar, result)
  claim is_last_working_day(plan.calendar, result.finish, deadline)

  // Counting on back from its start gives the same days as counting from the deadline does.
  claim every day: Day {
    work = working_days(plan.calendar, day, deadline)
    if work >= stage.days {
      day < result.start and working_days(plan.calendar, day, result.start - 1) == work - stage.days
    }
  }

  days = plan.calendar.countdown(deadline, stage.days)
  (start, finish) = (days[stage.days - 1], days[0])
  load = mass.roll_up(stage)
  hoist = stage.lift.map(lift => hoist_for(plan, load, lift))
  Job { stage: copy stage, next, depth, mass: load, start, finish, hoist }
}

pub fn hoist_for(plan: Plan, load: Mass, lift: Lift) -> Hoist {
  claim is_hoist_for(plan, load, lift, result)

  crane = plan.crane(lift.crane) else panic("a plan has every crane that its lifts use")
  Hoist { lift, check: lifting.check(load, lift, crane), crane }
}

pub fn Hoist.is_at_fault(self, hook: Hook) -> Bool {
  claim if hook == :a {
    result == (@check.verdict == :tips or @check.load_a > @crane.limit_a)
  }

  claim if hook == :b {
    result == (@check.verdict == :tips or @check.load_b > @crane.limit_b)
  }

  @check.verdict == :tips or @check.load(hook) > @crane.limit(hook)
}

pub fn Job.is_flagged(self) -> Bool {
  claim result == (@hoist?.check.verdict is some(:overweight | :tips))

  @hoist is some(hoist) and hoist.check.verdict != :passes
}

pub fn Survey.hull(self) -> read Job { @jobs[0] }

pub fn Survey.job(self, id: Id) -> read Job? {
  claim result == @jobs.filter(job => job.stage.id == id).first()

  @jobs.get(try @jobs.find_where(job => job.stage.id == id))
}

pub fn Survey.need(self, id: Id) -> read Need? {
  claim result == @needs.filter(need => need.piece.id == id).first()

  @needs.get(try @needs.find_where(need => need.piece.id == id))
}

// The first day by which any of a stage's steel is needed, at whatever depth it's joined.
pub fn Survey.first_arrival(self, stage: Stage) -> Day? {
  ids = Set.of(stage.stages().map(inner => inner.id))
  @needs.filter_map(need => if ids.has(need.stage) { need.arrive_by } else { none }).min()
}

// The stage that a piece or another stage is joined in.
pub fn Survey.parent(self, id: Id) -> Id? {
  if @need(id) is some(need) { need.stage } else { @job(id)?.next }
}

pub fn Survey.name(self, id: Id) -> Text {
  @need(id)?.piece.name else @job(id)?.stage.name else panic("no part has this id")
}

// A stage and then each one that it goes into, up to the hull.
pub fn Survey.route(self, stage: Id) -> List<Job> {
  var route = List<Job>()
  var next: Id? = stage
  while next is some(id) and @job(id) is some(job) {
    route.push(job)
    next = job.next
  }

  route
}
