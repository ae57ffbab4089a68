// The days on which the yard works.
import time
import ./units { Name, PlanDate }

// Days are counted from Thursday 1 January 1970, so that working back is plain subtraction.
pub type Day = Int

pub data Holiday { name: Name, first: PlanDate, last: PlanDate }
  where first <= last, "The last day can't be before the first."

pub data Calendar { works_saturdays: Bool = false, holidays: List<Holiday> = [] }

pub fn date_of(day: Day) -> time.Date { time.Date.from_day_number(day) }

fn days_since_monday(day: Day) -> Int { (day.floor_mod(7) + 3) % 7 }

// The Monday that begins a day's week.
pub fn week_of(day: Day) -> Day {
  claim result <= day < result + 7
  claim result.floor_mod(7) == 4  // Day 4 was Monday 5 January 1970.

  day - days_since_monday(day)
}

pub fn Holiday.covers(self, day: Day) -> Bool { @first.day_number() <= day <= @last.day_number() }

pub fn Calendar.add(edit self, holiday: Holiday) {
  claim is_permutation(@holidays, old @holidays + [holiday])
  claim @works_saturdays == old @works_saturdays

  @holidays.push(holiday)
  @holidays.sort_by(it => it.first)
}

pub fn Calendar.is_working(self, day: Day) -> Bool {
  // Other claims call this function, so this one goes by the standard library's dates instead.
  claim every date: time.Date {
    if date.day_number() == day { result == is_open_on(self, date) }
  }

  // A claim about every day would say nothing if this could panic on one of them.
  claim never panics

  days_a_week = if @works_saturdays { 6 } else { 5 }
  days_since_monday(day) < days_a_week and not @holidays.any(holiday => holiday.covers(day))
}

spec fn is_open_on(calendar: Calendar, date: time.Date) -> Bool {
  (date.weekday() <= 5 or (date.weekday() == 6 and calendar.works_saturdays))
    and (every holiday in calendar.holidays { date < holiday.first or holiday.last < date })
}

// The number of working days after one day, up to and including another.
pub spec fn working_days(calendar: Calendar, after: Int, through: Int) -> Int {
  decreases max(through - after, 0)
  claim result >= 0

  if through <= after { return 0 }
  working_days(calendar, after + 1, through) + if calendar.is_working(after + 1) { 1 } else { 0 }
}

// Whether a day is the last one that's worked, up to and including the limit.
pub spec fn is_last_working_day(calendar: Calendar, day: Day, limit: Int) -> Bool {
  day <= limit and calendar.is_working(day) and working_days(calendar, day, limit) == 0
}

// The day itself if the yard works then, or else the last working day before it.
pub fn Calendar.latest_working_day(self, limit: Day) -> Day {
  claim result <= limit and @is_working(result)
  claim every later in result + 1..=limit { not @is_working(later) }

  var day = limit
  while not @is_working(day) { day -= 1 }

  day
}

// Counts back from a deadline. Item n is the working day that leaves n more before the deadline
// has passed.
pub fn Calendar.countdown(self, deadline: Day, count: Size) -> List<Day> {
  claim result.size == count
  claim every n, day in result { @is_working(day) and working_days(self, day, deadline) == n }
  claim every day in result { day <= deadline }

  var days = List<Day>(), day = deadline
  while days.size < count {
    invariant day <= deadline and days.size == working_days(self, day, deadline)

    if @is_working(day) { days.push(day) }
    day -= 1
  }

  days
}
