// The stretch of days that the schedule shows, from the first order to the finished hull.
import ../rules/calendar { Day, week_of }
import ../rules/survey { Survey }

// Both ends are included.
pub data Span { key first: Day, last: Day }

pub fn Span.days(self) -> Int { @last - @first + 1 }

// The span that covers all these days, if there are any.
pub fn Span.around(days: [Day]) -> Span? { Span { first: try days.min(), last: try days.max() } }

// It's in whole weeks, from a Monday to a Sunday.
pub fn whole(survey: Survey) -> Span {
  starts = survey.needs.map(need => need.order_by) + survey.jobs.map(job => job.start)
  first = starts.min() else panic("there's always a hull")
  Span { first: week_of(first), last: week_of(survey.hull().finish) + 6 }
}

pub fn Span.percent(self, days: Int) -> F64 { 100.0 * F64(days) / F64(@days()) }

// The Mondays to label, thinned out so that there are at most `most`.
pub fn Span.ticks(self, most: Int) -> List<Day> {
  step = 7 * @days().ceil_div(7 * most)
  List.filled_by(@days() / step, index => @first + index * step)
}

// The runs of days in this span that pass a test.
pub fn Span.runs(self, passes: fn(Day) -> Bool) -> List<Span> {
  var runs = List<Span>()
  for day in @first..=@last {
    if not passes(day) { continue }
    if runs.last()?.last == day - 1 {
      runs[runs.size - 1].last = day
    } else {
      runs.push(Span { first: day, last: day })
    }
  }

  runs
}

expect Span { first: 0, last: 69 }.ticks(most: 5) == [0, 14, 28, 42, 56]

expect Span { first: 1, last: 4 }.runs(day => day != 3)
  == [Span { first: 1, last: 2 }, Span { first: 4, last: 4 }]
