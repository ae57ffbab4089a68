// Totals the pieces' needs into orders for the mill.
import ./calendar { Day, week_of }
import ./outline { Grade, Measure, amount }
import ./schedule { Need, needed }
import ./units { Id, LeadTime, PlanDate, Thickness }

// Needs share an order if they agree on all of this. Steel that has been ordered is kept apart from
// steel that hasn't, so that regrouping can't put it on a second order.
pub data Heading {
  week: Day,
  grade: Grade,
  thickness: Thickness,
  ordered_on: PlanDate?,
  kept_lead_time: LeadTime?,
}

pub data Order { heading: Heading, needs: List<Need> }

// An order is `late` if it was placed, but too late for its steel to arrive in time.
pub table Status | label: Str     | is_problem: Bool {
  overdue        | "Overdue"      | true
  this_week      | "This week"    | false
  upcoming       | "To order"     | false
  late           | "Arrives late" | true
  placed         | "Ordered"      | false
}

claim every status: Status { status.is_problem == (status is :overdue | :late) }

fn heading_of(need: Need) -> Heading {
  Heading {
    week: week_of(need.order_by),
    grade: need.piece.steel.grade,
    thickness: need.piece.steel.thickness,
    ordered_on: need.piece.ordered_on,
    kept_lead_time: need.piece.kept_lead_time,
  }
}

// Whether a heading is true of a need. It shares nothing with `heading_of`, so that it checks that.
pub spec fn describes(heading: Heading, need: Need) -> Bool {
  heading.week.floor_mod(7) == 4  // It's a Monday.
    and heading.week <= need.order_by < heading.week + 7
    and heading.grade == need.piece.steel.grade
    and heading.thickness == need.piece.steel.thickness
    and heading.ordered_on == need.piece.ordered_on
    and heading.kept_lead_time == need.piece.kept_lead_time
}

// This is the weight that goes to the mill.
pub fn Order.kilograms(self) -> Int {
  claim result == needed(@needs, :weight)

  @needs.sum(need => Int(need.piece.steel.kilograms))
}

pub fn Order.piece_ids(self) -> List<Id> {
  claim every id: Id {
    result.has(id) == (any need in @needs { need.piece.id == id })
  }

  @needs.map(need => need.piece.id)
}

pub fn Order.piece_names(self) -> Text { @needs.map(need => need.piece.name).join(", ") }

pub fn Order.is_placed(self) -> Bool { @heading.ordered_on is not none }

// Returns the orders by week, then grade, then thickness.
pub fn total_up(needs: [Need]) -> List<Order> {
  // Each need is on exactly one order, so no steel is added or lost.
  claim every need: Need {
    result.sum(order => order.needs.count(it => it == need)) == needs.count(it => it == need)
  }

  claim every measure: Measure {
    result.sum(order => needed(order.needs, measure)) == needed(needs, measure)
  }

  // That order has its week, grade and thickness.
  claim every order in result {
    every need in order.needs { describes(order.heading, need) }
  }

  // No order is empty, and no two have the same heading, so matching steel is never split.
  claim every order in result { not order.needs.is_empty() }
  claim every i, one in result {
    every j, other in result { i == j or one.heading != other.heading }
  }

  // The chart takes its first and last weeks from the ends of the list.
  claim every at in 1..result.size { is_in_order(result[at - 1].heading, result[at].heading) }

  var orders = List<Order>()
  for need in needs { add(edit orders, need) }

  orders.sort_by(
    order => (order.heading.week, Int(order.heading.grade), order.heading.thickness.units)
  )
  orders
}

spec fn is_in_order(first: Heading, second: Heading) -> Bool {
  if first.week != second.week { return first.week < second.week }
  if first.grade != second.grade { return Int(first.grade) < Int(second.grade) }
  first.thickness <= second.thickness
}

fn add(edit orders: List<Order>, need: Need) {
  claim every other: Need {
    orders.sum(order => order.needs.count(it => it == other))
      == (old orders).sum(order => order.needs.count(it => it == other))
        + if need == other { 1 } else { 0 }
  }

  claim every measure: Measure {
    orders.sum(order => needed(order.needs, measure))
      == (old orders).sum(order => needed(order.needs, measure)) + amount(need.piece, measure)
  }

  claim if every order in old orders { not order.needs.is_empty() } {
    every order in orders { not order.needs.is_empty() }
  }

  heading = heading_of(need)
  if orders.find_where(order => order.heading == heading) is some(at) {
    orders[at].needs.push(need)
  } else {
    orders.push(Order { heading, needs: [need] })
  }
}

// An order goes by its most urgent piece.
pub fn Order.order_by(self) -> Day {
  claim every need in @needs { result <= need.order_by }
  claim any need in @needs { result == need.order_by }

  @needs.map(need => need.order_by).min() else panic("an order has at least one piece")
}

pub fn Order.arrive_by(self) -> Day {
  claim every need in @needs { result <= need.arrive_by }
  claim any need in @needs { result == need.arrive_by }

  @needs.map(need => need.arrive_by).min() else panic("an order has at least one piece")
}

pub fn Order.status(self, today: Day) -> Status {
  // An order never looks better than one of its pieces does.
  claim any need in @needs { result == status_of(need, today) }
  claim every need in @needs {
    if status_of(need, today).is_problem { result.is_problem }
  }

  claim every need in @needs {
    if status_of(need, today) == :this_week { result != :upcoming }
  }

  @needs.map(need => status_of(need, today)).min_by(status => (not status.is_problem, Int(status)))
    else panic("an order has at least one piece")
}

pub fn status_of(need: Need, today: Day) -> Status {
  spec is_unordered = need.piece.ordered_on is none
  spec next_monday = today + 7 - (today - 4).floor_mod(7)
  claim (result == :late)
    == (need.piece.ordered_on is some(date) and need.arrive_by - date.day_number() < need.lead_time)
  claim (result == :overdue) == (is_unordered and need.order_by < today)
  claim (result == :this_week) == (is_unordered and today <= need.order_by < next_monday)
  claim (result == :upcoming) == (is_unordered and next_monday <= need.order_by)

  // Steel that nobody has ordered is never shown as being on its way.
  claim if is_unordered { result != :placed and result != :late }

  if need.expected() is some(arrival) {
    if arrival > need.arrive_by { :late } else { :placed }
  } else if need.order_by < today {
    :overdue
  } else if week_of(need.order_by) == week_of(today) {
    :this_week
  } else {
    :upcoming
  }
}
