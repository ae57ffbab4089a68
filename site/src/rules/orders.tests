import ./barge { date, day }
import ./calendar { date_of }
import ./marking { mark_not_ordered, mark_ordered }
import ./plan { Plan }
import ./regroup { Place }

fn orders_for(plan: Plan) -> List<Order> { total_up(schedule.needs(plan)) }

fn lines(plan: Plan) -> List<Text> {
  orders_for(plan).map(order => {
    heading = order.heading
    "{date_of(heading.week)} {heading.grade.label} {heading.thickness} {order.kilograms()}"
  })
}

test "pieces share an order only if the week, grade and thickness all match" {
  expect lines(barge.plan())
    == ["2026-12-28 A 15.0 20000", "2026-12-28 AH36 10.0 4000", "2027-01-04 A 12.0 16000"]
}

test "moving a piece moves its steel to another week" {
  var plan = barge.plan()
  expect regroup.move(edit plan.hull, 10, Place { into: 1 })
  expect lines(plan)[2..] == ["2027-01-04 A 12.0 6000", "2027-01-11 A 12.0 10000"]
}

test "an order is due in its week, and overdue from the day after its date" {
  order = orders_for(barge.plan())[2]
  expect order.status(day("2027-01-03")) == :upcoming
  expect order.status(day("2027-01-04")) == :this_week
  expect order.status(day("2027-01-05")) == :overdue
}

test "steel that's on order isn't ordered again, until it's marked as not ordered" {
  var plan = barge.plan()
  mark_ordered(edit plan, [10], date("2027-01-04"))
  mark_ordered(edit plan, [10, 11], date("2027-01-05"))
  expect orders_for(plan)[2..].map(order => order.status(day("2027-01-08"))) == [:placed, :late]

  mark_not_ordered(edit plan.hull, [10, 11])
  expect plan == barge.plan()
}

test "an ordered piece that's moved to an earlier stage arrives late" {
  var plan = barge.plan()
  mark_ordered(edit plan, [12], date("2026-12-31"))
  expect regroup.move(edit plan.hull, 12, Place { into: 4 })
  expect orders_for(plan)[0].status(day("2027-01-08")) == :late
}

test "an order goes by its most urgent piece" {
  var needs = schedule.needs(barge.plan())
  needs[0].order_by += 2
  needs[0].arrive_by += 2
  order = total_up(needs)[2]
  expect order.needs.size == 2 and order.status(day("2027-01-05")) == :overdue
  expect order.order_by() == day("2027-01-04") and order.arrive_by() == day("2027-02-03")
}

expect total_up([]).is_empty()

test "an order that's in time for one of its pieces, but not for another, arrives late" {
  var plan = barge.plan()
  mark_ordered(edit plan, [10, 11], date("2027-01-05"))
  expect regroup.move(edit plan.hull, each(10, 11), Place { into: 2, before: each(3, 12) })
  order = orders_for(plan)[2]
  expect order.needs.size == 2 and order.status(day("2027-01-08")) == :late
}
