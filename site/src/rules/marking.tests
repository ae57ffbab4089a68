import ./barge { date }
import ./schedule

test "a corrected lead time is for just those pieces, and only if they're on order" {
  var plan = barge.plan()
  mark_ordered(edit plan, [10, 11], date("2027-01-04"))
  days: LeadTime = each(0, 730)
  correct_lead_time(edit plan.hull, [10, 13], days)
  expect schedule.needs(plan).map(need => need.lead_time) == [days, 30, 35, 30]
}
