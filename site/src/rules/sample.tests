import ./barge { date, day }
import ./survey { Survey }

test "whatever the day, the sample has one lift to put right and no steel that's late" {
  today = each("2027-01-08", "2027-03-01", "2027-09-19", "2040-12-31")
  plan = tanker(date(today))
  plan.validate()

  found = Survey(plan)
  expect found.jobs.filter(job => job.is_flagged()).map(job => job.stage.name)
    == ["H40 cargo block"]
  expect not found.orders.any(order => order.status(day(today)).is_problem)
}

// The sample is made at every visit, even if there's a saved plan.
test "a clock that has been reset doesn't stop the page from opening" {
  expect tanker(date("2000-01-01")).validate() succeeds
}

test "both starting plans are valid on any date" (today: time.Date) {
  expect tanker(today).validate() succeeds
  expect empty(today).validate() succeeds
}
