import ./barge { date, day }
import ./calendar { date_of }
import ./regroup { Place }

fn dates(plan: Plan) -> List<Text> {
  needs(plan).map(need => "{need.piece.name} {date_of(need.order_by)} {date_of(need.arrive_by)}")
}

// The hull takes 15 to 19 February. Seollal pushes the aft block to the 10th to the 12th, its panel
// to the 4th and 5th, and the start of the fore block to 28 January.
test "steel is needed the working day before its stage, and ordered a lead time earlier" {
  expect dates(barge.plan()) == [
    "Keel 2027-01-04 2027-02-03",
    "Bilge 2027-01-04 2027-02-03",
    "Bulkhead 2026-12-31 2027-02-05",  // 35 days before is New Year's Day.
    "Deck 2026-12-28 2027-01-27",
  ]
}

test "a piece that's joined later is needed later, and the others stay" {
  var plan = barge.plan()
  expect regroup.move(edit plan.hull, 10, Place { into: 1 })
  expect dates(plan) == dates(barge.plan())[1..] + ["Keel 2027-01-13 2027-02-12"]
}

test "with no lead time, steel is ordered on the day that it's needed" {
  var plan = barge.plan()
  plan.lead_times[:a] = 0
  expect needs(plan)[0].order_by == day("2027-02-03")
}

test "the first and last dates that can be entered have a schedule" {
  expect dates(Plan { ..barge.plan(), due: date("2000-01-01") })[3] == "Deck 1999-11-10 1999-12-10"
  expect dates(Plan { ..barge.plan(), due: date("2099-12-31") })[3] == "Deck 2099-11-10 2099-12-10"
}

expect needs(Plan { ..barge.plan(), hull: Stage { id: 1, name: "Hull", days: 1 } }).is_empty()
