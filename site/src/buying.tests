// The steel orders: their totals, their chart, and marking them as placed.
import csv
import test_tabs { BrowserTab, css, role, wait }
import ./driver { drag, heading, mark, open, open_orders, rows, select, take_back }
import ./rules/barge { plate }
import ./rules/outline { Part }
import ./rules/units { Millimeters }

with test_tabs

test "orders are totaled by week, grade and thickness" {
  tab = open_orders()
  expect rows(tab) == [
    "2027 week 9, from 1 Mar 1 20.000 t",
    "A 15 mm Deck 3 Mar 2 Apr 20.000 t This week",
    "2027 week 10, from 8 Mar 2 20.000 t",
    "A 12 mm Keel, Bilge 10 Mar 9 Apr 16.000 t To order",
    "AH36 10 mm Bulkhead 9 Mar 13 Apr 4.000 t To order",
  ]
  expect tab.texts(css("#next-order dd")) == ["Wed 3 Mar 2027", "20.0 t due that week"]

  tab.click("By grade")
  expect rows(tab).filter(row => not row.contains("mm")) == ["A 2 36.000 t", "AH36 1 4.000 t"]
}

test "the chart follows a drag, and still adds up to the hull" {
  tab = open_orders()
  select(tab, ["Aft block", "Bottom panel"])
  drag(tab, "Keel", "Fore block")
  expect tab.texts(css(".weekly ol li")) == ["30.0 t 1 Mar", "10.0 t 8 Mar"]
  expect heading(tab) == "40.000 t still to order, of 40.000 t"
  expect tab.attribute(css(".slab.grade-ah36"), "style") == "height: 16px;"
}

test "orders that are past their date are counted at the top" {
  expect open(barge.plan()).texts(css("#next-order dd"))
    == ["Mon 28 Dec 2026", "3 orders overdue or late"]
}

test "weeks stay in order across the end of a year" {
  tab = open(barge.plan())
  tab.click("3 orders overdue or late")
  expect rows(tab).filter(row => row.contains("week"))
    == ["2026 week 53, from 28 Dec 2 24.000 t", "2027 week 1, from 4 Jan 1 16.000 t"]
}

test "an order's dates have their year wherever no week's heading gives it" {
  tab = open_orders(barge.plan())
  for grouping in ["By grade", "By thickness"] {
    tab.click(grouping)
    expect rows(tab).filter(row => row.ends_with("Overdue")).sorted() == [
      "A 12 mm Keel, Bilge 4 Jan 2027 3 Feb 2027 16.000 t Overdue",
      "A 15 mm Deck 28 Dec 2026 27 Jan 2027 20.000 t Overdue",
      "AH36 10 mm Bulkhead 31 Dec 2026 5 Feb 2027 4.000 t Overdue",
    ]
  }
}

test "steel that's on order stays so when it's moved, and is flagged if it will now be late" {
  tab = open_orders()
  mark(tab, "16.000 t of A, 12 mm")
  expect heading(tab) == "24.000 t still to order, of 40.000 t"

  // It comes on 31 March, and its panel now starts on the 29th.
  drag(tab, "Aft block", "Fore block")
  expect rows(tab).filter(row => row.contains("Keel"))
    == ["A 12 mm Keel, Bilge 24 Feb 26 Mar 16.000 t Arrives late Lead time 30 days"]
  expect tab.texts(css(".impact li"))
    .has("Steel for Keel Arrives late In by 9 Apr → 26 Mar On order, comes 31 Mar")

  take_back(tab, "16.000 t of A, 12 mm")
  expect heading(tab) == "40.000 t still to order, of 40.000 t"
}

test "an order can't be dated in the future, and canceling the form changes nothing" {
  tab = open_orders()
  tab.click("Mark 20.000 t of A, 15 mm as ordered")
  tab.type("Ordered on", "2027-03-02")
  tab.click("Save")
  expect tab.count(css(".field-error")) == 1
  tab.click("Cancel")
  expect tab.is_disabled("Undo")
}

test "the spreadsheet has a line for each order" {
  tab = open_orders()
  tab.click("Download CSV")
  lines = csv.rows(tab.downloads()[0].text(), ',').map(cells => cells.join("|"))
  expect lines[1..] == [
    "2027-03-01|A|15.0|20000|2027-03-03|2027-04-02||Deck",
    "2027-03-08|A|12.0|16000|2027-03-10|2027-04-09||Keel, Bilge",
    "2027-03-08|AH36|10.0|4000|2027-03-09|2027-04-13||Bulkhead",
  ]
}

test "a double click takes back just one order" {
  tab = open_orders()
  for steel in ["20.000 t of A, 15 mm", "16.000 t of A, 12 mm"] { mark(tab, steel) }

  tab.click("Filter by Status")
  tab.click(role(:checkbox, "Ordered"))
  tab.press("escape")
  tab.double_click("Mark 20.000 t of A, 15 mm as not ordered")
  expect heading(tab) == "24.000 t still to order, of 40.000 t"
}

test "an order falls overdue while the page is open" {
  set_time_limit(2m)
  tab = open_orders()
  wait(48h)
  expect not tab.is_visible("Overdue")
  wait(24h)
  expect tab.is_visible("Overdue")
}

test "once an order is placed, it's pale in the chart and the next one is due" {
  tab = open_orders()
  mark(tab, "20.000 t of A, 15 mm")
  expect tab.attribute(css(".slab.placed"), "data-tip") == "A, 15 mm: 20.000 t"
  expect tab.texts(css("#next-order dd")) == ["Tue 9 Mar 2027", "20.0 t due that week"]
}

test "the spreadsheet leaves out what a filter hides" {
  tab = open_orders()
  tab.click("Filter by Grade")
  tab.click(role(:checkbox, "AH36"))
  tab.press("escape")
  tab.click("Download CSV")
  expect csv.rows(tab.downloads()[0].text(), ',').map(cells => cells[1]) == ["Grade", "AH36"]
}

test "a week of many small orders has a bar, and so has a week with very little" {
  var plan = barge.due_in_april()
  plan.hull.edit_stage(4, block => block.parts = [:piece(plate(13, "Deck", 1_000_000, (0, 0, 0)))])
  plan.hull.edit_stage(2, block => block.parts = List.filled_by(40, at => {
    Part.piece(plate(20 + at, "Plate", 2000, (5, 0, 0), thickness: Millimeters.units(100 + at)))
  }))

  plan.hull.parts.push(:piece(plate(99, "Lug", 30, (0, 0, 0))))

  tab = open_orders(plan)
  expect tab.count(css(".weekly ol li")) == 3
  expect [1, 2, 3].map(week => colored_pixels(tab, week)) == [119.0, 9.0, 3.0]
}

// The top pixel of a slab is its border, unless it's too thin to have one.
fn colored_pixels(tab: BrowserTab, week: Int) -> F64 {
  var pixels = 0.0
  for (kind, border) in [(".thin", 0.0), (":not(.thin)", 1.0)] {
    slabs = css(".weekly ol li:nth-child({week}) .slab{kind}")
    if tab.count(slabs) == 0 { continue }
    for box in tab.bounding_boxes(slabs) { pixels += max(box.height - border, 0.0) }
  }

  pixels
}
