// An order keeps the lead time that it was placed with.
import test_tabs { BrowserTab, TabStorageArea, css, open_blank_tab, role }
import ./driver {
  drag, fill, mark, open_barge, open_file, open_orders, plan_on_screen, rows, select,
  set_lead_time_for_a, start_empty,
}

with test_tabs

// An earlier version saved this, with the Keel and the Bilge ordered on 1 March.
const older_plan: Str = embed "barge_before_kept_lead_times.json"

fn rows_for(tab: BrowserTab, name: Str) -> List<Text> {
  rows(tab).filter(row => row.contains(name))
}

// The orders once A's lead time has gone from 30 days to 45, after the 16 t was ordered.
const after_45: List<Text> = [
  "2027 week 7, from 15 Feb 1 20.000 t",
  "A 15 mm Deck 16 Feb 2 Apr 20.000 t Overdue",
  "2027 week 10, from 8 Mar 2 20.000 t",
  "A 12 mm Keel, Bilge 10 Mar 9 Apr 16.000 t Ordered Lead time 30 days",
  "AH36 10 mm Bulkhead 9 Mar 13 Apr 4.000 t To order",
]

test "a longer lead time leaves a placed order alone, even after a reload or in a file" {
  set_time_limit(120s)
  tab = open_orders()
  mark(tab, "16.000 t of A, 12 mm")
  set_lead_time_for_a(tab, "45")
  expect rows(tab) == after_45

  tab.reload()
  tab.click(role(:tab, "Steel orders"))
  expect rows(tab) == after_45

  file = plan_on_screen(tab)
  start_empty(tab)
  open_file(tab, file)
  tab.click("Replace")
  expect rows(tab) == after_45
}

test "an order in an older plan keeps the lead time that the plan has for its grade" {
  area: TabStorageArea = each(:unsent, :local)
  tab = open_blank_tab()
  tab.resize(1400, 1000)
  tab.visit("/")
  tab.store(area, "plan", older_plan)
  tab.reload()
  set_lead_time_for_a(tab, "45")
  expect rows(tab) == after_45
}

test "so does an order in an older file" {
  tab = open_barge()
  set_lead_time_for_a(tab, "60")
  open_file(tab, older_plan)
  tab.click("Replace")
  set_lead_time_for_a(tab, "45")
  expect rows(tab) == after_45
}

test "a shorter lead time doesn't hide that an order arrives late, unless it's the order's own" {
  set_time_limit(120s)
  tab = open_orders()
  mark(tab, "16.000 t of A, 12 mm")
  drag(tab, "Aft block", "Fore block")
  set_lead_time_for_a(tab, "20")
  expect rows_for(tab, "Keel")
    == ["A 12 mm Keel, Bilge 24 Feb 26 Mar 16.000 t Arrives late Lead time 30 days"]
  expect rows_for(tab, "Deck") == ["A 15 mm Deck 12 Mar 2 Apr 20.000 t To order"]

  tab.click("Lead time 30 days, for 16.000 t of A, 12 mm")
  expect tab.value("Lead time (calendar days)") == "30"
  fill(tab, [("Lead time (calendar days)", "26")])
  expect rows_for(tab, "Keel")
    == ["A 12 mm Keel, Bilge 26 Feb 26 Mar 16.000 t Arrives late Lead time 26 days"]

  tab.click("Lead time 26 days, for 16.000 t of A, 12 mm")
  for days in ["731", "-1"] {
    fill(tab, [("Lead time (calendar days)", days)])
    expect tab.texts(css(".field-error")) == ["Enter from 0 to 730 days."]
  }

  fill(tab, [("Lead time (calendar days)", "25")])
  expect rows_for(tab, "Keel")
    == ["A 12 mm Keel, Bilge 1 Mar 26 Mar 16.000 t Ordered Lead time 25 days"]
  expect not tab.is_visible("To cancel at the mill")
  expect rows_for(tab, "Deck") == ["A 15 mm Deck 12 Mar 2 Apr 20.000 t To order"]
}

test "pieces that were ordered with different lead times don't share an order" {
  set_time_limit(120s)
  tab = open_orders()
  select(tab, ["Aft block", "Bottom panel", "Keel"])
  tab.click(role(:tab, "Assembly"))
  tab.click("Edit")
  fill(tab, [("Ordered on", "2027-03-01")])
  set_lead_time_for_a(tab, "31")
  mark(tab, "6.000 t of A, 12 mm")
  expect rows(tab)[2..5] == [
    "2027 week 10, from 8 Mar 3 20.000 t",
    "A 12 mm Keel 10 Mar 9 Apr 10.000 t Ordered Lead time 30 days",
    "A 12 mm Bilge 9 Mar 9 Apr 6.000 t Ordered Lead time 31 days",
  ]
}

test "a piece that's added as ordered keeps its lead time until its date is cleared" {
  set_time_limit(120s)
  tab = open_orders()
  tab.click("Add piece")
  fill(tab, [
    ("Name", "Mast"), ("Weight (kg)", "500"), ("Thickness (mm)", "8"), ("Ordered on", "2027-03-01"),
  ])
  set_lead_time_for_a(tab, "45")
  tab.click(role(:tab, "Assembly"))
  for (date, first_step) in [
    ("2027-02-26", "Fri 26 Feb 2027 Ordered 30 days of lead time, so it comes on 28 Mar"),
    ("", "Tue 2 Mar 2027 Last day to order 45 days of lead time"),
    ("2027-02-26", "Fri 26 Feb 2027 Ordered 45 days of lead time, so it comes on 12 Apr"),
  ] {
    tab.click("Edit")
    fill(tab, [("Ordered on", date)])
    expect tab.texts(css(".journey li"))[0] == first_step
  }
}
