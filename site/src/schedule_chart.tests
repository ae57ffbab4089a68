// The Schedule tab's chart.
import test_tabs { BrowserTab, css, role }
import ./driver { fill, open, open_barge }
import ./rules/barge { date }
import ./rules/plan { Plan }

with test_tabs

// Each of these charts has 56 days. This gives a bar's first day and its length.
fn days_of(tab: BrowserTab, selector: Str) -> (F64, F64) {
  (bar, chart) = (tab.bounding_box(css(selector)), tab.bounding_box(css(".backdrop")))
  (((bar.x - chart.x) / chart.width * 56.0).round(), (bar.width / chart.width * 56.0).round())
}

test "the schedule draws stages, lead times and holidays on their days" {
  tab = open_barge()
  tab.click(role(:tab, "Schedule"))
  expect tab.texts(css(".tick"))[..2] == ["28 Dec", "4 Jan"]
  expect tab.texts(css(".plot li")) == ["Barge 5", "Aft block 3", "Bottom panel 2", "Fore block 10"]
  expect days_of(tab, "li:nth-child(1) [aria-label='15 Feb to 19 Feb']") == (49.0, 5.0)
  expect days_of(tab, "li:nth-child(4) [aria-label='28 Jan to 12 Feb']") == (31.0, 16.0)
  expect days_of(tab, "[aria-label='First order by 4 Jan, steel in by 3 Feb']") == (7.0, 31.0)
  expect days_of(tab, "[data-tip='Seollal']") == (40.0, 4.0)
}

test "the schedule marks today, and a stage whose lift is flagged" {
  tab = open(Plan { ..barge.plan(), due: date("2027-03-05") })
  tab.click(role(:tab, "Schedule"))
  expect tab.texts(css(".tick"))[0] == "11 Jan" and days_of(tab, ".today").0 == 49.0
  expect tab.count(css(".lane .flagged")) == 0

  tab.click(role(:tab, "Yard"))
  tab.click("Edit Gantry")
  fill(tab, [("Hook A's limit (t)", "5")])
  tab.click(role(:tab, "Schedule"))
  expect tab.texts(css(".plot li:has(.flagged)")) == ["Aft block 3"]
}
