// The example in README.md, which has to give its figures on any day.
import clock { FakeClock }
import test_tabs { css, open_tab, role }
import ./driver {
  center, drag, fill, heading, hooks, hull, import_outline, mark, rows, select, start_empty,
}
import ./rules/barge { day }

with test_tabs

const readme: Str = embed "../../README.md"

fn example_file() -> Text {
  (_, some(rest)) = readme.cut_text("```csv\n") else panic("README.md has an outline")
  rest.cut_text("```").0
}

// The rows of its table of orders, as the page's would be read.
fn example_orders() -> List<Text> {
  listed = readme.lines().filter(line => line.starts_with("|") and line.ends_with(" t |"))
  listed.map(line => Text(line.replace("| ", "").replace(" |", "")))
}

test "the example runs as it's shown, before its dates, among them and years later" {
  set_time_limit(3m)
  today = day(each("2026-06-10", "2027-03-01", "2031-11-30"))
  with Clock = FakeClock { ms: today * 24 * 60 * 60 * 1000 } { follow_example(today) }
}

fn follow_example(today: Int) {
  tab = open_tab("/")
  tab.resize(1400, 1000)

  start_empty(tab)
  tab.click(role(:tab, "Yard"))
  tab.type("The hull is due on", "2027-04-23")
  tab.click("Set date")
  import_outline(tab, example_file())
  tab.click("Apply")
  expect hull(tab)[0] == "90.0 t" and center(tab)[0] == "9.44 m forward"

  tab.click(role(:tab, "Assembly"))
  select(tab, ["Aft block"])
  tab.click("Edit")
  tab.click("A crane lifts it when it's finished")
  fill(tab, [
    ("Crane", "Shop crane"),
    ("Line of the hooks", "Fore and aft"),
    ("Hook A at (m)", "1"),
    ("Hook B at (m)", "9"),
    ("Gear on each hook (t)", "0.5"),
  ])
  expect hooks(tab) == ["Hook A, at 1.00 m 18.0 t of 45.0 t", "Hook B, at 9.00 m 43.0 t of 35.0 t"]
  expect tab.texts(css(".lift .badge")) == ["Overweight"]

  drag(tab, "Bulkhead", "Fore block")
  report = tab.texts(css(".impact li"))
  expect report[0] == "Lift of Aft block Passes Hook A 18.0 → 20.5 t Hook B 43.0 → 20.5 t"
  expect report[1].contains("In by 13 Apr → 2 Apr")
  expect hull(tab)[0] == "90.0 t" and center(tab)[0] == "9.44 m forward"

  tab.click(role(:tab, "Steel orders"))
  orders = rows(tab).filter(row => row.contains(" mm "))
  expect orders.map(row => "{row.cut_text(" t ").0} t") == example_orders()
  expect tab.is_visible("Overdue") == (today > day("2027-02-26"))
  mark(tab, "50.000 t of A, 12 mm")
  expect heading(tab) == "40.000 t still to order, of 90.000 t"
  tab.click("Download CSV")
  expect tab.downloads()[0].text().lines()[1..]
    == ["2027-03-01,D,15.0,40000,2027-03-02,2027-04-13,,Keel"]
}
