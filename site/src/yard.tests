// The Yard tab: the due date, cranes, lead times and holidays.
import test_tabs { BrowserTab, css, role }
import ./driver { fill, open_barge, outline, select }

with test_tabs

fn open_yard() -> BrowserTab {
  tab = open_barge()
  select(tab, ["Fore block"])
  tab.click(role(:tab, "Yard"))
  tab
}

fn deck(tab: BrowserTab) -> Text { outline(tab)[3] }

test "holidays and Saturdays move the day that steel is needed" {
  tab = open_yard()
  tab.double_click("Remove New Year")
  tab.click("Remove Seollal")
  expect deck(tab) == "Deck 20.0 t 29 Jan"

  tab.type("Holiday", "Dock repairs")
  tab.type("First day", "2027-02-01")
  tab.type("Last day, if later", "2027-01-05")
  tab.click("Add holiday")
  expect tab.has_text(css(".toast"), "can't be before") and deck(tab) == "Deck 20.0 t 29 Jan"

  tab.type("Last day, if later", "2027-02-05")
  tab.click("Add holiday")
  expect deck(tab) == "Deck 20.0 t 22 Jan" and tab.value("Holiday") == ""
  tab.click("The yard works on Saturdays")
  expect deck(tab) == "Deck 20.0 t 27 Jan"
}

test "the starting holidays are said to be an example" {
  expect open_yard()
    .has_text(css(".holidays"), "are an example. Check them against the yard's own calendar.")
}

test "a lead time moves the order and not the steel's day, and a wrong one isn't taken" {
  tab = open_yard()
  for days in ["40", "-3"] {
    tab.type("Lead time for A", days)
    tab.press("enter")
    expect tab.texts(css("#next-order dd"))[0] == "Fri 18 Dec 2026"
      and deck(tab) == "Deck 20.0 t 27 Jan"
  }
}

test "a deadline in a year with no holidays is pointed out" {
  tab = open_yard()
  expect tab.count(css(".alert")) == 0
  tab.type("The hull is due on", "2028-02-18")
  tab.click("Set date")
  expect deck(tab) == "Deck 20.0 t 28 Jan"
  expect tab.texts(css(".alert"))
    == ["No yard holidays are entered for 2028, so these dates allow for none."]
}

test "a lift goes by the limits that are entered, and its crane can't be removed" {
  tab = open_yard()
  for (limit, figure) in [("10", "1 of 1 flagged"), ("10.1", "1 of 1 pass")] {
    tab.click("Edit Gantry")
    fill(tab, [("Hook B's limit (t)", limit)])
    expect tab.texts(css("#lift-count dd"))[0] == figure
  }

  tab.click("Remove Gantry")
  expect tab.has_text(css(".toast"), "Aft block") and tab.count(css(".cranes li")) == 1
}

test "a lift can be given to a new crane" {
  tab = open_yard()
  tab.click("Add crane")
  tab.click("Save")
  expect tab.count(css(".field-error")) == 3
  fill(tab, [("Name", "Jib"), ("Hook A's limit (t)", "5"), ("Hook B's limit (t)", "50")])
  tab.click(role(:tab, "Assembly"))
  select(tab, ["Aft block"])
  tab.click("Edit")
  fill(tab, [("Crane", "Jib")])
  expect tab.texts(css(".gauge")) == ["10.9 t of 5.0 t", "10.1 t of 50.0 t"]
}
