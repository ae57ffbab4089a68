// The planner's file is previewed, and then applied or canceled.
import test_tabs { BrowserTab, css, role }
import ./driver { import_outline, mark, open, open_orders, rows }
import ./preview { Topic }
import ./rules/barge { file_with }
import ./rules/plan { to_json }

with test_tabs

const sixteen_tonnes = "16.000 t of A, 12 mm"
const deck_order = "20.000 t of A, 15 mm"

fn named(tab: BrowserTab) -> List<Text> {
  Topic.all.flat_map(topic => {
    tab.texts(css("#import-{topic.name} li span")).map(name => "{topic.name} {name}")
  })
}

fn weights(tab: BrowserTab) -> List<Text> { tab.texts(css(".weights dd")) }
fn lines(tab: BrowserTab) -> List<Text> { tab.texts(css(".to-cancel li > div")) }
fn heading(tab: BrowserTab) -> Text { tab.texts(css(".weekly h2"))[0] }
fn saved(tab: BrowserTab) -> Text? { tab.stored(:unsent, "plan") }

fn changes_nothing(tab: BrowserTab) -> Bool {
  tab.count(css("dialog[open]")) == 0 and tab.has_text(css(".toast"), "nothing changes")
}

test "a revision keeps the orders that will do, lists the rest to cancel, and is one step to undo" {
  set_time_limit(120s)
  tab = open_orders()
  mark(tab, sixteen_tonnes)
  mark(tab, deck_order)
  tab.click(role(:tab, "Yard"))
  tab.type("Lead time for A", "45")
  tab.press_in("Lead time for A", "enter")
  tab.click(role(:tab, "Steel orders"))
  before = saved(tab)

  text = file_with([
    ("10000", "9800"),
    ("6000", "6100"),
    ("Deck,Fore block,,20000", "Hatch,Fore block,,1500"),
  ])
  import_outline(tab, text)
  expect named(tab) == [
    "added Hatch", "removed Deck", "changed Keel", "changed Bilge", "overdue Bilge",
    "overdue Hatch",
  ]
  expect tab.texts(css(".counts b")) == ["1", "1", "0", "2", "0", "2", "0"]
  expect weights(tab) == ["40.0 t → 21.4 t", "26.200 t"] and saved(tab) == before

  tab.click("Apply")
  expect rows(tab).has("A 12 mm Keel 10 Mar 9 Apr 9.800 t Ordered Lead time 30 days")
  expect rows(tab).has("A 12 mm Bilge 23 Feb 9 Apr 6.100 t Overdue")
  expect rows(tab).has("A 15 mm Hatch 16 Feb 2 Apr 1.500 t Overdue")
  expect heading(tab) == "11.600 t still to order, of 21.400 t"
  expect lines(tab) == [
    "Keel (surplus), Bilge A, 12 mm, 6.200 t, ordered on Mon 1 Mar 2027",
    "Deck A, 15 mm, 20.000 t, ordered on Mon 1 Mar 2027",
  ]

  import_outline(tab, text)
  expect changes_nothing(tab)
  tab.click("Plan")
  tab.click("Load the sample tanker")
  expect tab.has_text(css("dialog"), "2 lines to cancel")
  tab.click("Cancel")
  tab.click("Undo")
  expect saved(tab) == before and lines(tab).is_empty()
}

test "a file that's canceled or refused changes nothing" {
  tab = open(barge.due_in_april())
  import_outline(tab, file_with([("10000", "9800")]))
  tab.click("Cancel")
  import_outline(tab, file_with([
    ("10000", "0.4"), ("6000,A", "6000,Q"), ("Deck,Fore block", "Deck,Bow"),
  ]))
  expect tab.texts(css(".problems b")) == ["Row 5:", "Row 6:", "Row 9:"]
  expect tab.count(role(:button, "Apply")) == 0 and not tab.has_text(css("dialog"), "more")
  tab.click("Close")
  expect saved(tab) == to_json(barge.due_in_april()) and tab.is_disabled("Undo")
}
