// The planner's file is previewed, and then applied or canceled.
import test_tabs { BrowserTab, css, open_tab, role, wait }
import ./driver {
  center, download_outline, drag, fill, heading, hull, import_outline, lines_to_cancel, mark, open,
  open_orders, preview_weights, rows, save_unheard, saved, saved_plan, select, set_lead_time_for_a,
  start_empty, toasts,
}
import ./preview { Topic }
import ./rules/barge { date, file, file_with, with_orders }
import ./rules/outline { Form, Piece }
import ./rules/plan { to_json }
import ./rules/sample

with test_tabs

const sixteen_tonnes = "16.000 t of A, 12 mm"
const deck_order = "20.000 t of A, 15 mm"

fn named(tab: BrowserTab) -> List<Text> {
  Topic.all.flat_map(topic => {
    tab.texts(css("#import-{topic.name} li span")).map(name => "{topic.name} {name}")
  })
}

fn changes_nothing(tab: BrowserTab) -> Bool {
  tab.count(css("dialog[open]")) == 0 and tab.has_text(css(".toast"), "nothing changes")
}

test "a revision keeps the orders that will do, lists the rest to cancel, and is one step to undo" {
  set_time_limit(120s)
  tab = open_orders()
  mark(tab, sixteen_tonnes)
  mark(tab, deck_order)
  set_lead_time_for_a(tab, "45")
  before = saved(tab)

  text = file_with([
    ("10000", "9800"),
    ("6000", "6100"),
    ("Deck,Fore block,,20000", "Hatch,Fore block,,1500"),
  ])
  import_outline(tab, text)
  expect named(tab) == [
    "added Hatch", "removed Deck", "changed Keel", "changed Bilge", "overdue Bilge",
    "overdue Hatch",
  ]
  expect tab.texts(css(".counts b")) == ["1", "1", "0", "2", "0", "2", "0"]
  expect preview_weights(tab) == ["40.0 t → 21.4 t", "26.200 t"] and saved(tab) == before

  tab.click("Apply")
  expect rows(tab).has("A 12 mm Keel 10 Mar 9 Apr 9.800 t Ordered Lead time 30 days")
  expect rows(tab).has("A 12 mm Bilge 23 Feb 9 Apr 6.100 t Overdue")
  expect rows(tab).has("A 15 mm Hatch 16 Feb 2 Apr 1.500 t Overdue")
  expect heading(tab) == "11.600 t still to order, of 21.400 t"
  expect lines_to_cancel(tab) == [
    "A, 12 mm, 6.200 t, ordered on Mon 1 Mar 2027 Keel (surplus), Bilge Done",
    "A, 15 mm, 20.000 t, ordered on Mon 1 Mar 2027 Deck Done",
  ]

  import_outline(tab, text)
  expect changes_nothing(tab)
  tab.click("Plan")
  tab.click("Load the sample tanker")
  expect tab.has_text(css("dialog"), "2 lines to cancel")
  tab.click("Cancel")
  tab.click("Undo")
  expect saved(tab) == before and lines_to_cancel(tab).is_empty()
}

test "steel that was ordered on one day shares a line to cancel, whatever its lead times" {
  set_time_limit(120s)
  tab = open(barge.due_in_april())
  select(tab, ["Aft block", "Bottom panel", "Keel"])
  tab.click("Edit")
  fill(tab, [("Ordered on", "2027-03-01")])
  set_lead_time_for_a(tab, "31")
  mark(tab, "6.000 t of A, 12 mm")
  import_outline(tab, file_with([("10000", "9000"), ("6000,A", "6000,B")]))
  expect preview_weights(tab) == ["40.0 t → 39.0 t", "7.000 t"]

  tab.click("Apply")
  expect rows(tab).has("A 12 mm Keel 10 Mar 9 Apr 9.000 t Ordered Lead time 30 days")
  expect rows(tab).has("B 12 mm Bilge 5 Mar 9 Apr 6.000 t This week")
  expect lines_to_cancel(tab)
    == ["A, 12 mm, 7.000 t, ordered on Mon 1 Mar 2027 Keel (surplus), Bilge Done"]
  expect toasts(tab).is_empty()
}

test "a file that's canceled or refused changes nothing" {
  tab = open(barge.due_in_april())
  import_outline(tab, file_with([("10000", "9800")]))
  tab.click("Cancel")
  import_outline(tab, file_with([
    ("10000", "0.4"), ("6000,A", "6000,Q"), ("Deck,Fore block", "Deck,Bow"),
  ]))
  expect tab.texts(css(".problems b")) == ["Row 5:", "Row 6:", "Row 9:"]
  expect tab.count(role(:button, "Apply")) == 0 and not tab.has_text(css("dialog"), "more")
  tab.click("Close")
  expect saved(tab) == to_json(barge.due_in_april()) and tab.is_disabled("Undo")
}

test "a row with more cells than the heading row is refused, whatever they hold" {
  set_time_limit(120s)
  (last_heading, keel) =
    each(("Z", "12,5,2,0,0"), ("Z", "12,2,0,0,check with class"), ("Z,Note", "12,5,2,0,0,"))
  tab = open(barge.due_in_april())
  import_outline(tab, file_with([("Z", last_heading), ("12,2,0,0", keel)]))
  expect tab.texts(css(".problems b")) == ["Row 5:"] and tab.count(css(".problems li")) == 1
  expect tab.has_text(css(".problems"), "Decimals take a point")
  expect tab.has_text(css(".problems"), "a cell with a comma needs quotes")
  tab.click("Close")
  expect saved(tab) == to_json(barge.due_in_april()) and tab.is_disabled("Undo")
}

test "a row that's too long is listed among the other problems, and causes none of its own" {
  tab = open(barge.due_in_april())
  import_outline(tab, file_with([
    ("Aft block,Barge,3", "Aft block,Barge,3,5"),
    ("6000,A", "6000,Q"),
    ("Deck", "Deck, main"),
  ]))
  too_long = "It has more cells than the heading row. Decimals take a point, and a cell with a comma needs quotes."
  expect tab.texts(css(".problems li")) == [
    "Row 3: {too_long}",
    "Row 6: Grade is “Q”. Enter one of A, B, D, E, AH32, DH32, EH32, AH36, DH36, EH36.",
    "Row 9: {too_long}",
  ]
}

test "a blank heading counts as a cell, and a blank row can be any length" {
  tab = open(barge.due_in_april())
  text = file_with([("Z", "Z,"), ("10000,A,12,2,0,0", `"10,000",A,12.5,2,0,0,check with class`)])
  import_outline(tab, "{text}\n{",".repeat(12)}")
  expect named(tab) == ["changed Keel"]
  expect tab.texts(css("#import-changed small")) == ["Thickness (mm) 12.0 → 12.5"]
}

// The same outline with its columns reversed, and with all else that should make no difference.
const untidy_file = """
  \u{feff}Remarks,Z,Y,X,Thickness (mm),Grade,Weight (kg),Days,Joined in,Name
  ,,,,,,,3,Barge,Aft block
  ,,,,,,,2,Aft block,Bottom panel
  Check this,0,0,2,12,A,"9,999.5",,Bottom panel,Keel
  ,1,2,6,12,A,6000,,Bottom panel,Bilge
  ,3,-0.995,10,10, ah36 ,4000,,Aft block,Bulkhead
  ,,,,,,,10,Barge,Fore block
  ,4,0,15,15,A,20000,,Fore block,Deck
  ,,,,,,,5,,Barge
  """

test "an empty hull takes the file's name and parts" {
  set_time_limit(120s)
  tab = open(barge.due_in_april())
  start_empty(tab)
  import_outline(tab, each(file, untidy_file))
  tab.click("Apply")
  expect driver.outline(tab)[0].starts_with("Barge 40.0 t")
  expect hull(tab) == ["40.0 t", "4 pieces in 4 stages"]
  expect center(tab) == ["9.90 m forward", "2.45 m up, 0.20 m to port"]
  expect tab.texts(css("#lift-count dd")) == ["None yet"]

  form = Form { length: 10, breadth: 3, height: 0 }
  pieces = saved_plan(tab).hull.pieces()
  expect pieces.map(it => Piece { ..it, id: 0 })
    == barge.hull().pieces().map(it => Piece { ..it, id: 0, form })
}

test "a sister ship's file is refused" {
  tab = open_tab("/")
  import_outline(tab, file)
  hull = sample.tanker(date("2027-03-01")).hull.name
  expect tab.texts(css(".problems li")) == [
    "That file is the outline of “Barge”, and this plan is for “{hull}”. To import it, start an empty hull first.",
  ]
  expect saved(tab) is none
}

test "a file that changes nothing isn't a step to undo" {
  tab = open_orders()
  mark(tab, sixteen_tonnes)
  import_outline(tab, file)
  expect changes_nothing(tab)
  tab.click("Undo")
  expect saved(tab) == to_json(barge.due_in_april())
}

test "the plan's own download changes nothing, whatever its parts are called" {
  var plan = sample.tanker(date("2027-03-01"))
  ids = plan.hull.pieces()[..3].map(piece => piece.id)
  names = ["용골", `Web, "aft"`, "=A1"]
  plan.hull.edit_pieces(it => if ids.find(it.id) is some(at) {
    Piece { ..it, name: names[at] }
  } else {
    it
  })

  tab = open(plan)
  download_outline(tab)
  expect tab.downloads()[0].text().lines().size == 1 + 48
  import_outline(tab, tab.downloads()[0].body)
  expect changes_nothing(tab) and tab.is_disabled("Undo")
}

test "ordered steel that moves stays on order, and may become late" {
  set_time_limit(120s)
  tab = open_orders()
  mark(tab, sixteen_tonnes)
  import_outline(tab, file_with([
    ("Aft block,Barge", "Aft block,Fore block"),
    ("12,6,2", "12,7,2"),
  ]))
  expect named(tab)
    == ["moved Aft block", "changed Bilge", "overdue Bulkhead", "late Keel", "late Bilge"]
  expect preview_weights(tab) == ["40.0 t → 40.0 t", "Nothing"]

  tab.click("Apply")
  expect rows(tab).has("A 12 mm Keel, Bilge 24 Feb 26 Mar 16.000 t Arrives late Lead time 30 days")
  tab.click(role(:tab, "Lifts"))
  lift = rows(tab)[0]
  expect lift.contains("Passes") and lift.contains("10.3") and lift.contains("10.7")
}

test "the file wins over a move, unless it's canceled or another tab changes the plan" {
  set_time_limit(120s)
  tab = open(barge.due_in_april())
  select(tab, ["Aft block"])
  drag(tab, "Bulkhead", "Barge")
  dragged = saved(tab)
  text = file_with([("Deck,Fore block", "Deck,Aft block")])
  import_outline(tab, text)
  expect named(tab)[..3] == ["moved Bulkhead", "moved Deck", "lifts Aft block"]
  expect tab.texts(css("#import-moved small")) == ["Barge → Aft block", "Fore block → Aft block"]
  expect tab.texts(css("#import-lifts small")) == ["Passes → Overweight"]
  tab.click("Cancel")
  expect saved(tab) == dragged

  import_outline(tab, text)
  other = open_tab("/")
  other.click(role(:tab, "Steel orders"))
  mark(other, sixteen_tonnes)
  wait(1m)
  expect tab.count(css("dialog[open]")) == 0 and tab.has_text(css(".toast"), "preview was closed")

  import_outline(tab, text)
  tab.click("Apply")
  expect heading(other) == "24.000 t still to order, of 40.000 t"
  expect hull(tab)[0] == "40.0 t"
  expect center(tab)[0] == "9.90 m forward"
  other.click(role(:tab, "Lifts"))
  expect rows(other)[0].contains("40.1")
}

test "a tab that has missed another's marking doesn't apply its preview over it" {
  tab = open(barge.due_in_april())
  import_outline(tab, file_with([("10000", "9800")]))
  theirs = save_unheard(tab, with_orders([10, 11]))
  tab.click("Apply")
  expect saved(tab) == theirs and tab.count(css("dialog[open]")) == 0
  expect tab.count(css(".toast"), showing: "preview was closed") == 1
}

test "a renamed piece is removed and added, and a stage's lift goes with it" {
  set_time_limit(120s)
  tab = open_orders()
  mark(tab, sixteen_tonnes)
  mark(tab, deck_order)
  import_outline(tab, file_with([
    ("Aft block,Barge,3,,,,,,\n", ""),
    ("Aft block", "Barge"),
    ("Keel", "Flat keel"),
    ("20000,A,15", "19000,A,14"),
  ]))
  expect named(tab) == [
    "added Flat keel", "removed Aft block", "removed Keel", "moved Bottom panel", "moved Bulkhead",
    "changed Deck", "lifts Aft block",
  ]
  expect tab.texts(css("#import-lifts small")) == ["Passes → No lift, as its stage is removed"]
  expect preview_weights(tab) == ["40.0 t → 39.0 t", "30.000 t"]

  tab.click("Apply")
  expect rows(tab).filter(row => row.contains("Ordered"))
    == ["A 12 mm Bilge 15 Mar 14 Apr 6.000 t Ordered Lead time 30 days"]
  expect heading(tab) == "33.000 t still to order, of 39.000 t"
  expect lines_to_cancel(tab) == [
    "A, 12 mm, 10.000 t, ordered on Mon 1 Mar 2027 Keel Done",
    "A, 15 mm, 20.000 t, ordered on Mon 1 Mar 2027 Deck Done",
  ]
}

test "a file that isn't UTF-8 is refused, with what to do about it" {
  tab = open(barge.due_in_april())
  import_outline(tab, concat([file, [0xbf, 0xeb, 0xb0, 0xf1]]))
  expect tab.has_text(css(".problems"), "save it as “CSV UTF-8”") and tab.is_disabled("Undo")
}

test "nothing is imported while two of the plan's parts share a name" {
  tab = open(barge.due_in_april())
  select(tab, ["Aft block", "Bottom panel", "Bilge"])
  tab.click("Edit")
  fill(tab, [("Name", "Keel")])
  import_outline(tab, file)
  expect tab.has_text(css(".problems"), "More than one of the plan's parts is named “Keel”.")
}
