// Steel that's taken off an order is listed until the buyer has canceled it at the mill.
import test_tabs { BrowserTab, css, open_tab, role }
import ./driver {
  delete_piece, fill, heading, hull, lines_to_cancel, mark, open_file, open_orders, plan_on_screen,
  rows, select, start_empty, take_back,
}

with test_tabs

const keel = "A, 12 mm, 10.000 t, ordered on Mon 1 Mar 2027 Keel Done"
const keel_and_bilge = "A, 12 mm, 16.000 t, ordered on Mon 1 Mar 2027 Keel, Bilge Done"
const deck = "A, 15 mm, 20.000 t, ordered on Mon 1 Mar 2027 Deck Done"

fn delete(tab: BrowserTab, path: [Str]) {
  select(tab, path)
  tab.click(role(:tab, "Assembly"))
  delete_piece(tab)
  tab.click(role(:tab, "Steel orders"))
}

test "an ordered piece that's deleted is listed to cancel, until that's done" {
  set_time_limit(120s)
  tab = open_orders()
  mark(tab, "16.000 t of A, 12 mm")
  expect not tab.is_visible("To cancel at the mill")
  delete(tab, ["Aft block", "Bottom panel", "Keel"])
  expect lines_to_cancel(tab) == [keel] and tab.is_visible("To cancel at the mill")
  expect tab.texts(css("#cancel-count dd"))[0] == "1 line waiting"
  expect rows(tab).has("A 12 mm Bilge 10 Mar 9 Apr 6.000 t Ordered Lead time 30 days")
  expect heading(tab) == "24.000 t still to order, of 30.000 t"

  tab.click("Undo")
  expect lines_to_cancel(tab).is_empty()
  expect rows(tab).has("A 12 mm Keel, Bilge 10 Mar 9 Apr 16.000 t Ordered Lead time 30 days")
  tab.click("Redo")
  tab.reload()
  tab.click("See what to cancel")
  expect lines_to_cancel(tab) == [keel]

  tab.click("Done")
  expect tab.count(css(".to-cancel, #cancel-count")) == 0
  tab.click("Undo")
  expect lines_to_cancel(tab) == [keel]
  delete(tab, ["Aft block", "Bulkhead"])
  expect lines_to_cancel(tab) == [keel] and heading(tab) == "20.000 t still to order, of 26.000 t"
}

test "the lines are as the steel was ordered, oldest first, and stay if it's ordered again" {
  set_time_limit(120s)
  tab = open_orders()
  mark(tab, "20.000 t of A, 15 mm")
  mark(tab, "16.000 t of A, 12 mm")
  select(tab, ["Fore block", "Deck"])
  tab.click(role(:tab, "Assembly"))
  tab.click("Edit")
  fill(tab, [
    ("Name", "Main deck"), ("Weight (kg)", "25000"), ("Grade", "AH36"), ("Ordered on", ""),
  ])
  tab.click(role(:tab, "Steel orders"))
  take_back(tab, "16.000 t of A, 12 mm")
  expect lines_to_cancel(tab) == [deck, keel_and_bilge]
  expect tab.texts(css("#cancel-count dd"))[0] == "2 lines waiting"
  expect heading(tab) == "45.000 t still to order, of 45.000 t"
  expect rows(tab).has("AH36 15 mm Main deck 26 Feb 2 Apr 25.000 t Overdue")
  expect hull(tab)[0] == "45.0 t" and tab.is_disabled("Download placed orders")

  mark(tab, "16.000 t of A, 12 mm")
  expect lines_to_cancel(tab) == [deck, keel_and_bilge]
}

test "Done takes just its own line, even at a double click, or if another is the same" {
  set_time_limit(120s)
  tab = open_orders()
  for steel in ["20.000 t of A, 15 mm", "16.000 t of A, 12 mm", "20.000 t of A, 15 mm"] {
    mark(tab, steel)
    take_back(tab, steel)
  }

  tab.click(css(".to-cancel li:last-child button"))
  expect lines_to_cancel(tab) == [deck, keel_and_bilge]
  tab.double_click(css(".to-cancel li:first-child button"))
  expect lines_to_cancel(tab) == [keel_and_bilge]
}

test "the list goes with its plan, to a file and to another tab" {
  set_time_limit(120s)
  tab = open_orders()
  mark(tab, "16.000 t of A, 12 mm")
  mark(tab, "20.000 t of A, 15 mm")
  take_back(tab, "20.000 t of A, 15 mm")
  file = plan_on_screen(tab)
  start_empty(tab)
  expect lines_to_cancel(tab).is_empty()

  open_file(tab, file)
  tab.click("Replace")
  other = open_tab("/")
  other.click("See what to cancel")
  expect lines_to_cancel(other) == [deck]
  other.click("Done")
  expect lines_to_cancel(tab).is_empty()
}

test "the figures at the top still fit with the count among them" {
  tab = open_orders()
  mark(tab, "20.000 t of A, 15 mm")
  take_back(tab, "20.000 t of A, 15 mm")
  for width in [1280, 860, 390] {
    tab.resize(width, 900)
    expect tab.is_visible("1 line waiting") and not tab.overflows_horizontally(css("html"))
  }
}

test "a line has its names below its steel and date, and none of it is cut off on a phone" {
  set_time_limit(120s)
  tab = open_orders()
  mark(tab, "16.000 t of A, 12 mm")
  take_back(tab, "16.000 t of A, 12 mm")
  tab.resize(each(390, 320), 800)
  (steel, names) = (css(".to-cancel .steel"), css(".to-cancel small"))
  expect tab.texts(steel) == ["A, 12 mm, 16.000 t, ordered on Mon 1 Mar 2027"]
  expect tab.texts(names) == ["Keel, Bilge"] and lines_to_cancel(tab) == [keel_and_bilge]
  expect tab.bounding_box(names).y >= tab.bounding_box(steel).y + tab.bounding_box(steel).height
  for target in [steel, names, css(".to-cancel ul"), css("html")] {
    expect not tab.overflows_horizontally(target)
  }
}

test "the question before replacing a plan counts its lines, even one that's added meanwhile" {
  set_time_limit(120s)
  tab = open_orders()
  other = open_tab("/")
  other.click(role(:tab, "Steel orders"))
  tab.click("Plan")
  tab.click("Start an empty hull")
  expect not tab.has_text(css("dialog"), "to cancel")

  for (steel, count) in [("20.000 t of A, 15 mm", "1 line"), ("16.000 t of A, 12 mm", "2 lines")] {
    mark(other, steel)
    take_back(other, steel)
    tab.click("Replace")
    expect tab.has_text(css("dialog"), "{count} to cancel at the mill would go with this plan.")
  }

  expect lines_to_cancel(other) == [deck, keel_and_bilge]
  tab.click("Replace")
  expect lines_to_cancel(other).is_empty()
}
