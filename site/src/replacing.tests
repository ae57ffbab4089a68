// One tab has a form open while another replaces the whole plan.
import test_tabs { BrowserTab, css, open_tab, role, wait }
import ./driver {
  hull, import_outline, load_tanker, open, open_barge, open_file, saved, select, start_bracket,
  toasts, toggle_saturdays,
}
import ./rules/barge
import ./rules/plan { to_json }

with test_tabs

fn was_closed(tab: BrowserTab) -> Bool {
  tab.count(css("dialog[open]")) == 0 and tab.count(css(".toast"), showing: "whole plan") == 1
}

test "a form closes with a message when another tab loads the sample" {
  set_time_limit(120s)
  first = open_barge()
  second = open_tab("/")
  if each(true, false) {
    start_bracket(first)
  } else {
    select(first, ["Fore block", "Deck"])
    first.click("Edit")
  }

  load_tanker(second)

  // Whoever did that was in the other tab, and may be a while coming back.
  wait(1m)
  expect was_closed(first) and hull(first) == ["550.1 t", "35 pieces in 13 stages"]
  expect second.count(css(".toast")) == 0
}

test "a form stays open, and can be saved, if another tab only moves a piece" {
  first = open_barge()
  second = open_tab("/")
  start_bracket(first)
  select(second, ["Aft block", "Bottom panel", "Keel"])
  second.type("Joined in", "Barge")
  first.click("Save")
  expect hull(second) == ["40.1 t", "5 pieces in 4 stages"] and first.count(css(".toast")) == 0
}

test "it stays open if another tab imports an outline, which isn't a replacement" {
  set_time_limit(120s)
  first = open(barge.due_in_april())
  second = open_tab("/")
  start_bracket(first)
  import_outline(second, barge.file_with([("10000", "9800")]))
  second.click("Apply")
  expect first.count(css("dialog[open]")) == 1 and toasts(first).is_empty()

  first.click("Save")
  for tab in [first, second] { expect hull(tab) == ["39.9 t", "5 pieces in 4 stages"] }
}

test "an import's preview closes with its own message, and no other" {
  set_time_limit(120s)
  first = open(barge.due_in_april())
  second = open_tab("/")
  import_outline(first, barge.file_with([("10000", "9800")]))
  expect first.count(css("dialog[open]")) == 1
  load_tanker(second)
  wait(1m)
  expect first.count(css("dialog[open]")) == 0 and hull(first)[0] == "550.1 t"
  expect toasts(first)
    == ["The plan has changed in another tab, so the preview was closed and nothing was imported."]
}

// The plan is replaced by a copy of itself, so every id and every piece still matches.
test "no form or question outlasts its plan" {
  set_time_limit(180s)
  (place, buttons) = each<(Text, List<Text>)>(
    ("Assembly", ["Add stage"]),
    ("Assembly", ["Edit"]),
    ("Assembly", ["Delete this piece"]),
    ("Assembly", ["Plan", "Start an empty hull"]),
    ("Steel orders", ["Mark 16.000 t of A, 12 mm as ordered"]),
    ("Steel orders", ["Lead time 30 days, for 20.000 t of A, 15 mm"]),
    ("Yard", ["Add crane"]),
    ("Yard", ["Edit Gantry"]),
  )
  plan = barge.with_deck_ordered()
  first = open(plan)
  second = open_tab("/")
  select(first, ["Fore block", "Deck"])
  first.click(role(:tab, place))
  for button in buttons { first.click(button) }
  expect first.count(css("dialog[open]")) == 1

  open_file(second, to_json(plan))
  second.click("Replace")
  expect was_closed(first) and first.is_disabled("Undo")
}

test "nor does what's typed in the Yard tab, whose forms are always there" {
  set_time_limit(120s)
  (field, text) = each(
    ("Holiday", "Dock repairs"),
    ("The hull is due on", "2027-05-07"),
    ("Lead time for A", "99"),
  )
  first = open_barge()
  second = open_tab("/")
  first.click(role(:tab, "Yard"))
  shown = first.value(field)
  first.type(field, text)

  open_file(second, to_json(barge.plan()))
  second.click("Replace")
  expect was_closed(first) and first.value(field) == shown and first.is_disabled("Undo")
}

test "what's typed there outlasts an edit, and a replacement after that still says so" {
  set_time_limit(120s)
  first = open_barge()
  second = open_tab("/")
  first.click(role(:tab, "Yard"))
  first.type("Holiday", "Dock repairs")
  toggle_saturdays(second)
  expect first.value("Holiday") == "Dock repairs" and toasts(first).is_empty()

  load_tanker(second)
  expect was_closed(first) and first.value("Holiday") == ""
}

test "undoing or redoing a replacement closes a form too" {
  set_time_limit(120s)
  first = open_barge()
  second = open_tab("/")
  load_tanker(second)
  expect first.count(css(".toast")) == 0
  is_redone = each(false, true)
  if is_redone { second.click("Undo") }

  start_bracket(first)
  second.click(if is_redone { "Redo" } else { "Undo" })
  expect was_closed(first) and hull(first)[0] == if is_redone { "550.1 t" } else { "40.0 t" }
}

test "a tab that has missed a replacement closes its form when that's saved" {
  set_time_limit(120s)
  first = open_barge()
  elsewhere = open_tab("/", browser: "laptop")
  load_tanker(elsewhere)
  theirs = saved(elsewhere)

  start_bracket(first)
  first.store(:unsent, "plan", theirs, is_heard: false)
  first.click("Save")
  expect was_closed(first) and saved(first) == theirs
}

test "nothing is said of forms that have already been saved" {
  set_time_limit(120s)
  first = open_barge()
  second = open_tab("/")
  first.click(role(:tab, "Yard"))
  for (field, text) in [("The hull is due on", "2027-05-07"), ("Lead time for A", "99")] {
    first.type(field, text)
    first.press_in(field, "enter")
  }

  first.type("Holiday", "Dock repairs")
  first.type("First day", "2027-04-01")
  first.click("Add holiday")
  load_tanker(second)
  expect hull(first)[0] == "550.1 t" and first.count(css(".toast")) == 0
}
