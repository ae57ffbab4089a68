// A lift's loads, its hooks, and the ways that are offered to put it right.
import test_tabs { BrowserTab, css, role }
import ./drawing/lift_scene
import ./driver { drag, hooks, open, open_barge, outline, rows, select }
import ./rules/barge
import ./rules/lifting { Limit }

with test_tabs

const as_planned: List<Text> = [
  "Hook A, at 0.00 m 10.9 t of 12.0 t",
  "Hook B, at 10.00 m 10.1 t of 11.0 t",
]

// Where something is across the lift's picture, in the picture's own units.
fn middle(tab: BrowserTab, selector: Str) -> F64 {
  (box, picture) = (tab.bounding_box(css(selector)), tab.bounding_box(css(".lift > svg")))
  (box.x + box.width / 2.0 - picture.x) * lift_scene.width / picture.width
}

// Takes hold of hook B, and carries it so many meters toward hook A, which is 10 m away.
fn carry_hook_b(tab: BrowserTab, meters: F64) {
  (a, b) = (middle(tab, "[aria-label='Hook A']"), middle(tab, "[aria-label='Hook B']"))
  tab.point_at(css(".lift > svg"), b, 70.0)
  tab.pointer_down()
  tab.point_at(css(".lift > svg"), b - (b - a) * meters / 10.0, 70.0)
}

test "a lift shows each hook's load, and hangs the center of gravity where it is" {
  tab = open_barge()
  select(tab, ["Aft block"])
  expect hooks(tab) == as_planned and tab.texts(css(".lift .badge")) == ["Passes"]

  (a, b) = (middle(tab, "[aria-label='Hook A']"), middle(tab, "[aria-label='Hook B']"))
  expect ((middle(tab, ".lift .center") - a) / (b - a)).to_fixed(2) == "0.48"
}

test "a dragged hook shows its loads as it goes, and is one step to undo" {
  tab = open_barge()
  select(tab, ["Aft block"])
  carry_hook_b(tab, 2.0)
  expect hooks(tab) == ["Hook A, at 0.00 m 8.5 t of 12.0 t", "Hook B, at 8.00 m 12.5 t of 11.0 t"]
  expect tab.texts(css(".gauge.over")) == ["12.5 t of 11.0 t"] and tab.is_disabled("Undo")

  tab.pointer_up()
  expect outline(tab).has("Aft block Overweight 20.0 t 3 Feb")
  tab.click("Undo")
  expect hooks(tab) == as_planned and tab.is_disabled("Undo")
}

test "Escape puts a dragged hook back" {
  tab = open_barge()
  select(tab, ["Aft block"])
  carry_hook_b(tab, 7.0)
  expect tab.texts(css(".lift .badge")) == ["Tips over"]
  tab.press("escape")
  tab.pointer_up()
  expect hooks(tab) == as_planned and tab.is_disabled("Undo")
}

test "the arrow keys move a hook, and an undo during a drag ends the drag" {
  tab = open_barge()
  select(tab, ["Aft block"])
  tab.press_in("Hook A", "right")
  expect hooks(tab) == ["Hook A, at 0.10 m 11.1 t of 12.0 t", "Hook B, at 10.00 m 10.0 t of 11.0 t"]

  carry_hook_b(tab, 2.0)
  tab.press("ctrl+z")
  tab.pointer_up()
  expect hooks(tab) == as_planned
}

test "undo goes back 200 steps, and no further" {
  set_time_limit(5m)
  tab = open(barge.due_in_april())
  select(tab, ["Aft block"])
  for _ in 0..201 { tab.press_in("Hook B", "right") }
  expect hooks(tab) == ["Hook A, at 0.00 m 17.4 t of 12.0 t", "Hook B, at 30.10 m 3.7 t of 11.0 t"]

  for _ in 0..200 { tab.press("ctrl+z") }
  expect hooks(tab) == ["Hook A, at 0.00 m 11.0 t of 12.0 t", "Hook B, at 10.10 m 10.1 t of 11.0 t"]
  expect tab.is_disabled("Undo")
}

fn open_with_limits(a: Limit, b: Limit) -> BrowserTab {
  var plan = barge.plan()
  plan.cranes[0].limit_a = a
  plan.cranes[0].limit_b = b
  open(plan)
}

test "each way that's offered to put a lift right does so, and leaves steel under both hooks" {
  set_time_limit(120s)
  (tab, fault, way) = if each(true, false) {
    (open_with_limits(12.1, 9.1), "Hook B is 1.0 t over.", "Slide the hooks to 0.55 m and 10.55 m")
  } else {
    (open_with_deck_aft(), "Hook B is 29.1 t over.", "Leave off Deck (20.0 t)")
  }

  expect tab.texts(css(".advice b")) == [fault] and tab.texts(css(".advice button")) == [way]
  tab.click(way)
  expect tab.count(css(".advice, .outline .flagged, .lift .warning")) == 0
}

fn open_with_deck_aft() -> BrowserTab {
  tab = open_barge()
  select(tab, ["Fore block"])
  drag(tab, "Deck", "Aft block")
  select(tab, ["Aft block"])
  tab
}

test "hooks aren't slid off the end of the block, and a hopeless lift says so" {
  (a, b) = each<(Limit, Limit)>((5, 30), (1, 1))
  tab = open_with_limits(a, b)
  expect tab.count(css(".advice button")) == 0 and tab.has_text(css(".advice"), "No single change")
}

const bare_hook_b = "Hook B has none of this stage's steel under it."

test "a lift that passes with a hook beyond its steel is warned of in the report and the list" {
  tab = open_with_limits(12.1, 9.1)
  tab.click(role(:tab, "Lifts"))
  drag(tab, "Bulkhead", "Barge")
  expect tab.texts(css(".impact li"))[0]
    == "Lift of Aft block Passes Hook A 10.9 → 10.9 t Hook B 10.1 → 6.1 t {bare_hook_b}"
  expect rows(tab) == [
    "Aft block Gantry Fri 12 Feb 2027 16.0 t 10.9 t of 12.1 t 6.1 t of 9.1 t Passes {bare_hook_b}",
  ]
}

test "a hook with no steel under it is pointed out" {
  tab = open_barge()
  select(tab, ["Aft block", "Bulkhead"])
  expect tab.count(css(".lift .warning")) == 0
  tab.type("Joined in", "Barge")
  select(tab, ["Aft block"])
  expect tab.texts(css(".lift .warning")) == [bare_hook_b]
}

test "the list of lifts and the figure at the top follow a drag" {
  tab = open_barge()
  tab.click(role(:tab, "Lifts"))
  expect rows(tab)
    == ["Aft block Gantry Fri 12 Feb 2027 20.0 t 10.9 t of 12.0 t 10.1 t of 11.0 t Passes"]
  expect tab.texts(css("#lift-count dd"))[0] == "1 of 1 pass"

  drag(tab, "Fore block", "Aft block")
  expect rows(tab)
    == ["Aft block Gantry Fri 12 Feb 2027 40.0 t 0.9 t of 12.0 t 40.1 t of 11.0 t Overweight"]
  expect tab.texts(css("#lift-count dd"))[0] == "1 of 1 flagged"
  tab.click("See Aft block")
  expect tab.texts(css(".advice b")) == ["Hook B is 29.1 t over."]
}
