// The forms that add and edit a piece or a stage.
import test_tabs { BrowserTab, css, role }
import ./driver { center, fill, open_barge, outline, saved_plan, select }
import ./rules/plan

with test_tabs

test "a new piece goes in the selected stage, and counts toward the hull" {
  tab = open_barge()
  select(tab, ["Fore block"])
  tab.click("Add piece")
  fill(tab, [
    ("Name", " 선수 외판 "),
    ("Weight (kg)", "10000"),
    ("Thickness (mm)", "12.5"),
    ("Forward of the stern", "20.4"),
  ])
  expect outline(tab)[2..]
    == ["Fore block 30.0 t 27 Jan", "Deck 20.0 t 27 Jan", "선수 외판 10.0 t 27 Jan"]
  expect center(tab)[0] == "12.00 m forward"
}

test "a form with mistakes says what they are, and starts afresh once it's left" {
  tab = open_barge()
  tab.click("Add piece")
  tab.click("Save")
  expect tab.count(css(".field-error")) == 3
  fill(tab, [("Weight (kg)", "-5"), ("Thickness (mm)", "12")])
  expect tab.texts(css(".field-error")) == ["Enter a name.", "Enter from 1 to 10,000,000 kg."]
  tab.press("escape")
  expect tab.is_disabled("Undo")
  tab.click("Add piece")
  expect tab.value("Weight (kg)") == ""
}

test "steel that's on order can only be changed by ordering it afresh" {
  tab = open_barge()
  select(tab, ["Fore block", "Deck"])
  tab.click("Edit")
  fill(tab, [("Ordered on", "2026-12-20")])
  expect tab.texts(css(".journey li"))[0]
    == "Sun 20 Dec 2026 Ordered 30 days of lead time, so it comes on 19 Jan"
  tab.click("Edit")
  fill(tab, [("Grade", "AH36")])
  expect tab.has_text(css(".toast"), "on order")
  fill(tab, [("Ordered on", "")])
  expect tab.texts(css(".journey li"))[0]
    == "Wed 23 Dec 2026 Last day to order 35 days of lead time"
}

test "correcting an order's date doesn't let other steel pass for what was ordered" {
  tab = open_barge()
  select(tab, ["Fore block", "Deck"])
  tab.click("Edit")
  fill(tab, [("Ordered on", "2026-12-20")])
  tab.click("Edit")
  fill(tab, [("Grade", "EH36"), ("Ordered on", "2026-10-01")])
  expect tab.texts(css(".part dd"))[0] == "20,000 kg of grade A, 15 mm"
  expect tab.has_text(css(".toast"), "on order")
}

test "a stage's days and lift can be changed, and the lift taken away" {
  tab = open_barge()
  select(tab, ["Aft block"])
  tab.click("Edit")
  fill(tab, [("Working days", "4"), ("Hook B at (m)", "0")])
  expect tab.has_text(css("dialog"), "The hooks can't be at the same place.")
  fill(tab, [("Hook B at (m)", "4")])
  expect outline(tab)[1..4]
    == ["Aft block Tips over 20.0 t 2 Feb", "Bottom panel 16.0 t 2 Feb", "Bulkhead 4.0 t 4 Feb"]

  tab.click("Edit")
  tab.click("A crane lifts it when it's finished")
  tab.click("Save")
  expect tab.texts(css("#lift-count dd")) == ["None yet"]
}

test "a stage can be added, and ungrouping one keeps its pieces, even at a double click" {
  tab = open_barge()
  tab.click("Add stage")
  tab.click("Save")
  expect tab.texts(css(".field-error")) == ["Enter a name."]
  fill(tab, [("Name", "Mast")])
  select(tab, ["Aft block", "Bottom panel"])
  tab.double_click("Ungroup")
  expect outline(tab) == [
    "Barge 40.0 t 27 Jan",
    "Aft block 20.0 t 5 Feb",
    "Keel 10.0 t 5 Feb",
    "Bilge 6.0 t 5 Feb",
    "Bulkhead 4.0 t 5 Feb",
    "Fore block 20.0 t 27 Jan",
    "Mast 0.0 t",
  ]
}

test "a stage can be given its first lift" {
  tab = open_barge()
  select(tab, ["Fore block"])
  tab.click("Edit")
  tab.click("A crane lifts it when it's finished")
  fill(tab, [
    ("Crane", "Gantry"),
    ("Line of the hooks", "Side to side"),
    ("Hook A at (m)", "-0.9"),
    ("Hook B at (m)", "1.1"),
    ("Gear on each hook (t)", "0"),
  ])
  expect tab.texts(css(".gauge")) == ["11.0 t of 12.0 t", "9.0 t of 11.0 t"]
}

fn saved_ids(tab: BrowserTab) -> List<Text> {
  plan = saved_plan(tab)
  parts = plan.hull.stages().map(stage => stage.id) + plan.hull.pieces().map(piece => piece.id)
  parts.map(id => "part {id}") + plan.cranes.map(crane => "crane {crane.id}")
}

// Another tab may still have a form open for whatever had an id before.
test "nothing that's added gets an id that something else has had" {
  set_time_limit(120s)
  forms: List<(Text, Text, List<Text>)> = [
    ("Assembly", "Add piece", ["Name", "Weight (kg)", "Thickness (mm)"]),
    ("Assembly", "Add stage", ["Name"]),
    ("Yard", "Add crane", ["Name", "Hook A's limit (t)", "Hook B's limit (t)"]),
  ]
  tab = open_barge()
  var used = Set.of(saved_ids(tab))
  for (place, button, labels) in forms + forms {
    tab.click(role(:tab, place))
    tab.click(button)
    for label in labels { tab.type(label, "8") }
    tab.click("Save")

    fresh = saved_ids(tab).filter(id => not used.has(id))
    expect fresh.size == 1
    used.add(fresh[0])
    tab.click("Undo")
  }
}

test "the outline gives a weight under 100 kg in kilograms" {
  tab = open_barge()
  tab.click("Add stage")
  fill(tab, [("Name", "Mast")])
  expect outline(tab).last() == "Mast 0.0 t"
  tab.click("Add piece")
  fill(tab, [("Name", "Lug"), ("Weight (kg)", "30"), ("Thickness (mm)", "8")])
  expect outline(tab)[3..] == ["Mast 30 kg 3 Feb", "Lug 30 kg 3 Feb"]
}
