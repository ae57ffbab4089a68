// Two tabs share a plan, and one has a dialog open, or is asleep, while the other changes it.
// replacing.tests has a whole plan that's replaced, and unsaved.tests a tab that couldn't save.
import test_tabs { css, open_tab, role }
import ./driver {
  delete_piece, drag, fill, heading, hull, mark, open_barge, open_orders, outline, rows,
  save_unheard, saved, select, toasts, toggle_saturdays,
}
import ./rules/barge { with_deck_ordered }

with test_tabs

test "two tabs share the plan, and neither can undo the other's work" {
  first = open_barge()
  second = open_tab("/")
  select(first, ["Aft block"])
  drag(first, "Bulkhead", "Fore block")
  select(second, ["Aft block"])
  drag(second, "Bottom panel", "Fore block")
  expect outline(first).has("Fore block 40.0 t 25 Jan") and first.is_disabled("Undo")
}

test "a piece that's deleted in another tab isn't brought back by an open form" {
  first = open_barge()
  second = open_tab("/")
  for tab in [first, second] { select(tab, ["Fore block", "Deck"]) }
  first.click("Edit")
  delete_piece(second)
  expect outline(second) == ["Barge 20.0 t 3 Feb", "Aft block 20.0 t 3 Feb", "Fore block 0.0 t"]
  expect first.is_visible("It has been removed in another tab.")
}

test "an open form doesn't undo what another tab has changed" {
  first = open_barge()
  second = open_tab("/")
  for tab in [first, second] {
    select(tab, ["Fore block", "Deck"])
    tab.click("Edit")
  }

  first.type("Name", "Main deck")
  fill(second, [("Weight (kg)", "25000")])

  // The first press only points out the other tab's change.
  first.click("Save")
  first.click("Save")
  expect outline(second)[3] == "Main deck 25.0 t 27 Jan"
}

test "a delete that's confirmed late doesn't take a stage that has been added since" {
  set_time_limit(120s)
  first = open_barge()
  second = open_tab("/")
  first.click("Add piece")
  fill(first, [("Name", "Bracket"), ("Weight (kg)", "100"), ("Thickness (mm)", "8")])
  first.click("Delete this piece")

  select(second, ["Bracket"])
  delete_piece(second)
  second.click("Add stage")
  fill(second, [("Name", "Bow")])
  select(second, ["Fore block"])
  second.type("Joined in", "Bow")

  first.click("Delete")
  expect first.has_text(css(".toast"), "changed or removed")
  expect hull(first) == ["40.0 t", "4 pieces in 5 stages"]
}

test "a stage's open form doesn't lose a piece that another tab has moved into it" {
  set_time_limit(120s)
  first = open_barge()
  second = open_tab("/")
  select(first, ["Aft block"])
  first.click("Edit")
  select(second, ["Fore block", "Deck"])
  second.type("Joined in", "Aft block")

  fill(first, [("Name", "Stern block")])
  expect hull(first) == ["40.0 t", "4 pieces in 4 stages"]
  expect outline(first)[1] == "Stern block Overweight 40.0 t 3 Feb"
}

test "a piece's open form doesn't forget an order that another tab has placed" {
  first = open_barge()
  second = open_tab("/")
  select(first, ["Fore block", "Deck"])
  first.click("Edit")
  first.type("Weight (kg)", "25000")
  second.click(role(:tab, "Steel orders"))
  mark(second, "20.000 t of A, 15 mm")

  first.click("Save")
  first.click("Save")
  expect first.has_text(css(".toast"), "on order")
  expect heading(second) == "20.000 t still to order, of 40.000 t"
}

test "an order's form closes if another tab changes its steel" {
  first = open_barge()
  second = open_tab("/")
  first.click(role(:tab, "Steel orders"))
  first.click("Mark 20.000 t of A, 15 mm as ordered")
  expect first.is_visible("Mark as ordered")
  select(second, ["Fore block", "Deck"])
  second.click("Edit")
  fill(second, [("Grade", "AH36")])
  expect first.count(css("dialog form")) == 0
}

test "so does its lead time's form, with no message, whatever the other tab changes" {
  set_time_limit(120s)
  first = open_orders()
  second = open_tab("/")
  mark(first, "16.000 t of A, 12 mm")
  first.click("Lead time 30 days, for 16.000 t of A, 12 mm")
  first.type("Lead time (calendar days)", "10")
  toggle_saturdays(second)
  expect first.count(css("dialog[open]")) == 0 and toasts(first).is_empty()
  expect rows(first).has("A 12 mm Keel, Bilge 13 Mar 12 Apr 16.000 t Ordered Lead time 30 days")
}

test "a tab that has missed another's order doesn't save over it" {
  set_time_limit(120s)
  tab = open_barge()
  tab.click(role(:tab, "Yard"))
  tab.click("Remove Seollal")
  tab.click("The yard works on Saturdays")
  tab.click("Undo")
  theirs = save_unheard(tab, with_deck_ordered())

  tab.click(each("Remove New Year", "Undo", "Redo"))
  expect saved(tab) == theirs
  expect tab.has_text(css(".toast"), "another tab") and tab.is_disabled("Undo")

  tab.click("The yard works on Saturdays")
  expect tab.is_checked("The yard works on Saturdays")
  tab.click(role(:tab, "Steel orders"))
  expect heading(tab) == "20.000 t still to order, of 40.000 t"
}

test "a tab that has missed another's order doesn't put that steel in a file for the mill" {
  tab = open_barge()
  tab.click(role(:tab, "Steel orders"))
  save_unheard(tab, with_deck_ordered())
  tab.click("Download CSV")
  expect tab.downloads().is_empty() and tab.has_text(css(".toast"), "another tab")

  tab.click("Download CSV")
  expect tab.downloads()[0].text().contains("Keel")
    and not tab.downloads()[0].text().contains("Deck")
}

test "a tab that wakes up doesn't ask for steel that another has ordered" {
  tab = open_barge()
  tab.click(role(:tab, "Steel orders"))
  tab.hide()
  save_unheard(tab, with_deck_ordered())
  tab.show()
  expect heading(tab) == "20.000 t still to order, of 40.000 t"
}

test "a tab that crashed halfway through a save holds up another only until it's reloaded" {
  set_time_limit(120s)
  first = open_barge()
  second = open_tab("/")
  second.click(role(:tab, "Yard"))
  second.click("Remove Seollal")
  second.close()
  first.store(:local, "last-save", none)

  for is_reloaded in [false, true] {
    if is_reloaded { first.reload() }
    first.click(role(:tab, "Yard"))
    first.click("The yard works on Saturdays")
    expect first.is_checked("The yard works on Saturdays") == is_reloaded
    expect first.count(css(".toast"), showing: "reload") == if is_reloaded { 0 } else { 1 }
  }
}

test "two tabs that each add a crane get one each" {
  set_time_limit(120s)
  first = open_barge()
  second = open_tab("/")
  for tab in [first, second] {
    tab.click(role(:tab, "Yard"))
    tab.click("Add crane")
  }

  fill(second, [("Name", "Jib"), ("Hook A's limit (t)", "5"), ("Hook B's limit (t)", "6")])
  fill(first, [("Name", "Goliath"), ("Hook A's limit (t)", "500"), ("Hook B's limit (t)", "600")])
  expect second.texts(css(".cranes li"))[1..] == [
    "Jib Hook A up to 5.0 t, hook B up to 6.0 t",
    "Goliath Hook A up to 500.0 t, hook B up to 600.0 t",
  ]
}

test "a piece for a stage that has gone isn't put in the next one that's added" {
  set_time_limit(120s)
  first = open_barge()
  second = open_tab("/")
  second.click("Add stage")
  fill(second, [("Name", "Mast")])
  select(first, ["Mast"])
  first.click("Add piece")

  second.click("Ungroup")
  second.click("Add stage")
  fill(second, [("Name", "Rudder")])

  fill(first, [("Name", "Masthead"), ("Weight (kg)", "100"), ("Thickness (mm)", "8")])
  expect outline(first).last() == "Rudder 0.0 t"
  expect first.has_text(css(".toast"), "no longer in the outline")
}
