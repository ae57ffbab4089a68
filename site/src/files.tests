// A plan is kept in the browser, saved to a file and opened again.
import test_tabs { TabStorageArea, css, open_blank_tab, open_tab, role }
import ./driver { open_barge, open_file, outline, plan_on_screen, saved, start_empty, take_back }
import ./navigation { Tab }
import ./rules/barge { date, with_deck_ordered }
import ./rules/cancellations { Batch, Cancellation }
import ./rules/plan { Plan, to_json }

with test_tabs

test "a plan that's saved to a file can be opened again" {
  tab = open_barge()
  file = plan_on_screen(tab)
  start_empty(tab)
  open_file(tab, file)
  tab.click("Replace")
  expect outline(tab)
    == ["Barge 40.0 t 27 Jan", "Aft block 20.0 t 3 Feb", "Fore block 20.0 t 27 Jan"]
}

test "a file that isn't a plan leaves the plan alone" {
  tab = open_barge()
  open_file(tab, "[1, 2]")
  expect tab.has_text(css(".toast"), "That file isn't a hull plan") and tab.is_disabled("Undo")
}

test "a file with a misspelled name is refused, and not opened without its lift or its order" {
  tab = open_barge()
  (name, typo) = each(("lift", "Lift"), ("ordered_on", "orderedOn"))
  open_file(tab, to_json(with_deck_ordered()).replace(name, typo))
  expect tab.count(role(:button, "Replace")) == 0 and tab.has_text(css(".toast"), typo)
}

test "a file can't say that steel has been ordered on a day that's still to come" {
  tab = open_barge()
  open_file(tab, to_json(with_deck_ordered("2027-03-03")))
  expect tab.count(role(:button, "Replace")) == 0 and tab.has_text(css(".toast"), "Deck")

  // It may already be tomorrow where the file was saved.
  open_file(tab, to_json(with_deck_ordered("2027-03-02")))
  expect tab.count(role(:button, "Replace")) == 1
}

test "every tab has something to say about an empty hull, and the old plan is an undo away" {
  tab = open_barge()
  start_empty(tab)
  hints = ["Add a piece", "No stage has a lift", "New hull", "no steel to order", "Goliath crane"]
  for index, it in Tab.all {
    tab.click(role(:tab, it.label))
    expect tab.has_text(css(".tab-body"), hints[index])
  }

  tab.click("Undo")
  expect outline(tab)[0] == "Barge 40.0 t 27 Jan"
}

// A test can't kill its browser. Stet copies only the :unsent area to disk at each save.
test "a change is kept where it outlasts a crash, even if the plan was saved by an earlier version" {
  tab = open_blank_tab()
  tab.store(:local, "plan", to_json(with_deck_ordered()))
  tab.visit("/")
  expect tab.count(css(".hint")) == 0
  tab.click(role(:tab, "Steel orders"))
  take_back(tab, "20.000 t of A, 15 mm")
  batch = Batch { grade: :a, thickness: 15, ordered_on: date("2026-12-20") }
  line = Cancellation { batch, names: ["Deck"], kilograms: 20_000 }
  expect saved(tab) == to_json(Plan { ..barge.plan(), to_cancel: [line] })

  tab.reload()
  expect tab.is_visible("3 orders overdue or late")
}

test "a saved plan that can't be read isn't passed off as the sample" {
  area: TabStorageArea = each(:unsent, :local)
  tab = open_tab("/")
  tab.store(area, "plan", "damaged")
  tab.reload()
  expect tab.has_text(css(".alert"), "couldn't be read") and tab.stored(area, "plan") == "damaged"
}

test "a saved plan that can't be read can be taken away as a file, to be mended" {
  area: TabStorageArea = each(:unsent, :local)
  damaged = to_json(barge.plan()).replace("6000", "-6000")
  tab = open_tab("/")
  tab.store(area, "plan", damaged)
  tab.reload()
  tab.click("Save it to a file")
  expect tab.downloads()[0].text() == damaged
}
