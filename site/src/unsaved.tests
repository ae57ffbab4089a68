// The browser has no room for a change.
import random
import test_tabs { BrowserTab, css, open_tab, role, wait }
import ./driver {
  download_outline, drag, heading, import_outline, lines_to_cancel, mark, open_barge, open_orders,
  plan_on_screen, save_unheard, saved, saved_plan, select, start_empty, take_back, toasts,
  toggle_saturdays,
}
import ./navigation { Tab }
import ./rules/barge
import ./rules/plan { to_json }

with test_tabs

fn alerts(tab: BrowserTab, words: Str) -> Bool {
  tab.texts(role(:alert)).any(alert => alert.contains(words))
}

fn is_warned(tab: BrowserTab) -> Bool { alerts(tab, "Save the plan to a file") }

// Toasts go by themselves, and anything else that can be dismissed is.
fn dismiss_all(tab: BrowserTab) {
  wait(10s)
  if tab.is_visible("Dismiss") { tab.click("Dismiss") }
}

fn reload(tab: BrowserTab) {
  tab.reload()
  tab.click(role(:tab, "Steel orders"))
}

test "if the browser can't save, the page says so and the move still shows" {
  tab = open_barge()
  tab.set_storage_full(true)
  drag(tab, "Fore block", "Aft block")
  expect tab.has_text(css(".unsaved"), "save") and tab.is_visible("1 of 1 flagged")

  // The older plan that's still in storage mustn't be taken for another tab's work.
  tab.hide()
  tab.show()
  tab.set_storage_full(false)
  tab.click(role(:tab, "Yard"))
  tab.click("The yard works on Saturdays")
  tab.reload()
  expect tab.is_visible("1 of 1 flagged")
}

test "the warning that the plan isn't saved stays until a save succeeds" {
  set_time_limit(120s)
  tab = open_orders()
  expect not is_warned(tab)
  tab.set_storage_full(true)
  mark(tab, "20.000 t of A, 15 mm")
  dismiss_all(tab)
  expect is_warned(tab)
  wait(2m)
  expect is_warned(tab)
  mark(tab, "16.000 t of A, 12 mm")
  for (width, height) in [(375, 667), (1400, 1000)] {
    tab.resize(width, height)
    for it in Tab.all {
      tab.click(role(:tab, it.label))
      expect is_warned(tab)
    }
  }

  tab.click(role(:tab, "Steel orders"))
  tab.click("Download CSV")
  expect tab.downloads()[0].text().lines()[1..].map(row => row.cut_last(',').1 else "")
    == ["Bulkhead"]

  tab.set_storage_full(false)
  toggle_saturdays(tab)
  expect not is_warned(tab)
  reload(tab)
  expect heading(tab) == "4.000 t still to order, of 40.000 t"
}

test "on a phone the warning stays in sight, and doesn't hide what a link scrolls to" {
  set_time_limit(120s)
  tab = open_orders()
  tab.set_storage_full(true)
  mark(tab, "20.000 t of A, 15 mm")
  take_back(tab, "20.000 t of A, 15 mm")
  tab.resize(320, 568)
  tab.click("See what to cancel")
  wait(1s)
  (warning, tabs) = (tab.bounding_box(css(".unsaved")), tab.bounding_box(css(".tab-row")))
  expect warning.y == 0.0 and tabs.y >= warning.height
  expect not tab.overflows_horizontally(css("html"))
}

const changed_elsewhere = "The plan has changed in another tab"

test "a tab that couldn't save says when another has, and changes nothing until it's reloaded" {
  set_time_limit(120s)
  first = open_orders()
  second = open_tab("/")
  second.click(role(:tab, "Steel orders"))
  first.set_storage_full(true)
  toggle_saturdays(first)
  first.set_storage_full(false)
  expect not alerts(first, changed_elsewhere)
  mark(second, "16.000 t of A, 12 mm")
  theirs = saved(second)
  expect alerts(first, changed_elsewhere) and alerts(first, "reload") and is_warned(first)

  first.click("Download CSV")
  expect first.downloads().is_empty() and first.has_text(css(".toast"), "reload")
  first.click("Undo")
  toggle_saturdays(first)
  first.click(role(:tab, "Yard"))
  first.click("Remove New Year")
  expect first.is_visible("Remove New Year") and first.is_checked("The yard works on Saturdays")
  var own = barge.due_in_april()
  own.calendar.works_saturdays = true
  expect plan_on_screen(first) == to_json(own) and saved(first) == theirs

  for tab in [first, second] {
    reload(tab)
    expect heading(tab) == "24.000 t still to order, of 40.000 t"
    expect tab.count(css(".to-cancel")) == 0 and not alerts(tab, changed_elsewhere)
    tab.click(role(:tab, "Yard"))
    expect not tab.is_checked("The yard works on Saturdays")
  }
}

test "it refuses even if it didn't hear the other's save, or that has since been undone" {
  set_time_limit(120s)
  tab = open_orders()
  mark(tab, "20.000 t of A, 15 mm")
  before = saved(tab)
  tab.set_storage_full(true)
  toggle_saturdays(tab)
  toggle_saturdays(tab)
  tab.click("Undo")
  tab.set_storage_full(false)
  own = plan_on_screen(tab)

  for text in [some(to_json(barge.plan())), before] {
    tab.store(:unsent, "plan", text, is_heard: false)
    for button in ["Redo", "Undo", "Download placed orders", "Download CSV"] { tab.click(button) }
    expect saved(tab) == text and alerts(tab, changed_elsewhere)
  }

  start_empty(tab)
  expect tab.downloads().size == 1 and plan_on_screen(tab) == own
  download_outline(tab)
  expect tab.downloads()[2].text().contains("Keel")
}

const reload_first = "The plan has changed in another tab, so reload this page first."

test "it refuses Done, a move, an ungrouping, a mirroring and an import" {
  set_time_limit(180s)
  first = open_orders()
  mark(first, "20.000 t of A, 15 mm")
  take_back(first, "20.000 t of A, 15 mm")
  second = open_tab("/")
  second.click(role(:tab, "Steel orders"))
  first.set_storage_full(true)
  toggle_saturdays(first)
  first.set_storage_full(false)
  mark(second, "16.000 t of A, 12 mm")
  (own, theirs) = (plan_on_screen(first), saved(second))

  for (place, part, deed) in [
    ("Steel orders", "Aft block", "Done"),
    ("Assembly", "Bulkhead", "drag"),
    ("Assembly", "Aft block", "Ungroup"),
    ("Assembly", "Bulkhead", "Mirror"),
    ("Assembly", "Bulkhead", "import"),
  ] {
    first.click(role(:tab, place))
    select(first, [part])
    dismiss_all(first)
    expect toasts(first).is_empty()
    match deed {
      "drag" => drag(first, part, "Fore block")
      "import" => import_outline(first, barge.file_with([("10000", "9800")]))
      else => first.click(deed)
    }

    expect toasts(first) == [reload_first]
    expect first.count(css(".impact, dialog[open]")) == 0
    expect first.texts(css(".outline [aria-selected=true] .name")) == [Text(part)]
    expect plan_on_screen(first) == own and saved(first) == theirs
  }

  reload(first)
  expect heading(first) == "24.000 t still to order, of 40.000 t"
  expect lines_to_cancel(first) == ["A, 15 mm, 20.000 t, ordered on Mon 1 Mar 2027 Deck Done"]
}

test "it downloads the outline on screen, once it has said that it has to be reloaded" {
  set_time_limit(120s)
  tab = open_orders()
  tab.set_storage_full(true)
  toggle_saturdays(tab)
  tab.set_storage_full(false)
  save_unheard(tab, barge.offset_barge())
  download_outline(tab)
  expect tab.downloads().is_empty() and toasts(tab) == [reload_first]
  download_outline(tab)
  expect tab.downloads()[0].text().contains("Keel,Bottom panel,,10000,A,12.0,2.00,0.00")
}

test "a tab that saves before any other has goes back to sharing the plan" {
  set_time_limit(120s)
  first = open_orders()
  first.set_storage_full(true)
  toggle_saturdays(first)
  second = open_tab("/")
  for tab in [first, second] { tab.click(role(:tab, "Yard")) }
  expect is_warned(first) and not second.is_checked("The yard works on Saturdays")

  first.set_storage_full(false)
  first.click("Remove New Year")
  expect not is_warned(first) and second.is_checked("The yard works on Saturdays")
  expect second.is_visible("Remove Seollal") and not second.is_visible("Remove New Year")

  second.click("Remove Seollal")
  expect not first.is_visible("Remove Seollal") and first.is_disabled("Undo")
  expect not is_warned(first) and toasts(first).is_empty()
}

table Steel | label: Str {
  deck      | "20.000 t of A, 15 mm"
  bottom    | "16.000 t of A, 12 mm"
  bulkhead  | "4.000 t of AH36, 10 mm"
}

type Deed = mark(Steel) | saturdays | undo | redo | dismiss | reload
data Step { deed: Deed, is_full: Bool }

// A page is slow to open, so a few long runs try more than many short ones would.
fn steps_from(seed: u64, count: Int) -> List<Step> {
  deeds: List<Deed> = [
    :mark(:deck), :mark(:bottom), :mark(:bulkhead), :saturdays, :undo, :undo, :redo, :dismiss,
    :reload,
  ]
  var rng = random.new(seed)
  List.filled_by(count, _ => Step {
    deed: deeds[rng.below(deeds.size)],
    is_full: rng.below(3) == 0,
  })
}

fn take_step(tab: BrowserTab, step: Step) {
  tab.set_storage_full(step.is_full)
  match step.deed {
    :mark(steel) => if tab.is_visible("Mark {steel.label} as ordered") { mark(tab, steel.label) }
    :saturdays => toggle_saturdays(tab)
    :undo => tab.press_in(role(:tab, "Steel orders"), "ctrl+z")
    :redo => tab.press_in(role(:tab, "Steel orders"), "ctrl+shift+z")
    :dismiss => dismiss_all(tab)
    :reload => reload(tab)
  }

  wait(1s)
}

test "whatever is done, the page says so if the plan on screen isn't saved" {
  set_time_limit(3m)
  tab = open_orders()
  for step in steps_from(each(1, 2, 3), 30) {
    before = saved(tab)
    take_step(tab, step)
    after = saved(tab)
    expect after == plan_on_screen(tab) or is_warned(tab)
    expect after == before or not is_warned(tab)
  }
}

fn saved_orders(tab: BrowserTab) -> List<Text> {
  plan = saved_plan(tab)
  plan.hull.pieces().filter(piece => piece.ordered_on is not none).map(piece => Text(piece.name))
}

test "whatever two tabs do, neither erases the other's order or sends it to the mill again" {
  set_time_limit(3m)
  tabs = [open_orders(), open_tab("/")]
  tabs[1].click(role(:tab, "Steel orders"))
  var ordered_by = Map<Text, Int>()
  for at, step in steps_from(each(1, 2, 3, 4), 24) {
    turn = at / 2 % 2
    tab = tabs[turn]
    take_step(tab, step)
    files = tab.downloads().size
    if tab.is_enabled("Download CSV") { tab.click("Download CSV") }
    ordered = saved_orders(tab)
    for name, orderer in ordered_by {
      if orderer == turn { continue }
      expect ordered.has(name)
      expect not tab.downloads()[files..].any(file => file.text().contains(name))
    }

    ordered_by = Map.of(ordered, name => (name, ordered_by.get(name) else turn))
  }
}
