// "Mirror" adds a part's twin on the other side of the ship.
import test_tabs { BrowserTab, css, open_tab, role }
import ./driver {
  center, delete_piece, download_outline, fill, heading, hull, import_outline, mark, open,
  open_orders, rows, save_unheard, saved, saved_plan, select, toasts,
}
import ./rules/barge { due_in_april, offset_barge }
import ./rules/mirroring
import ./rules/outline { Form }
import ./rules/plan { to_json }

with test_tabs

const to_bilge: List<Str> = ["Aft block", "Bottom panel", "Bilge"]

fn names(tab: BrowserTab) -> List<Text> { tab.texts(css(".outline .name")) }
fn selected(tab: BrowserTab) -> Text { tab.texts(css(".part h2"))[0] }

fn lift(tab: BrowserTab) -> List<Text> { tab.texts(css(".lift header, .lift .hooks > div")) }

test "a piece's twin follows it, is selected, counts everywhere, and is one step to undo" {
  set_time_limit(120s)
  tab = open(due_in_april())
  select(tab, to_bilge)
  tab.click("Mirror")
  expect names(tab)[2..]
    == ["Bottom panel", "Keel", "Bilge", "Bilge (mirrored)", "Bulkhead", "Fore block"]
  expect selected(tab) == "Bilge (mirrored)"
  expect tab.texts(css(".part dd"))[..2]
    == ["6,000 kg of grade A, 12 mm", "6.00 m forward 1.00 m up, 2.00 m to starboard"]
  expect saved_plan(tab).hull.pieces()[2].form == Form { length: 4, breadth: 2, height: 0 }
  expect hull(tab) == ["46.0 t", "5 pieces in 4 stages"]
  expect center(tab) == ["9.39 m forward", "2.26 m up, 0.09 m to starboard"]
  expect lift(tab) == [
    "Lift of Aft block Overweight",
    "Hook A, at 0.00 m 13.3 t of 12.0 t",
    "Hook B, at 10.00 m 13.7 t of 11.0 t",
  ]
  tab.click(role(:tab, "Steel orders"))
  expect rows(tab).has("A 12 mm Keel, Bilge, Bilge (mirrored) 10 Mar 9 Apr 22.000 t To order")

  tab.click("Undo")
  expect hull(tab)[0] == "40.0 t" and saved(tab) == to_json(due_in_april())
  expect tab.is_disabled("Undo")
}

test "a part can't be mirrored twice, even at a double click" {
  set_time_limit(120s)
  tab = open(due_in_april())
  select(tab, to_bilge)
  tab.double_click("Mirror")
  select(tab, ["Bilge"])
  tab.click("Mirror")
  expect tab.has_text(css(".toast"), "the plan already has “Bilge (mirrored)”")
  expect hull(tab)[0] == "46.0 t" and selected(tab) == "Bilge"
}

test "a twin is mirrored back only if its part has gone" {
  set_time_limit(120s)
  tab = open(due_in_april())
  select(tab, to_bilge)
  tab.click("Mirror")
  tab.click("Mirror")
  expect hull(tab)[0] == "46.0 t"
  expect tab.has_text(css(".toast"), "the plan already has “Bilge”")

  select(tab, ["Bilge"])
  delete_piece(tab)
  select(tab, ["Bilge (mirrored)"])
  tab.click("Mirror")
  expect selected(tab) == "Bilge" and hull(tab)[0] == "46.0 t"
  expect tab.texts(css(".part dd"))[1] == "6.00 m forward 1.00 m up, 2.00 m to port"
}

test "a name with a side keeps its ending" {
  set_time_limit(120s)
  tab = open(due_in_april())
  select(tab, to_bilge)
  tab.click("Edit")
  fill(tab, [("Name", "Port bilge (mirrored)")])
  tab.click("Mirror")
  expect selected(tab) == "Starboard bilge (mirrored)"
  tab.click("Mirror")
  expect tab.has_text(css(".toast"), "the plan already has “Port bilge (mirrored)”")
}

test "a piece on the centerline is refused, and the hull has no button" {
  set_time_limit(120s)
  tab = open(due_in_april())
  expect selected(tab) == "Barge" and tab.is_visible("Edit") and not tab.is_visible("Mirror")
  select(tab, ["Aft block", "Bottom panel", "Keel"][..each(1, 3)])
  tab.click("Mirror")
  expect tab.has_text(css(".toast"), "“Keel” is on the centerline")
  expect tab.is_disabled("Undo") and saved(tab) == to_json(due_in_april())
}

test "a block's twin has all that's in it, stands on its own, and outlasts a reload" {
  set_time_limit(120s)
  tab = open(offset_barge())
  select(tab, ["Aft block"])
  original = lift(tab)
  tab.click("Mirror")
  expect selected(tab) == "Aft block (mirrored)"
  expect tab.texts(css(".part dd"))[2].starts_with("3 working days")
  expect hull(tab) == ["60.0 t", "7 pieces in 6 stages"]
  expect center(tab) == ["8.20 m forward", "1.93 m up, on the centerline"]
  loads: List<Text> = ["Hook A, at 0.00 m 10.9 t of 12.0 t", "Hook B, at 10.00 m 10.1 t of 11.0 t"]
  expect original == ["Lift of Aft block Passes"] + loads
  expect lift(tab) == ["Lift of Aft block (mirrored) Passes"] + loads
  expect tab.texts(css(".crane-name")) == ["Gantry"]

  select(tab, ["Bulkhead (mirrored)"])
  expect tab.texts(css(".part dd"))[1] == "10.00 m forward 3.00 m up, 1.00 m to port"
  tab.click("Edit")
  fill(tab, [("Name", "Web")])
  tab.reload()
  select(tab, ["Aft block", "Aft block (mirrored)", "Bottom panel (mirrored)"])
  expect names(tab) == [
    "Barge", "Aft block", "Bottom panel", "Bulkhead", "Aft block (mirrored)",
    "Bottom panel (mirrored)", "Keel (mirrored)", "Bilge (mirrored)", "Web", "Fore block",
  ]
}

test "the hooks of a side to side lift change sides, and carry the same loads" {
  set_time_limit(120s)
  tab = open(offset_barge())
  select(tab, ["Aft block"])
  tab.click("Edit")
  fill(tab, [
    ("Line of the hooks", "Side to side"), ("Hook A at (m)", "-2"), ("Hook B at (m)", "3"),
  ])
  expect lift(tab) == [
    "Lift of Aft block Overweight",
    "Hook A, at -2.00 m 8.9 t of 12.0 t",
    "Hook B, at 3.00 m 12.1 t of 11.0 t",
  ]
  tab.click("Mirror")
  expect lift(tab) == [
    "Lift of Aft block (mirrored) Overweight",
    "Hook A, at 2.00 m 8.9 t of 12.0 t",
    "Hook B, at -3.00 m 12.1 t of 11.0 t",
  ]
}

test "a twin is named for its side" {
  set_time_limit(120s)
  (name, twin) = each(
    ("Port support", "Starboard support"),
    ("Tie, starboard to port", "Tie, port to starboard"),
    ("Support", "Support (mirrored)"),
  )
  tab = open(due_in_april())
  select(tab, to_bilge)
  tab.click("Edit")
  fill(tab, [("Name", name)])
  tab.click("Mirror")
  expect selected(tab) == twin
}

test "mirroring brings back one of the tanker's pairs, just as the planner has it" {
  set_time_limit(120s)
  tab = open_tab("/")
  tab.resize(1400, 1000)
  select(tab, ["H30 cargo block", "H30 deck panel", "H30 port deck"])
  tab.click("Mirror")
  expect tab.has_text(css(".toast"), "the plan already has “H30 starboard deck”")

  download_outline(tab)
  select(tab, ["H30 starboard deck"])
  delete_piece(tab)
  select(tab, ["H30 port deck"])
  tab.click("Mirror")
  expect hull(tab)[0] == "550.1 t"
  import_outline(tab, tab.downloads()[0].body)
  expect tab.is_visible("That file matches the plan, so nothing changes.")
}

test "the twin of ordered steel is in the file to order, and nothing is to cancel" {
  set_time_limit(120s)
  tab = open_orders()
  mark(tab, "16.000 t of A, 12 mm")
  tab.click(role(:tab, "Assembly"))
  select(tab, to_bilge)
  tab.click("Mirror")
  tab.click(role(:tab, "Steel orders"))
  expect rows(tab).has("A 12 mm Keel, Bilge 10 Mar 9 Apr 16.000 t Ordered Lead time 30 days")
  expect rows(tab).has("A 12 mm Bilge (mirrored) 10 Mar 9 Apr 6.000 t To order")
  expect heading(tab) == "30.000 t still to order, of 46.000 t"
  expect saved_plan(tab).to_cancel.is_empty()
  tab.click("Download CSV")
  expect tab.downloads()[0].text().contains("Bilge (mirrored)")
}

test "two tabs that mirror the same part make one twin, even if one missed the other's" {
  set_time_limit(120s)
  tab = open(due_in_april())
  select(tab, to_bilge)
  var theirs = due_in_april()
  _ = mirroring.mirror(edit theirs, 11, 0)
  save_unheard(tab, theirs)
  for reason in ["another tab", "already has “Bilge (mirrored)”"] {
    tab.click("Mirror")
    expect toasts(tab).any(toast => toast.contains(reason))
    expect saved(tab) == to_json(theirs) and selected(tab) == "Bilge"
  }
}

test "a part's buttons fit on a phone, and leave room for its name" {
  set_time_limit(120s)
  tab = open(offset_barge())
  select(tab, to_bilge[..each(2, 3)])
  tab.click("Mirror")
  for width in [390, 360, 320] {
    tab.resize(width, 800)
    expect tab.bounding_box(css(".part h2")).width >= 100.0
    expect tab.bounding_box("Mirror").y == tab.bounding_box("Edit").y
    for target in ["html", ".tab-body", ".part", ".part .buttons"] {
      expect not tab.overflows_horizontally(css(target))
    }
  }
}
