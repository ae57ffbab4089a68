// Plans of a real ship's size, and steps at random.
import test_tabs { BrowserTab, css, open_tab, role }
import ./driver {
  center, drag, fill, heading, hull, import_outline, mark, open, open_orders, select, take_back,
}
import ./rules/barge { date, plate }
import ./rules/outline { Grade, Part, Piece, Position, Stage, Steel }
import ./rules/plan { Plan }
import ./rules/sample
import ./rules/units { Meters }

with test_tabs

// This has 20 blocks, each of 10 panels, each of 10 plates that weigh a tonne.
fn large_plan() -> Plan {
  blocks = List.filled_by(20, block => {
    panels = List.filled_by(10, index => panel(block * 10 + index))
    Part.stage(Stage { id: 5000 + block, name: "Block {block}", days: 5 + block, parts: panels })
  })

  hull = Stage { id: 9000, name: "Carrier", days: 60, parts: blocks }
  Plan { ..barge.plan(), hull, due: date("2027-12-01") }
}

fn panel(number: Int) -> Part {
  plates = List.filled_by(10, index => {
    id = number * 10 + index
    (x, y, z) =
      (Meters.units(number / 4 * 400), Meters.units(index * 200), Meters.units(number % 4 * 400))
    Part.piece(plate(id, "Plate {id}", 1000, (x, y, z), grade: Grade.all[index]))
  })

  :stage(Stage { id: 3000 + number, name: "Panel {number}", days: 3, parts: plates })
}

test "a hull of 2,000 pieces can be regrouped and ordered" {
  set_time_limit(3m)
  tab = open(large_plan())
  drag(tab, "Block 3", "Block 4")
  expect tab.is_visible("Moved Block 3 to Block 4")
  tab.click(role(:tab, "Schedule"))
  tab.click(role(:tab, "Steel orders"))
  expect heading(tab) == "2,000.000 t still to order, of 2,000.000 t"
}

test "an order of 2,000 pieces can be placed, corrected, downloaded and taken back" {
  set_time_limit(3m)
  var plan = large_plan()
  plan.hull.edit_pieces(piece => Piece { ..piece, steel: Steel { ..piece.steel, grade: :a } })
  for block in 5000..5020 { plan.hull.edit_stage(block, it => it.days = 5) }
  tab = open_orders(plan)
  steel = "2,000.000 t of A, 12 mm"
  mark(tab, steel)
  tab.click("Lead time 30 days, for {steel}")
  fill(tab, [("Lead time (calendar days)", "730")])
  tab.click("Download placed orders")
  expect tab.downloads()[0].text().contains("Plate 1999") and tab.is_visible("Arrives late")

  take_back(tab, steel)
  expect tab.texts(css(".to-cancel .steel")) == ["A, 12 mm, 2,000.000 t, ordered on Mon 1 Mar 2027"]
  tab.click("Done")
  expect tab.count(css(".to-cancel")) == 0
}

// This has 100 blocks, each of 10 panels, each of 10 pieces that weigh two tonnes.
fn large_file(grade: Str) -> Text {
  var text = "{barge.file.lines()[0]}\nCarrier,,60\n"
  for block in 0..100 {
    text.add("Block {block},Carrier,5\n")
    for number in block * 10..block * 10 + 10 {
      text.add("Panel {number},Block {block},3\n")
      for at in 0..10 {
        text.add("Plate {number * 10 + at},Panel {number},,2000,{grade},12,{block * 3},{at},0\n")
      }
    }
  }

  text
}

fn is_in_sight(tab: BrowserTab, target: Str, height: Int) -> Bool {
  box = tab.bounding_box(target)
  box.y >= 0.0 and box.y + box.height <= F64(height)
}

test "an outline of 10,000 pieces can be previewed, applied and reloaded" {
  set_time_limit(5m)
  tab = open(sample.empty(date("2027-03-01")))
  import_outline(tab, large_file("A"))
  expect tab.texts(css(".counts b"))[..4] == ["11,101", "1", "0", "0"]
  for (width, height) in [(375, 667), (1280, 720)] {
    tab.resize(width, height)
    expect is_in_sight(tab, css(".counts"), height) and is_in_sight(tab, "Apply", height)
  }

  tab.click(css(".counts button", text: "Removed 1"))
  expect is_in_sight(tab, css("#import-removed li span"), 720)
  tab.click("Apply")
  tab.reload()
  expect hull(tab) == ["20,000.0 t", "10,000 pieces in 1,101 stages"]
}

test "a side of 10,000 pieces can be mirrored" {
  set_time_limit(5m)
  var plan = large_plan()
  panels = List.filled_by(1000, number => panel(number))
  side = Stage { id: 20_000, name: "Port side", days: 5, parts: panels }
  plan.hull = Stage { id: 20_001, name: "Carrier", days: 60, parts: [:stage(side)] }
  plan.hull.edit_pieces(it => Piece {
    ..it,
    id: 30_000 + it.id,
    position: Position { ..it.position, y: 3 },
  })

  tab = open(plan)
  select(tab, ["Port side"])
  tab.click("Mirror")
  tab.reload()
  expect hull(tab) == ["20,000.0 t", "20,000 pieces in 2,003 stages"]
  expect center(tab)[1].ends_with("on the centerline")
}

// This fits in the browser, but wouldn't if its side were mirrored.
fn carrier_file() -> Text {
  plates = List.filled_by(12_000, at => "Plate {at + 1},Port side,,2000,A,12,2,3,0")
  top = "Carrier,,60\nPort side,Carrier,5\nKeel,Carrier,,10000,EH36,30,2,0,0"
  "{barge.file.lines()[0]}\n{top}\n{plates.join("\n")}"
}

test "a plan that outgrows the browser is warned of until that's undone" {
  set_time_limit(5m)
  tab = open(sample.empty(date("2027-03-01")))
  import_outline(tab, carrier_file())
  tab.click("Apply")
  select(tab, ["Port side"])
  tab.click("Mirror")
  expect tab.has_text(css(".unsaved"), "Save the plan to a file")
  tab.click("Undo")
  expect tab.count(css(".unsaved")) == 0
  tab.reload()
  tab.click(role(:tab, "Steel orders"))
  expect heading(tab) == "24,010.000 t still to order, of 24,010.000 t"
}

test "of 10,000 problems, the first 20 are listed and the rest are counted" {
  set_time_limit(3m)
  tab = open(sample.empty(date("2027-03-01")))
  import_outline(tab, large_file("Q"))
  numbers = tab.texts(css(".problems b"))
  expect numbers.size == 20 and numbers[0] == "Row 5:" and numbers[19] == "Row 25:"
  expect tab.is_visible("There are 9,980 more.")
}

test "the page stands up to clicks and typing at random" {
  set_time_limit(3m)
  tab = open_tab("/")
  tab.resize(1400, 1000)
  tab.run_random_steps(120)
}
