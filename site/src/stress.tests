import test_tabs { css, open_tab, role }
import ./driver { drag, fill, mark, open, open_orders }
import ./rules/barge { date, plate }
import ./rules/outline { Grade, Part, Piece, Stage, Steel }
import ./rules/plan { Plan }
import ./rules/units { Meters }

with test_tabs

// This has 20 blocks, each of 10 panels, each of 10 plates that weigh a tonne.
fn large_plan() -> Plan {
  blocks = List.filled_by(20, block => {
    panels = List.filled_by(10, index => panel(block * 10 + index))
    Part.stage(Stage { id: 5000 + block, name: "Block {block}", days: 5 + block, parts: panels })
  })

  hull = Stage { id: 9000, name: "Carrier", days: 60, parts: blocks }
  Plan { ..barge.plan(), hull, due: date("2027-12-01") }
}

fn panel(number: Int) -> Part {
  plates = List.filled_by(10, index => {
    id = number * 10 + index
    (x, y, z) =
      (Meters.units(number / 4 * 400), Meters.units(index * 200), Meters.units(number % 4 * 400))
    Part.piece(plate(id, "Plate {id}", 1000, (x, y, z), grade: Grade.all[index]))
  })

  :stage(Stage { id: 3000 + number, name: "Panel {number}", days: 3, parts: plates })
}

test "a hull of 2,000 pieces can be regrouped and ordered" {
  set_time_limit(3m)
  tab = open(large_plan())
  drag(tab, "Block 3", "Block 4")
  expect tab.is_visible("Moved Block 3 to Block 4")
  tab.click(role(:tab, "Schedule"))
  tab.click(role(:tab, "Steel orders"))
  expect tab.texts(css(".weekly h2")) == ["2,000.000 t still to order, of 2,000.000 t"]
}

test "an order of 2,000 pieces can be placed, corrected, downloaded and taken back" {
  set_time_limit(3m)
  var plan = large_plan()
  plan.hull.edit_pieces(piece => Piece { ..piece, steel: Steel { ..piece.steel, grade: :a } })
  for block in 5000..5020 { plan.hull.edit_stage(block, it => it.days = 5) }
  tab = open_orders(plan)
  steel = "2,000.000 t of A, 12 mm"
  mark(tab, steel)
  tab.click("Lead time 30 days, for {steel}")
  fill(tab, [("Lead time (calendar days)", "730")])
  tab.click("Download placed orders")
  expect tab.downloads()[0].text().contains("Plate 1999") and tab.is_visible("Arrives late")

  tab.click("Mark {steel} as not ordered")
  expect tab.texts(css(".to-cancel small")) == ["A, 12 mm, 2,000.000 t, ordered on Mon 1 Mar 2027"]
  tab.click("Done")
  expect tab.count(css(".to-cancel")) == 0
}

test "the page stands up to clicks and typing at random" {
  set_time_limit(3m)
  tab = open_tab("/")
  tab.resize(1400, 1000)
  tab.run_random_steps(120)
}
