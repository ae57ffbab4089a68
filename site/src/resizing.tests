// A tablet that's turned goes between the wide layout and the narrow one.
import test_tabs { role }
import ./driver { open_barge, rows }

with test_tabs

test "turning a tablet doesn't change the date of an order that's being marked" {
  tab = open_barge()
  tab.click(role(:tab, "Steel orders"))
  tab.click("Mark 20.000 t of A, 15 mm as ordered")
  tab.type("Ordered on", "2026-12-20")
  tab.resize(820, 1180)
  tab.click("Save")
  tab.resize(1400, 1000)
  expect rows(tab).has("A 15 mm Deck 28 Dec 27 Jan 20.000 t Ordered")
}
