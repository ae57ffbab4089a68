// A tablet that's turned goes between the wide layout and the narrow one.
import test_tabs { role }
import ./driver { open_barge, rows }

with test_tabs

test "turning a tablet doesn't change the date of an order that's being marked" {
  tab = open_barge()
  tab.click(role(:tab, "Steel orders"))
  tab.click("Mark 20.000 t of A, 15 mm as ordered")
  tab.type("Ordered on", "2026-12-20")
  tab.resize(820, 1180)
  tab.click("Save")
  tab.resize(1400, 1000)
  expect rows(tab).has("A 15 mm Deck 28 Dec 27 Jan 20.000 t Ordered Lead time 30 days")
}

test "every form keeps what's typed in it, and the focus, at any size of window" {
  set_time_limit(120s)
  (place, button, field, text) = each(
    ("Assembly", "Add piece", "Weight (kg)", "750"),
    ("Assembly", "Edit", "Working days", "17"),
    ("Steel orders", "Mark 20.000 t of A, 15 mm as ordered", "Ordered on", "2026-12-20"),
    ("Yard", "Add crane", "Name", "Jib"),
    ("Yard", "Holiday", "Holiday", "Dock repairs"),
    ("Yard", "The hull is due on", "The hull is due on", "2027-05-07"),
  )
  tab = open_barge()
  tab.click(role(:tab, place))
  tab.click(button)
  tab.type(field, text)
  for width in [820, 1180, 390] {
    tab.resize(width, 900)
    expect tab.value(field) == text and tab.is_focused(field)
  }
}
