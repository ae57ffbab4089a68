import test_tabs { BrowserTab, role }
import ./driver { mark, open_orders }
import ./rules/barge
import ./rules/units { Id }

with test_tabs

// The rows of the file that a button gives, below its header.
fn download_rows(tab: BrowserTab, button: Str) -> List<Text> {
  tab.click(button)
  file = tab.downloads().last() else panic("nothing was downloaded")
  csv.rows(file.text(), ',')[1..].map(cells => cells.join("|"))
}

test "a placed order is in its own file, and not in the one for the mill" {
  tab = open_orders()
  mark(tab, "16.000 t of A, 12 mm")
  bulkhead = "2027-03-08|AH36|10.0|4000|2027-03-09|2027-04-13||Bulkhead"
  expect download_rows(tab, "Download CSV")
    == ["2027-03-01|A|15.0|20000|2027-03-03|2027-04-02||Deck", bulkhead]
  expect download_rows(tab, "Download placed orders")
    == ["2027-03-08|A|12.0|16000|2027-03-10|2027-04-09|2027-03-01|Keel, Bilge"]

  files = tab.downloads()
  expect files.map(file => file.name) == ["steel-orders.csv", "placed-orders.csv"]
  expect files[0].text().lines()[0] == files[1].text().lines()[0]

  tab.click("Filter by Grade")
  tab.click(role(:checkbox, "AH36"))
  tab.press("escape")
  expect download_rows(tab, "Download CSV") == [bulkhead]
  expect tab.is_disabled("Download placed orders")
}

// The pieces in the file that a button gives. It's disabled just when there would be none.
fn pieces_from(tab: BrowserTab, button: Str) -> List<Text> {
  if tab.is_disabled(button) { return [] }
  rows = download_rows(tab, button)
  expect not rows.is_empty()
  rows
    .flat_map(row => (row.cut_last('|').1 else "").split_text(", ").map(name => "{name}"))
    .sorted()
}

test "whichever pieces are on order, each is in just the file that it belongs in" {
  set_time_limit(120s)
  ordered: List<Id> = each([], [10], [11, 12], [10, 11, 13], [10, 11, 12, 13])

  // On this date, some of them arrive late.
  plan = barge.with_orders(ordered, on: "2027-03-09")
  tab = open_orders(plan)
  for (button, is_placed) in [("Download CSV", false), ("Download placed orders", true)] {
    pieces = plan.hull.pieces().filter(piece => ordered.has(piece.id) == is_placed)
    expect pieces_from(tab, button) == pieces.map(piece => piece.name).sorted()
  }
}
