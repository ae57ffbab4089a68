import test_tabs { css, open_tab }
import ./driver { drag, open_barge, outline, select }

with test_tabs

const hull_figures: List<Text> = [
  "40.0 t",
  "4 pieces in 4 stages",
  "9.90 m forward",
  "2.45 m up, 0.20 m to port",
]

test "the outline rolls up weights, and says when each piece's steel is needed" {
  tab = open_barge()
  select(tab, ["Aft block", "Bottom panel"])
  expect outline(tab) == [
    "Barge 40.0 t",
    "Aft block 20.0 t",
    "Bottom panel 16.0 t",
    "Keel 10.0 t 3 Feb",
    "Bilge 6.0 t 3 Feb",
    "Bulkhead 4.0 t 5 Feb",
    "Fore block 20.0 t",
  ]
  expect tab.texts(css("#hull-weight dd, #hull-center dd")) == hull_figures
}

test "dragging a piece changes its date and the lift, but not the hull, and is saved" {
  tab = open_barge()
  select(tab, ["Fore block"])
  drag(tab, "Deck", "Aft block")
  expect tab.texts(css("#hull-weight dd, #hull-center dd")) == hull_figures

  tab.reload()
  select(tab, ["Aft block"])
  expect outline(tab) == [
    "Barge 40.0 t",
    "Aft block Overweight 40.0 t",
    "Bottom panel 16.0 t",
    "Bulkhead 4.0 t 5 Feb",
    "Deck 20.0 t 5 Feb",
    "Fore block 0.0 t",
  ]
}

test "a first visit shows the sample" {
  expect open_tab("/").texts(css(".outline .flagged .name")) == ["H40 cargo block"]
}
