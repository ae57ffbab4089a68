// The outline, its moves and the cards beside it.
import test_tabs { becomes_true, css, open_tab, role }
import ./driver { center, drag, hull, open_barge, outline, select }
import ./navigation

with test_tabs

const hull_figures: List<Text> = [
  "40.0 t",
  "4 pieces in 4 stages",
  "9.90 m forward",
  "2.45 m up, 0.20 m to port",
]

test "the outline rolls up weights, and says when each piece's steel is needed" {
  tab = open_barge()
  select(tab, ["Aft block", "Bottom panel"])
  expect outline(tab) == [
    "Barge 40.0 t 27 Jan",
    "Aft block 20.0 t 3 Feb",
    "Bottom panel 16.0 t 3 Feb",
    "Keel 10.0 t 3 Feb",
    "Bilge 6.0 t 3 Feb",
    "Bulkhead 4.0 t 5 Feb",
    "Fore block 20.0 t 27 Jan",
  ]
  expect hull(tab) + center(tab) == hull_figures
}

test "dragging a piece changes its date and the lift, but not the hull, and is saved" {
  tab = open_barge()
  select(tab, ["Fore block"])
  drag(tab, "Deck", "Aft block")
  expect hull(tab) + center(tab) == hull_figures

  tab.reload()
  select(tab, ["Aft block"])
  expect outline(tab) == [
    "Barge 40.0 t 3 Feb",
    "Aft block Overweight 40.0 t 3 Feb",
    "Bottom panel 16.0 t 3 Feb",
    "Bulkhead 4.0 t 5 Feb",
    "Deck 20.0 t 5 Feb",
    "Fore block 0.0 t",
  ]
}

test "a first visit shows the sample, and its hint does what it says" {
  tab = open_tab("/")
  tab.resize(1400, 1000)
  expect tab.texts(css(".outline .flagged .name")) == ["H40 cargo block"]
  expect tab.count(css(".hint")) == 1 and tab.is_visible("Hook B is 2.5 t over.")

  drag(tab, "Collision bulkhead", "F50 bow block")
  expect tab.count(css(".hint")) == 0 and tab.is_visible("12 of 12 pass")
}

test "every tab fits a phone" {
  tab = open_tab("/")
  tab.resize(390, 800)
  for it in navigation.Tab.all {
    tab.click(role(:tab, it.label))
    expect not tab.overflows_horizontally(css("html"))
  }
}

test "a move reports the hooks' loads and the steel's dates, before and after" {
  tab = open_barge()
  select(tab, ["Aft block"])
  drag(tab, "Bulkhead", "Fore block")
  expect tab.is_visible("Moved Bulkhead to Fore block")
  expect tab.texts(css(".impact li")) == [
    "Lift of Aft block Passes Hook A 10.9 → 10.9 t Hook B 10.1 → 6.1 t Hook B has none of this stage's steel under it.",
    "Steel for Bulkhead Overdue In by 5 Feb → 27 Jan Order by 31 Dec → 23 Dec",
  ]
}

test "ungrouping a stage reports that its lift has gone" {
  tab = open_barge()
  select(tab, ["Aft block"])
  tab.click("Ungroup")
  expect tab.texts(css(".impact li"))[0] == "Lift of Aft block No longer checked"
}

test "a move can be undone and redone, and its report goes with it" {
  tab = open_barge()
  select(tab, ["Fore block", "Aft block"])
  before = outline(tab)
  expect tab.is_disabled("Undo")

  drag(tab, "Bottom panel", "Fore block")
  after = outline(tab)
  expect after != before and tab.count(css(".impact")) == 1

  tab.press("ctrl+z")
  expect outline(tab) == before and tab.count(css(".impact")) == 0
  tab.click("Redo")
  expect outline(tab) == after
}

test "a stage can't be dragged into one of its own" {
  tab = open_barge()
  select(tab, ["Aft block"])
  drag(tab, "Aft block", "Bottom panel")
  expect tab.is_disabled("Undo")
}

test "the picture lights up what's selected, and a click on a piece selects it" {
  tab = open_barge()
  select(tab, ["Aft block"])
  expect tab.count(css(".hull .plate")) == 4 and tab.count(css(".hull .plate.dim")) == 1

  tab.click(css(".hull .plate.dim"))
  expect tab.texts(css(".outline [aria-selected=true] .name")) == ["Deck"]
  expect tab.count(css(".hull .plate.dim")) == 3
}

test "a stage's card has its own weight, balance and days" {
  tab = open_barge()
  select(tab, ["Aft block"])
  expect tab.texts(css(".part dd"))[..3] == [
    "20.0 t in 3 pieces",
    "4.80 m forward 0.90 m up, 0.40 m to port",
    "3 working days Wed 10 Feb 2027 to Fri 12 Feb 2027",
  ]
  expect tab.texts(css(".part option")) == ["Barge", "Fore block"]
}

test "a piece's card shows the working behind its dates, and can move it" {
  tab = open_barge()
  select(tab, ["Aft block", "Bottom panel", "Keel"])
  expect tab.texts(css(".part dd"))[..2]
    == ["10,000 kg of grade A, 12 mm", "2.00 m forward 0.00 m up, on the centerline"]
  expect tab.texts(css(".journey li")) == [
    "Mon 4 Jan 2027 Last day to order 30 days of lead time",
    "Wed 3 Feb 2027 Steel must be in the yard",
    "Thu 4 Feb 2027 Bottom panel starts 2 working days",
    "Wed 10 Feb 2027 Aft block starts 3 working days",
    "Mon 15 Feb 2027 Barge starts 5 working days",
    "Fri 19 Feb 2027 The hull is finished",
  ]

  tab.type("Joined in", "Barge")
  expect tab.is_visible("Moved Keel to Barge")
  expect tab.texts(css(".journey .when"))[..2] == ["Wed 13 Jan 2027", "Fri 12 Feb 2027"]
}

test "on a phone, the link to a flagged lift scrolls to it" {
  tab = open_tab("/")
  tab.resize(390, 800)
  tab.click("See H40 cargo block")
  expect becomes_true(2s, () => tab.bounding_box(css(".lift")).y < 400.0)
}
