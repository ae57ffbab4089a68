import ./rules/barge { day, file_with, imported, with_orders }
import ./rules/plan { Plan }

fn preview(plan: Plan, text: Str, today: Str = "2027-03-01") -> Preview {
  Preview.between(Survey(plan), Survey(imported(plan, text)), day(today))
}

fn lines(shown: Preview) -> List<Text> {
  Topic.all.flat_map(
    topic => (shown.items.get(topic) else []).map(it => "{topic.name} {it.name}: {it.note}")
  )
}

test "a part can be both moved and changed" {
  text = file_with([("Bilge,Bottom panel,,6000,A,12,6", "Bilge,Aft block,,5999,B,12,6.5")])
  shown = preview(with_orders([10, 11]), text)
  expect lines(shown) == [
    "moved Bilge: Bottom panel → Aft block",
    "changed Bilge: Weight (kg) 6000 → 5999, Grade A → B, X 6.00 → 6.50",
  ]
  expect (shown.weight_before, shown.weight_after, shown.to_cancel) == (40_000, 39_999, 6_000)
}

test "a stage is changed if the parts that it keeps are in another order" {
  keel = "Keel,Bottom panel,,10000,A,12,2,0,0"
  text = "{file_with([(keel, "")])}\n{keel}"
  expect lines(preview(with_orders([]), text))
    == ["changed Bottom panel: Its parts are in another order"]
}

test "a part that changes its kind is removed and added" {
  text = file_with([("Deck,Fore block,,20000,A,15,15,0,4", "Deck,Fore block,2")])
  expect lines(preview(with_orders([]), text))
    == ["added Deck: A stage in Fore block", "removed Deck: 20.0 t in Fore block"]
}

test "a lift is named for its verdict, and not for its loads" {
  expect preview(with_orders([]), file_with([("10000", "9000")])).count(:lifts) == 0
  expect lines(preview(with_orders([]), file_with([("12,2,0,0", "12,-20,0,0")])))[1]
    == "lifts Aft block: Passes → Tips over"
}

test "a piece is named only if it wasn't already overdue, or already late" {
  var plan = with_orders([10, 11])
  plan.due = barge.plan().due
  expect lines(preview(plan, file_with([("Barge,,5", "Barge,,6"), ("6000", "6001")]))) == [
    "changed Barge: Days 5 → 6",
    "changed Bilge: Weight (kg) 6000 → 6001",
    "overdue Bilge: Order by Thu 31 Dec 2026",
  ]
}
