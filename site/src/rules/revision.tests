import ./barge { date, file_with, imported, with_orders }
import ./marking
import ./outline_reader
import ./outline_rows { rows_of }
import ./outline_writer { to_csv }
import ./sample

fn refusal_of(plan: Plan, text: Str) -> Text {
  _ = imported(plan, text) catch Refusal(refusal) { return refusal.reason }

  ""
}

test "a file that says what the plan does changes nothing, wherever the hull's row is" {
  plan = with_orders([10, 11])
  hull_last = file_with([("Barge,,5,,,,,,\n", "")]) + "\nBarge,,5"
  expect imported(plan, each(Text(barge.file), hull_last)) == plan
}

test "nor does its own download, even if a name has spaces around it" {
  var plan = with_orders([10, 11])
  plan.hull.name = " Barge"
  plan.hull.edit_pieces(piece => Piece { ..piece, name: "{piece.name}\u{a0}" })
  expect imported(plan, to_csv(plan.hull)) == plan
}

test "another hull's file is refused, unless the plan has no pieces" {
  tanker = sample.tanker(date("2027-03-01"))
  reason = refusal_of(tanker, barge.file)
  expect reason.contains("“Barge”") and reason.contains(tanker.hull.name)
  expect reason.contains("start an empty hull")
  expect imported(sample.empty(date("2027-03-01")), barge.file).hull.name == "Barge"
}

test "a part whose kind has changed is a new one" {
  plan = with_orders([12])
  swapped =
    "{barge.file.lines()[0]}\nBarge,,5\nBulkhead,Barge,3\nAft block,Bulkhead,,4000,AH36,10,0,0,0"
  now = imported(plan, swapped).hull
  expect now.stages()[1].lift is none and now.stages()[1].id != 12
  expect now.pieces()[0].ordered_on is none and now.pieces()[0].id != 2
}

// Each pick makes one row, out of so few names, weights and grades that the old and the new meet.
type Small = Int where 0 <= it < 4
data Pick { name: Small, stage: Small, weight: Small, is_stage: Bool, is_b: Bool, is_thick: Bool }

fn file_of(picks: [Pick]) -> Text {
  var stages: List<Text> = ["Barge"], names = Set<Text>(), lines: List<Text> = ["Barge,,5"]
  for pick in picks {
    name = if pick.is_stage {
      ["Aft block", "Bottom panel", "Bow", "Keel"][pick.name]
    } else {
      ["Keel", "Bilge", "Deck", "Hatch"][pick.name]
    }

    if names.has(name) { continue }
    names.add(name)
    kilograms = [5_000, 6_000, 10_000, 20_000][pick.weight]
    steel = "{kilograms},{if pick.is_b { "B" } else { "A" }},{if pick.is_thick { 15 } else { 12 }}"
    facts = if pick.is_stage { "{pick.weight + 1}" } else { ",{steel},{pick.stage},0,0" }
    lines.insert(pick.weight % lines.size, "{name},{stages[pick.stage % stages.size]},{facts}")
    if pick.is_stage { stages.push(name) }
  }

  "{barge.file.lines()[0]}\n{lines.join("\n")}"
}

fn weight_on_order(hull: Stage) -> Int {
  hull.pieces().filter(it => it.ordered_on is not none).sum(it => Int(it.steel.kilograms))
}

test "any revision has just the file's rows, and keeps the lifts and the orders that will do" (
  picks: List<Pick>,
) {
  var was = with_orders([10, 11])
  was.lead_times[:a] = 45
  marking.mark_ordered(edit was, [13], date("2027-02-01"))
  text = file_of(picks)
  now = imported(was, text)

  // It has the file's rows and no others, and each stage has its own in their order.
  (listed, made) = (outline_reader.read(text, was.hull), rows_of(:stage(now.hull)))
  expect made.sorted_by(row => row.joined_in else "")
    == listed.sorted_by(row => row.joined_in else "")
  expect imported(now, text) == now and imported(now, to_csv(now.hull)) == now
  expect Plan { ..now, hull: was.hull } == was

  for stage in now.hull.stages() {
    expect stage.lift == was.hull.stages().first_where(it => it.name == stage.name)?.lift
  }

  for piece in now.hull.pieces() {
    source = was.hull.pieces().first_where(
      it => it.name == piece.name
        and (it.steel.grade, it.steel.thickness) == (piece.steel.grade, piece.steel.thickness)
        and it.steel.kilograms >= piece.steel.kilograms
    )
    expect (piece.ordered_on, piece.kept_lead_time) == (source?.ordered_on, source?.kept_lead_time)
  }

  to_cancel = cancellations.between(was.hull, now.hull)
  expect weight_on_order(now.hull) + to_cancel.sum(line => line.kilograms) == 36_000
  expect Set.of(to_cancel.map(line => line.batch)).size == to_cancel.size
}
