// What an import would do, in the buyer's words.
import ./rules/calendar { Day }
import ./rules/cancellations
import ./rules/orders { status_of }
import ./rules/outline_rows { Column, Row, cell, rows_of }
import ./rules/survey { Survey }
import ./words

pub table Topic | label: Str       | title: Str                              | is_warning: Bool {
  added         | "Added"          | "Parts added"                           | false
  removed       | "Removed"        | "Parts removed"                         | false
  moved         | "Moved"          | "Parts moved to another stage"          | false
  changed       | "Changed"        | "Parts otherwise changed"               | false
  lifts         | "Lifts affected" | "Lifts that go, or get another verdict" | true
  overdue       | "Become overdue" | "Pieces that become overdue"            | true
  late          | "Become late"    | "Pieces that will arrive late"          | true
}

pub data Item { name: Text, note: Text }

// The weights are in kilograms.
pub data Preview {
  weight_before: Int,
  weight_after: Int,
  to_cancel: Int,
  items: Map<Topic, List<Item>> = Map(),
}

pub fn Preview.between(before: Survey, after: Survey, today: Day) -> Preview {
  (was, now) = (before.hull(), after.hull())
  var preview = Preview {
    weight_before: was.mass.kilograms,
    weight_after: now.mass.kilograms,
    to_cancel: cancellations.between(was.stage, now.stage).sum(line => line.kilograms),
  }

  preview.compare_parts(rows_of(:stage(was.stage)), rows_of(:stage(now.stage)))
  preview.compare_lifts(before, after)
  preview.compare_dates(before, after, today)
  preview
}

pub fn Preview.count(self, topic: Topic) -> Int { @items.get(topic)?.size else 0 }

fn Preview.add(edit self, topic: Topic, name: Str, note: Str) {
  @items.get_or_insert(topic, []).push(Item { name, note })
}

// A part goes by its name, and whether it's a stage.
type Identity = (Text, Bool)

fn identity(row: Row) -> Identity { (row.name, row.entry is :stage(_)) }

fn Preview.compare_parts(edit self, was: [Row], now: [Row]) {
  (old_rows, new_rows) = (by_identity(was), by_identity(now))
  (old_order, new_order) = (parts_that_stay(was, new_rows), parts_that_stay(now, old_rows))
  for row in was {
    if not new_rows.has(identity(row)) { @add(:removed, row.name, describe(row)) }
  }

  for row in now {
    earlier = old_rows.get(identity(row)) else {
      @add(:added, row.name, describe(row))
      continue
    }

    if earlier.joined_in != row.joined_in {
      @add(:moved, row.name, "{earlier.joined_in else "The top"} → {row.joined_in else "the top"}")
    }

    var changes = changed_cells(earlier, row)
    if old_order.get(row.name) != new_order.get(row.name) {
      changes.push("Its parts are in another order")
    }

    if not changes.is_empty() { @add(:changed, row.name, changes.join(", ")) }
  }
}

fn by_identity(all: [Row]) -> Map<Identity, Row> { Map.of(all, row => (identity(row), row)) }

// For each stage, those of its parts that it has in the other outline too.
fn parts_that_stay(all: [Row], other: Map<Identity, Row>) -> Map<Text, List<Text>> {
  var parts = Map<Text, List<Text>>()
  for row in all {
    if row.joined_in is some(stage) and other.get(identity(row))?.joined_in == stage {
      parts.get_or_insert(stage, []).push(row.name)
    }
  }

  parts
}

fn changed_cells(was: Row, now: Row) -> List<Text> {
  if was.entry == now.entry { return [] }
  Column.all
    .filter(column => column != :joined_in and cell(was, column) != cell(now, column))
    .map(column => "{column.heading} {cell(was, column)} → {cell(now, column)}")
}

fn describe(row: Row) -> Text {
  stage = row.joined_in else return "The hull"
  match row.entry {
    :stage(_) => "A stage in {stage}"
    :piece(steel, _, _) => "{words.weight(steel.kilograms)} in {stage}"
  }
}

fn Preview.compare_lifts(edit self, before: Survey, after: Survey) {
  verdicts = Map.of(after.jobs, job => (job.stage.id, job.hoist?.check.verdict))
  for job in before.jobs {
    was = job.hoist?.check.verdict else continue
    now = verdicts.get(job.stage.id) else none
    if now != was {
      @add(
        :lifts,
        job.stage.name,
        "{was.label} → {now?.label else "No lift, as its stage is removed"}",
      )
    }
  }
}

fn Preview.compare_dates(edit self, before: Survey, after: Survey, today: Day) {
  statuses = Map.of(before.needs, need => (need.piece.id, status_of(need, today)))
  for need in after.needs {
    status = status_of(need, today)
    if not status.is_problem or statuses.get(need.piece.id) == status { continue }
    if need.expected() is some(arrival) {
      note = "Comes {words.long_day(arrival)}, needed by {words.long_day(need.arrive_by)}"
      @add(:late, need.piece.name, note)
    } else {
      @add(:overdue, need.piece.name, "Order by {words.long_day(need.order_by)}")
    }
  }
}
