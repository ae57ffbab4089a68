// A bar for each week's orders, in the colors of their grades.
import ../drawing/bars
import ../rules/calendar { Day, week_of }
import ../rules/orders { Order }
import ../store
import ../today
import ../words
import ./marks { GradeKey }

data Week { key monday: Day, orders: List<Order> }

fn Week.kilograms(self) -> Int { @orders.sum(order => order.kilograms()) }

// Weeks with no orders are kept, so that a gap shows as one.
fn weeks_of(all: [Order]) -> List<Week> {
  first = all.first() else return []
  last = all[all.size - 1]
  List.filled_by((last.heading.week - first.heading.week) / 7 + 1, index => {
    monday = first.heading.week + index * 7
    Week { monday, orders: all.filter(order => order.heading.week == monday) }
  })
}

pub view WeekChart() {
  live weeks = weeks_of(store.results.orders)
  live heaviest = @weeks.map(week => week.kilograms()).max() else 1
  live total = @weeks.sum(week => week.kilograms())
  live unplaced =
    store.results.orders.filter(order => not order.is_placed()).sum(order => order.kilograms())

  <section class="weekly card" aria-label="Orders by week">
    <header>
      <h2>"{words.exact_tonnes(@unplaced)} still to order, of {words.exact_tonnes(@total)}"</h2>
      <div><GradeKey/></div>
    </header>
    <ol tabindex="0">
      for week in @weeks { <Bar week={week} heaviest={@heaviest}/> }
    </ol>
    <small class="muted">
      "Each order is in the week that it's due to be placed. Pale ones have been placed."
    </small>
  </section>
}

view Bar(week: Week, heaviest: Int) {
  live heights = bars.slab_heights(week.orders.map(order => order.kilograms()), heaviest)

  <li class.now={week.monday == week_of(today.day)}>
    if week.kilograms() > 0 { <b>{words.weight(week.kilograms())}</b> }
    for index, order in week.orders key index {
      heading = order.heading
      <div
        class="slab grade-{heading.grade.name}"
        class.thin={@heights[index] < 4}
        class.placed={order.is_placed()}
        style.height="{@heights[index]}px"
        data-tip="{heading.grade.label}, {words.thickness(heading.thickness)}: {words.exact_tonnes(order.kilograms())}"
      ></div>
    }
    <span>{words.short_day(week.monday)}</span>
  </li>
}
