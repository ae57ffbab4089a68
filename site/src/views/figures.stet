// The figures for the whole hull, which stay in sight.
import ../navigation
import ../store
import ../today
import ../words

pub view Figures() {
  live whole = store.results.hull().mass

  <dl class="figures">
    <div id="hull-weight">
      <dt>"Finished hull"</dt>
      <dd>{words.weight(@whole.kilograms)}</dd>
      <dd>
        "{store.results.needs.size.with_noun("piece", "pieces")} in {store.results.jobs.size.with_noun("stage", "stages")}"
      </dd>
    </div>
    <div id="hull-center">
      <dt>"Center of gravity"</dt>
      <dd>{words.center_along(@whole)}</dd>
      <dd>{words.center_across(@whole)}</dd>
    </div>
    <LiftFigure/>
    <OrderFigure/>
    <CancelFigure/>
  </dl>
}

view LiftFigure() {
  live count = store.results.jobs.count(job => job.hoist is not none)
  live flagged = store.results.jobs.filter(job => job.is_flagged())

  <div id="lift-count" class.alarm={not @flagged.is_empty()}>
    <dt>"Crane lifts"</dt>
    if @flagged.first() is some(job) {
      <dd>"{@flagged.size} of {@count} flagged"</dd>
      <dd>
        <button class="link" on.click={navigation.show_part(job.stage.id)}>
          "See {job.stage.name}"
        </button>
      </dd>
    } else if @count == 0 {
      <dd>"None yet"</dd>
    } else {
      <dd>"{@count} of {@count} pass"</dd>
      <dd>"Every hook is within its limit"</dd>
    }
  </div>
}

view OrderFigure() {
  live unplaced = store.results.orders.filter(order => not order.is_placed())
  live next = @unplaced.min_by(order => order.order_by())
  live problems = store.results.orders.count(order => order.status(today.day).is_problem)

  <div id="next-order" class.alarm={@problems > 0}>
    <dt>"Next steel order"</dt>
    <dd>
      if @next is some(order) { {words.long_day(order.order_by())} } else { "None to place" }
    </dd>
    <dd>
      if @problems > 0 {
        <button class="link" on.click={navigation.jump_to(:orders)}>
          "{@problems.with_noun("order", "orders")} overdue or late"
        </button>
      } else if @next is some(first) {
        due = @unplaced.filter(order => order.heading.week == first.heading.week)
        "{words.weight(due.sum(order => order.kilograms()))} due that week"
      }
    </dd>
  </div>
}

view CancelFigure() {
  live count = store.current.to_cancel.size

  if @count > 0 {
    <div id="cancel-count" class="alarm">
      <dt>"Steel to cancel"</dt>
      <dd>"{@count.with_noun("line", "lines")} waiting"</dd>
      <dd>
        <button class="link" on.click={navigation.jump_to(:orders)}>"See what to cancel"</button>
      </dd>
    </div>
  }
}
