// Records that an order has gone to the mill, or takes that back.
import icons { Icon }
import widgets/toasts
import ../rules/orders { Order }
import ../rules/units { PlanDate }
import ../store
import ../words
import ./form_dialog { Buttons, FormDialog }

var placing: Order? = none

// What the form describes would be out of date if another tab changed the plan.
task close_when_stale {
  restart on store.current

  @placing = none
}

fn describe(order: Order) -> Text {
  "{words.exact_tonnes(order.kilograms())} of {order.heading.grade.label}, {words.thickness(order.heading.thickness)}"
}

fn place(order: Order, date: PlanDate) {
  store.change(plan => orders.place(edit plan, order.piece_ids(), date))
  @placing = none
}

fn take_back(order: Order) {
  if store.change(plan => orders.cancel(edit plan.hull, order.piece_ids())) {
    toasts.show("{describe(order)} is back among the steel to order.")
  }
}

pub view OrderButton(order: Order) {
  if order.is_placed() {
    <button
      class="ghost icon small"
      aria-label="Mark {describe(order)} as not ordered"
      data-tip="Mark as not ordered"
      on.click={take_back(order)}
    >
      <Icon name={icons.rotate_ccw}/>
    </button>
  } else {
    <button
      class="icon small"
      aria-label="Mark {describe(order)} as ordered"
      data-tip="Mark as ordered"
      on.click={@placing = order}
    >
      <Icon name={icons.check}/>
    </button>
  }
}

pub view PlaceOrderDialog() {
  if @placing is some(order) {
    <FormDialog title="Mark as ordered" on.close={@placing = none}>
      <form on.submit={place(order, form)}>
        <p>"{describe(order)}, for {order.piece_names()}."</p>
        <label>
          "Ordered on"
          <input
            name="date"
            type="date"
            value="{store.date_today}"
            max="{store.date_today}"
            required
          />
        </label>
        <small class="muted">"The last day to order is {words.long_day(order.order_by())}."</small>
        <Buttons on.cancel={@placing = none}/>
      </form>
    </FormDialog>
  }
}
