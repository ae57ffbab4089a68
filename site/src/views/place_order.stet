// Records that an order has gone to the mill, corrects its lead time, or takes it back.
import icons { Icon }
import widgets/toasts
import ../changes
import ../rules/marking
import ../rules/orders { Order }
import ../rules/units { LeadTime, PlanDate }
import ../today
import ../words
import ./closing { CloseIfEdited }
import ./form_dialog { Buttons, FormDialog }

// The order whose form is open, which is for its lead time if it has been placed.
var subject: Order? = none

fn describe(order: Order) -> Text {
  "{words.exact_tonnes(order.kilograms())} of {order.heading.grade.label}, {words.thickness(order.heading.thickness)}"
}

fn place(order: Order, date: PlanDate) {
  changes.edit_plan(plan => marking.mark_ordered(edit plan, order.piece_ids(), date))
  @subject = none
}

fn correct(order: Order, days: LeadTime) {
  changes.edit_plan(plan => marking.correct_lead_time(edit plan.hull, order.piece_ids(), days))
  @subject = none
}

fn take_back(order: Order) {
  if changes.edit_plan(plan => marking.mark_not_ordered(edit plan.hull, order.piece_ids())) {
    toasts.show("{describe(order)} is back among the steel to order, and listed to cancel.")
  }
}

pub view OrderButton(order: Order) {
  if order.is_placed() {
    <button
      class="ghost icon small"
      aria-label="Mark {describe(order)} as not ordered"
      data-tip="Mark as not ordered"
      on.click={take_back(order)}
    >
      <Icon name={icons.rotate_ccw}/>
    </button>
  } else {
    <button
      class="icon small"
      aria-label="Mark {describe(order)} as ordered"
      data-tip="Mark as ordered"
      on.click={@subject = order}
    >
      <Icon name={icons.check}/>
    </button>
  }
}

pub view LeadTimeButton(order: Order) {
  if order.heading.kept_lead_time is some(days) {
    <button
      class="link note"
      aria-label="Lead time {words.days(days)}, for {describe(order)}"
      data-tip="Correct this order's lead time"
      on.click={@subject = order}
    >
      "Lead time {words.days(days)}"
    </button>
  }
}

pub view OrderDialog() {
  if @subject is some(order) {
    <FormDialog
      title={if order.is_placed() { "Correct the lead time" } else { "Mark as ordered" }}
      on.close={@subject = none}
    >
      <CloseIfEdited on.close={@subject = none}/>
      <p>"{describe(order)}, for {order.piece_names()}."</p>
      if order.heading.kept_lead_time is some(days) {
        <LeadTimeForm order={order} days={days}/>
      } else {
        <DateForm order={order}/>
      }
    </FormDialog>
  }
}

view DateForm(order: Order) {
  <form on.submit={place(order, form)}>
    <label>
      "Ordered on"
      <input name="date" type="date" value="{today.date}" max="{today.date}" required/>
    </label>
    <small class="muted">"The last day to order is {words.long_day(order.order_by())}."</small>
    <Buttons on.cancel={@subject = none}/>
  </form>
}

view LeadTimeForm(order: Order, days: LeadTime) {
  <form autocomplete="off" on.submit={correct(order, form)}>
    <label>
      "Lead time (calendar days)" <input name="days" inputmode="numeric" value="{days}"/>
    </label>
    <small class="muted">
      "This is what the mill promised for this order. It changes no other."
    </small>
    <Buttons on.cancel={@subject = none}/>
  </form>
}
