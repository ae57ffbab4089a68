// The steel to buy, totaled by week, grade and thickness.
import fields
import icons { Icon }
import extra/data_table { column }
import ../order_sheet { Sheet }
import ../other_tabs
import ../rules/calendar { Day, date_of }
import ../rules/orders { Order }
import ../store
import ../today
import ../words
import ./badges { StatusBadge }
import ./cancel_list { CancelList }
import ./place_order { LeadTimeButton, OrderButton, OrderDialog }
import ./week_chart { WeekChart }

// These are the values that the columns sort and filter by. `index` is the order's place in the
// survey.
data OrderRow {
  index: Int,
  week: Text,
  grade: Text,
  thickness: Text,
  pieces: Text,
  order_by: Int,
  arrive_by: Int,
  kilograms: Int,
  status: Text,
}

pub OrderRow is fields.Fields

table Grouping | label: Str {
  week         | "By week"
  grade        | "By grade"
  thickness    | "By thickness"
}

var grouping = Grouping.week

fn row_for(index: Int, order: Order) -> OrderRow {
  OrderRow {
    index,
    week: words.week(order.heading.week),
    grade: order.heading.grade.label,
    thickness: words.thickness(order.heading.thickness),
    pieces: order.piece_names(),
    order_by: order.order_by(),
    arrive_by: order.arrive_by(),
    kilograms: order.kilograms(),
    status: order.status(today.day).label,
  }
}

pub view OrdersTab() {
  live columns = [
    column("grade", "Grade", filter: true, width: 92),
    column("thickness", "Thickness", width: 110),
    column("week", "Week", hidden: true),
    column("pieces", "For", sortable: false),
    column("order_by", "Order by", width: 96, searchable: false),
    column("arrive_by", "In by", width: 84, searchable: false),
    column("kilograms", "Weight", width: 108, searchable: false),
    column("status", "Status", filter: true, width: 156),
    data_table.actions_column("Mark as ordered"),
  ]
  live all = store.results.orders
  live rows = List.filled_by(@all.size, index => row_for(index, @all[index]))
  live table = data_table.table(@rows, row => "{row.index}", @columns, is_paged: false)

  // This leaves out what the filters hide, so a buyer can send just one grade or this week's
  // orders.
  live shown = @table.matching_rows().map(row => @all[row.index])

  <CancelList/>
  <WeekChart/>
  <OrderDialog/>
  <div class="row">
    <div class="segmented" role="group" aria-label="Totals">
      for choice in Grouping.all {
        <button aria-pressed={@grouping == choice} on.click={@grouping = choice}>
          {choice.label}
        </button>
      }
    </div>
    <data_table.Filter table={@table} field="grade"/>
    <data_table.Filter table={@table} field="status"/>
    <div class="row end">
      for sheet in Sheet.all {
        <button
          disabled={not @shown.any(order => sheet.holds(order))}
          on.click={if other_tabs.catch_up_or_refuse() { sheet.download(@shown) }}
        >
          <Icon name={icons.download}/>{sheet.button}
        </button>
      }
    </div>
  </div>
  <data_table.GroupedTable
    table={@table}
    label="Steel orders"
    class="long in-pane"
    group_by={@grouping.name}
    empty="There's no steel to order until the outline has a piece."
  >
    view cell(row, field) {
      order = @all.get(row.index) else return
      match field {
        "grade" => <b>
          <span class="swatch grade-{order.heading.grade.name}"></span>" {row.grade}"
        </b>
        "pieces" => <span class="muted" data-tip={row.pieces}>{row.pieces}</span>
        "order_by" => <OrderDate day={row.order_by}/>
        "arrive_by" => <OrderDate day={row.arrive_by}/>
        "kilograms" => "{words.exact_tonnes(row.kilograms)}"
        "status" => <div>
          <StatusBadge status={order.status(today.day)}/>
          <LeadTimeButton order={order}/>
        </div>
        "actions" => <OrderButton order={order}/>
        else => "{@table.cell_text(row, field)}"
      }
    }
    view subtotal(group, field) {
      if field == "kilograms" {
        {words.exact_tonnes(@table.rows_at(group.positions).sum(row => row.kilograms))}
      }
    }
  </data_table.GroupedTable>
}

// A week's heading gives the year. Otherwise it goes below, since there's no room beside the date.
view OrderDate(day: Day) {
  <div>
    {words.short_day(day)}
    if @grouping != :week { <small class="muted under">"{date_of(day).year}"</small> }
  </div>
}
