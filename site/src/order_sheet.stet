// The orders as a spreadsheet.
import csv
import ./rules/calendar { date_of }
import ./rules/orders { Order }

pub fn to_csv(orders: [Order]) -> Text {
  // Steel that's on order never shares a file with steel that isn't.
  proved require orders.all(order => order.is_placed())
    or not orders.any(order => order.is_placed())

  var sheet = csv.Writer.for_people(',')
  sheet.write_row([
    "Week of", "Grade", "Thickness (mm)", "Weight (kg)", "Order by", "In the yard by", "Ordered on",
    "Pieces",
  ])
  for order in orders {
    heading = order.heading
    sheet.write_row([
      "{date_of(heading.week)}",
      heading.grade.label,
      "{heading.thickness}",
      "{order.kilograms()}",
      "{date_of(order.order_by())}",
      "{date_of(order.arrive_by())}",
      heading.ordered_on.map(date => "{date}") else "",
      order.piece_names(),
    ])
  }

  // Without this mark, Excel garbles names in Korean.
  "\u{feff}{sheet.take_text()}"
}
