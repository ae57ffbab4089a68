// The orders as spreadsheets.
import browser
import csv
import ./rules/calendar { date_of }
import ./rules/csv_file
import ./rules/orders { Order }

// The first is the one that goes to the mill.
pub table Sheet | button: Str              | file_name: Str {
  to_order      | "Download CSV"           | "steel-orders.csv"
  placed        | "Download placed orders" | "placed-orders.csv"
}

pub fn Sheet.holds(self, order: Order) -> Bool { order.is_placed() == (self == :placed) }

pub fn Sheet.download(self, orders: [Order]) {
  // Each order is in just one of the two, and one that has been placed isn't in the mill's.
  claim before to_csv(listed) {
    listed == orders.filter(order => (order.heading.ordered_on is none) == (self == :to_order))
  }

  Files.download(File([to_csv(orders.filter(order => @holds(order)))], @file_name))
}

fn to_csv(orders: [Order]) -> Text {
  // Steel that's on order never shares a file with steel that isn't.
  proved require orders.all(order => order.is_placed())
    or not orders.any(order => order.is_placed())

  var sheet = csv.Writer.for_people(',')
  sheet.write_row([
    "Week of", "Grade", "Thickness (mm)", "Weight (kg)", "Order by", "In the yard by", "Ordered on",
    "Pieces",
  ])
  for order in orders {
    heading = order.heading
    sheet.write_row([
      "{date_of(heading.week)}",
      heading.grade.label,
      "{heading.thickness}",
      "{order.kilograms()}",
      "{date_of(order.order_by())}",
      "{date_of(order.arrive_by())}",
      heading.ordered_on.map(date => "{date}") else "",
      order.piece_names(),
    ])
  }

  csv_file.for_excel(sheet.take_text())
}
