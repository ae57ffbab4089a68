// How quantities and dates are written.
import time
import ./rules/calendar { Day, date_of }
import ./rules/mass { Mass }
import ./rules/units { Meters, Thickness }

const weekdays = ["Mon", "Tue", "Wed", "Thu", "Fri", "Sat", "Sun"]

pub fn weight(kilograms: Int) -> Text {
  // In tenths of a tonne, a light piece would seem to weigh nothing.
  if 0 < kilograms < 100 { return "{kilograms} kg" }
  tenths = (kilograms + 50) / 100
  "{(tenths / 10).with_commas()}.{tenths % 10} t"
}

// Orders are given to the kilogram, so that their lines add up to their totals.
pub fn exact_tonnes(kilograms: Int) -> Text {
  "{(kilograms / 1000).with_commas()}.{(kilograms % 1000).zero_pad(3)} t"
}

pub fn thickness(millimeters: Thickness) -> Text {
  if millimeters.units % 10 == 0 { "{millimeters.units / 10} mm" } else { "{millimeters} mm" }
}

pub fn days(count: Int) -> Text { count.with_noun("day", "days") }

pub fn working_days(count: Int) -> Text { count.with_noun("working day", "working days") }

pub fn month(day: Day) -> Text { time.month_names[date_of(day).month - 1].first_bytes(3) }

pub fn short_day(day: Day) -> Text { "{date_of(day).day} {month(day)}" }

// The year and the week's ISO number come first, so that a table puts these in order.
pub fn week(monday: Day) -> Text {
  (year, number) = date_of(monday).iso_week()
  "{year} week {number}, from {short_day(monday)}"
}

pub fn long_day(day: Day) -> Text {
  date = date_of(day)
  "{weekdays[date.weekday() - 1]} {short_day(day)} {date.year}"
}

fn side(y: Meters) -> Text {
  if y > 0 {
    "{y} m to port"
  } else if y < 0 {
    "{y.abs()} m to starboard"
  } else {
    "on the centerline"
  }
}

pub fn center_along(mass: Mass) -> Text {
  if mass.center(:x) is some(x) { "{x} m forward" } else { "None yet" }
}

pub fn center_across(mass: Mass) -> Text {
  (some(y), some(z)) = (mass.center(:y), mass.center(:z)) else return ""
  "{z} m up, {side(y)}"
}

expect weight(1_234_950) == "1,235.0 t" and exact_tonnes(1_234_050) == "1,234.050 t"
expect thickness(12) == "12 mm" and thickness(12.5) == "12.5 mm"
expect long_day(0) == "Thu 1 Jan 1970" and side(-1.5) == "1.50 m to starboard"
