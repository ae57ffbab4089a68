import ./barge { date, day }

const chuseok = Holiday { name: "Chuseok", first: date("2027-09-14"), last: date("2027-09-16") }
const yard = Calendar { holidays: [chuseok] }

fn counted(calendar: Calendar, deadline: Str, count: Size) -> List<Int> {
  calendar.countdown(day(deadline), count).map(it => date_of(it).day)
}

test "counting back passes over weekends and holidays" {
  expect counted(yard, "2027-09-20", 4) == [20, 17, 13, 10]
  expect counted(Calendar { ..yard, works_saturdays: true }, "2027-09-20", 5)
    == [20, 18, 17, 13, 11]
}

test "a deadline on a holiday falls back to the working day before" {
  expect counted(yard, "2027-09-16", 1) == [13]
  expect yard.latest_working_day(day("2027-09-16")) == day("2027-09-13")
}

test "holidays may overlap, be out of order and run into a weekend" {
  extra = Holiday { name: "Extra", first: date("2027-09-13"), last: date("2027-09-15") }
  expect counted(Calendar { holidays: [chuseok, extra] }, "2027-09-17", 2) == [17, 10]
}

test "weeks and weekends agree with the standard library" (when: time.Date) {
  if when.year == 0 { return }  // Its first Monday is before there are any dates.
  expect date_of(week_of(when.day_number())) == when.monday()
  expect Calendar {}.is_working(when.day_number()) == (when.weekday() <= 5)
}

test "a holiday closes the yard from its first day to its last, even on a working Saturday" {
  leap = Holiday { name: "Refit", first: date("2028-02-26"), last: date("2028-03-01") }
  expect counted(Calendar { works_saturdays: true, holidays: [leap] }, "2028-03-05", 4)
    == [4, 3, 2, 25]
}
