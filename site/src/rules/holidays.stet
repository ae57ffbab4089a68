// The holidays that a new plan starts with. They're Korea's main public holidays in 2027, with the
// days given in lieu, and a summer shutdown. Several follow the moon, so they're listed by hand.
import time
import ./calendar { Holiday, date_of }

// Each has its name, its first day and how many days it lasts.
const listed: List<(Text, Text, Int)> = [
  ("New Year's Day", "2027-01-01", 1),
  ("Seollal", "2027-02-06", 4),
  ("Independence Movement Day", "2027-03-01", 1),
  ("Labor Day", "2027-05-01", 1),
  ("Children's Day", "2027-05-05", 1),
  ("Buddha's Birthday", "2027-05-13", 1),
  ("Summer shutdown", "2027-08-02", 5),
  ("Liberation Day", "2027-08-15", 2),
  ("Chuseok", "2027-09-14", 3),
  ("Foundation Day", "2027-10-03", 2),
  ("Hangul Day", "2027-10-09", 3),
  ("Christmas", "2027-12-25", 3),
]

pub fn korean() -> List<Holiday> {
  listed.map(((name, start, days)) => {
    first = time.Date.parse(start) else panic("the list has only real dates")
    Holiday { name, first, last: date_of(first.day_number() + days - 1) }
  })
}
