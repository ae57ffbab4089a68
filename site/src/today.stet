// Today's date where the buyer is.
import locale
import time

pub var date = local_date()
pub live day = Int(@date.day_number())

// A page that's left open overnight has to notice that an order has fallen due.
task follow_the_date {
  loop {
    await sleep(1m)
    @date = local_date()
  }
}

fn local_date() -> time.Date { locale.local_date(Clock.now()) else time.date(Clock.now()) }
