// Today's date where the person is. It follows the clock, since a tab can stay open overnight.
import locale
import time { Date }

pub var today = read_date()

fn read_date() -> Date { locale.local_date(Clock.now()) else time.date(Clock.now()) }

task follow_the_clock {
  loop {
    await sleep(30s)
    @today = read_date()
  }
}
