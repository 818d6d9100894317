// The scenes' calendar, which starts on 2027-03-01.
import time { Date }
import server/scenarios { kill, start, wait }

pub fn first_day() -> Date { Date.of(2027, 3, 1) else panic("that's a date") }

pub fn day_at(offset: Int) -> Text {
  "{first_day().plus_days(offset) else panic("it's within a few years")}"
}

// Time passes quickest while the server is off.
pub fn skip_days(days: Int) {
  kill()
  wait(24h * days)
  start([])
}
