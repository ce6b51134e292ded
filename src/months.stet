// Calendar months in UTC. A time.YearMonth ends at the year 9999, and an event's time needn't.
import time

pub data Month { year: Int, number: time.Month }

pub Month is Ordered

pub Month is Shown {
  fn text(self) -> Text { "{@year.zero_pad(4)}-{@number.zero_pad(2)}" }
}

// The calendar repeats every 400 years, which is this many microseconds.
const cycle = 146_097 * 86_400_000_000

pub fn Month.containing(at: Moment) -> Month {
  date = time.date(Moment.epoch() + 1us * at.micros().floor_mod(cycle))
  Month { year: date.year + 400 * at.micros().floor_div(cycle), number: date.month }
}
