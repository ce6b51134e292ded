// How times are written, in the events file, the command's options and the reports.
import time

// Returns RFC 3339 in UTC, with as much of a fraction as it needs.
pub fn format(moment: Moment) -> Text { time.Timestamp.of(moment).text() }

// A time as an analyst writes it: in RFC 3339, or as a date, which is that whole day in UTC.
pub type When = instant(Moment) | day(time.Date)

pub fn When.start(self) -> Moment {
  match self {
    :instant(moment) => moment
    :day(date) => date.start_of_day()
  }
}

// Returns the last microsecond that it includes.
pub fn When.end(self) -> Moment {
  match self {
    :instant(moment) => moment
    :day(date) => date.start_of_day() + 24h - 1us
  }
}

pub When is Shown {
  fn text(self) -> Text {
    match self {
      :instant(moment) => format(moment)
      :day(date) => "{date}"
    }
  }
}

pub When is FromText {
  misfit = "must be a time such as 2027-01-05T09:30:00Z, or a date"

  fn read(text: Str) -> When? {
    if time.parse(text) is some(moment) { return :instant(moment) }
    :day(try time.Date.parse(text))
  }
}
