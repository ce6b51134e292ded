// The stretch of time that a report lists and counts.

// A period has no end of its own, since nothing after the report's time is replayed.
pub type Period = all_time | since(Moment)

pub fn Period.has(self, at: Moment) -> Bool {
  match self {
    :all_time => true
    :since(start) => start <= at
  }
}

// The period starts after the report's time.
pub data StartTooLate {}
