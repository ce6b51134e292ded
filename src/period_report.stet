// Picks one period's rows out of a replay, for the library's callers.
import ./contest { Ruling }
import ./credit { User }
import ./events { Event }
import ./journey { Purchase, Turn }
import ./periods { Period }
import ./policy { Policy }
import ./totals { Totals }

// Each claim, turn and purchase comes with its user's id. They go by user, and then by time.
pub data PeriodReport {
  totals: Totals,
  // Those with an event in the period. Their journeys include earlier times too.
  users: List<User>,
  claims: List<(Text, Ruling)>,
  turns: List<(Text, Turn)>,  // Someone can turn dormant here, and not be in `users`.
  purchases: List<(Text, Purchase)>,
}

pub fn replay(policy: Policy, log: [Event], period: Period, as_of: Moment) -> PeriodReport {
  var report = credit.replay_for(policy, log, period, as_of)
  claims =
    report.users.flat_map(user => user.journey.rulings_in(period).map(each => (user.id, each)))
  turns = report.users.flat_map(user => user.journey.turns_in(period).map(each => (user.id, each)))
  purchases =
    report.users.flat_map(user => user.journey.purchases_in(period).map(each => (user.id, each)))
  report.users.retain(user => user.journey.has_event_in(period))
  PeriodReport { totals: report.totals, users: report.users, claims, turns, purchases }
}
