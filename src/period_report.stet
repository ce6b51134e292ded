// Picks one period's rows out of a replay, for both the library's report and the command's sheets.
import ./contest { Ruling }
import ./credit { User }
import ./events { Event }
import ./journey { Purchase, Turn }
import ./periods { Period }
import ./policy { Policy }
import ./totals { Totals }

// Each claim, turn and purchase comes with its user's id. They go by user, and then by time.
pub data PeriodReport {
  totals: Totals,
  // Those with an event in the period. Their journeys include earlier times too.
  users: List<User>,
  claims: List<(Text, Ruling)>,
  turns: List<(Text, Turn)>,  // Someone can turn dormant here, and not be in `users`.
  purchases: List<(Text, Purchase)>,
}

pub fn replay(policy: Policy, log: [Event], period: Period, as_of: Moment) -> PeriodReport {
  report = credit.replay_for(policy, log, period, as_of)
  claims = claim_rows(report.users, period, (user, rulings) => rulings.map(each => (user.id, each)))
  turns = turn_rows(report.users, period, (user, turn) => (user.id, turn))
  purchases = purchase_rows(report.users, period, (user, purchase) => (user.id, purchase))
  PeriodReport {
    totals: report.totals,
    users: users_in(report.users, period),
    claims,
    turns,
    purchases,
  }
}

pub fn users_in(take users: List<User>, period: Period) -> List<User> {
  users.retain(user => user.journey.has_event_in(period))
  users
}

// `to_rows` gets a user's rulings together, since what's said of one ad can depend on the others.
pub fn claim_rows<Row: Owned>(
  users: [User],
  period: Period,
  to_rows: fn(User, [Ruling]) -> List<Row>,
) -> List<Row> {
  users.flat_map(user => to_rows(user, user.journey.rulings_in(period)))
}

pub fn turn_rows<Row: Owned>(
  users: [User],
  period: Period,
  to_row: fn(User, Turn) -> Row,
) -> List<Row> {
  users.flat_map(user => user.journey.turns_in(period).map(turn => to_row(user, turn)))
}

pub fn purchase_rows<Row: Owned>(
  users: [User],
  period: Period,
  to_row: fn(User, Purchase) -> Row,
) -> List<Row> {
  users.flat_map(user => user.journey.purchases_in(period).map(purchase => to_row(user, purchase)))
}
