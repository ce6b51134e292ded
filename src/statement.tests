import random
import time
import ./model { Row, Rules, moment }
import ./model_charges { MonthRow }
import ./model_generators { ragged_rows, some_start }
import ./model_replay { period_from, policy_for, replay_rows }
import ./samples { day, on, sample_policy }

// Sixteen ticks then take in three or four months, or the microseconds around one month's end.
fn across_months(drawn: Rules) -> List<Rules> {
  [Rules { ..drawn, scale: :five_days }, Rules { ..drawn, scale: :microsecond, era: :before_epoch }]
}

fn statement_at(rules: Rules, rows: [Row], now: Int, from: Int? = none) -> Statement {
  draw_up(policy_for(rules), replay_rows(rules, rows, now).users, period_from(from))
}

fn charges_at(rules: Rules, rows: [Row], now: Int, from: Int? = none) -> List<Charge> {
  charges.list_for(policy_for(rules), replay_rows(rules, rows, now).users, period_from(from))
}

// Has more purchases than the model's rows usually do, so that shares tie and caps fill.
fn spending_rows(rules: Rules, seed: u32) -> List<Row> {
  rows = ragged_rows(rules, seed)
  rows + rows
    .filter(row => not row.is_ad() and row.cents % 2 == 0)
    .map(row => Row { ..row, kind: :purchase, cents: 255 - row.cents })
}

fn expect_bills_match_model(rules: Rules, rows: [Row], now: Int, from: Int?) {
  models = model.models_of(rules, rows, now)
  expect charges_at(rules, rows, now, from).map(
    each => (
      each.at,
      each.user,
      each.campaign,
      each.price.units,
      each.owed.units,
      Text(each.status.name),
    )
  )
    == model_charges.expected_charges(rules, models, from).map(
      each => (each.at, each.user, Text(each.campaign.name), each.price, each.owed, each.status)
    )
  expect statement_at(rules, rows, now, from).lines.map(in_cents)
    == model_charges.expected_statement(rules, models, from)
}

test "the charges and the statement agree with the model" (drawn: Rules, seed: u32) {
  for rules in across_months(drawn) {
    (rows, now) = (spending_rows(rules, seed), rules.time_of(15))
    expect_bills_match_model(rules, rows, now, none)
    expect_bills_match_model(rules, rows, now, some_start(rules, rows, now, seed))
  }
}

fn in_cents(line: Line) -> MonthRow {
  Figures { claimed, new_users, win_backs, revenue, owed } = line.figures
  MonthRow {
    month: line.month.text(),
    network: line.network,
    figures: [claimed, new_users, win_backs, revenue.units, owed.units],
  }
}

test "later events and a later report leave a month that's over alone" (
  drawn: Rules,
  seed: u32,
  other_seed: u32,
) {
  for rules in across_months(drawn) {
    for tick in [7, 15] {
      start = time.date(moment(rules.time_of(tick))).with_day(1).start_of_day()
      past = spending_rows(rules, seed).filter(row => row.at < start.micros())
      future = spending_rows(rules, other_seed).filter(row => row.at >= start.micros())
      closed = statement_at(rules, past, start.micros() - 1).lines
      for now in [start.micros(), rules.time_of(20)] {
        lines = statement_at(rules, future + past, now).lines
        expect lines.filter(line => line.month < Month.containing(start)) == closed
      }
    }
  }
}

test "the order of the events changes no charge or line" (drawn: Rules, seed: u32) {
  for rules in across_months(drawn) {
    (rows, now) = (spending_rows(rules, seed), rules.time_of(15))
    var shuffled = copy rows, rng = random.new(seed)
    rng.shuffle(edit shuffled)
    expect charges_at(rules, shuffled, now) == charges_at(rules, rows, now)
    expect statement_at(rules, shuffled, now) == statement_at(rules, rows, now)
  }
}

test "repeating installs and sessions, in any order, changes no credit, charge or line" (
  drawn: Rules,
  seed: u32,
) {
  for rules in across_months(drawn) {
    (rows, now) = (spending_rows(rules, seed), rules.time_of(15))
    var repeated = copy rows, rng = random.new(seed)
    for row in rows {
      if row.kind is :install | :session { repeated.grow_by(rng.below(3), row) }
    }

    rng.shuffle(edit repeated)
    (once, again) = (replay_rows(rules, rows, now), replay_rows(rules, repeated, now))
    expect again.users.map(user => user.journey.turns) == once.users.map(user => user.journey.turns)
    expect again.totals == once.totals
    expect charges_at(rules, repeated, now) == charges_at(rules, rows, now)
    expect statement_at(rules, repeated, now) == statement_at(rules, rows, now)
  }
}

test "the lines add up to the totals and the charges" (drawn: Rules, seed: u32) {
  for rules in across_months(drawn) {
    (rows, now) = (spending_rows(rules, seed), rules.time_of(15))
    (monthly, total) =
      (statement_at(rules, rows, now), replay_rows(rules, rows, now).totals.overall)
    expect monthly.lines.sum(line => line.figures.new_users) == total.new_users
    expect monthly.lines.sum(line => line.figures.win_backs) == total.win_backs
    expect monthly.lines.sum(line => line.figures.revenue.units) == total.revenue.units
    expect monthly.lines.sum(line => line.figures.owed.units)
      == charges_at(rules, rows, now).sum(charge => charge.owed.units)
  }
}

test "a claim counts at its install, even if the ad was before the period" {
  log = [on(0, :click("search")), on(1, :click("social")), on(2, :install)]
  users = credit.replay(sample_policy(), log, day(3)).users
  expect draw_up(sample_policy(), users, :since(day(2))).overall
    == Figures { claimed: 2, new_users: 1 }
  expect draw_up(sample_policy(), users, :since(day(3))).lines.is_empty()
}
