// Compares the library's journeys and totals with the slow model's.
import random
import ./model { Name, Row, Rules, Tick, expected_total, models_of, moment }
import ./model_generators { RowOnTick, even_rows, placed_rows, ragged_rows, some_start }
import ./model_replay { replay_rows }

fn expect_replay_matches_model(rules: Rules, rows: [Row], now: Int) {
  report = replay_rows(rules, rows, now)
  models = models_of(rules, rows, now)
  expect report.users.map(user => user.id) == models.map(model => model.id())
  for i, model in models {
    actual = report.users[i].journey
    expect actual.turns == model.turns()
    expect actual.rulings().map(ruling => (ruling.ad.campaign, ruling.verdict)) == model.verdicts()
    expect actual.purchases.map(purchase => (purchase.amount.units, purchase.credit))
      == model.purchases()
    expect actual.dormant_from() == model.dormant_from().map(moment)
    expect actual.reinstalls == model.reinstalls()
    expect actual.front_runner().map(ad => (ad.campaign, ad.kind.name, ad.at, ad.window_end()))
      == model.front_runner().map(
        ad => (
          Text(ad.campaign.name),
          ad.kind.name,
          moment(ad.at),
          moment(ad.at + rules.window(ad)),
        )
      )
  }

  for name in Name.all {
    expect report.totals.of(name.name) == expected_total(models, name.name)
  }

  expect report.totals.of(none) == expected_total(models, none)
  expect report.totals.overall.revenue.units
    == rows.filter(row => row.kind is :purchase and row.at <= now).sum(row => Int(row.cents))
}

test "the library agrees with the model" (rules: Rules, rows: List<RowOnTick>, now: Tick) {
  expect_replay_matches_model(rules, placed_rows(rules, rows), rules.time_of(now))
}

test "it agrees on evenly spread events that are mostly ads" (rules: Rules, seed: u32) {
  var rng = random.new(seed)
  expect_replay_matches_model(rules, even_rows(rules, 40, edit rng), rules.time_of(15))
}

test "it agrees on events and reports that are between ticks" (rules: Rules, seed: u32, now: Tick) {
  rows = ragged_rows(rules, seed)
  for shift in -1..=1 {
    expect_replay_matches_model(rules, rows, rules.time_of(now) + shift)
  }

  expect_replay_matches_model(rules, rows, rules.time_of(16))
}

test "it agrees on a period's totals" (rules: Rules, seed: u32, tick: Tick) {
  (rows, now) = (ragged_rows(rules, seed), rules.time_of(20 - tick))
  from = some_start(rules, rows, now, seed)
  (all, models) = (replay_rows(rules, rows, now, from).totals, models_of(rules, rows, now))
  for name in Name.all {
    expect all.of(name.name) == expected_total(models, name.name, from)
  }

  expect all.of(none) == expected_total(models, none, from)
  expect all.overall.revenue.units
    == rows
      .filter(row => row.kind is :purchase and from <= row.at <= now)
      .sum(row => Int(row.cents))
}

test "shuffling the events changes no credit" (rules: Rules, rows: List<RowOnTick>, seed: u32) {
  var shuffled = placed_rows(rules, rows), rng = random.new(seed)
  rng.shuffle(edit shuffled)
  first = replay_rows(rules, placed_rows(rules, rows), rules.time_of(15))
  second = replay_rows(rules, shuffled, rules.time_of(15))
  expect first.totals == second.totals
  expect first.users.map(user => user.journey.turns) == second.users.map(user => user.journey.turns)
}
