// Compares the library with a slow model that's written from the rules in README.md. The model
// keeps no state: it answers each question by searching all of a user's events.
import random
import ./contest { Verdict }
import ./credit { Report }
import ./events { Action, Event, Money, Price }
import ./journey { Stage, Turn }
import ./periods { Period }
import ./policy { Amount, Campaign, Percent, Policy, Span }
import ./totals { Total }

// The ranges are small, so that ties and the ends of windows come up often.
pub type Tick = Int where 0 <= it <= 15
pub type Ticks = Int where 0 <= it <= 5
pub type Inactivity = Int where 1 <= it <= 4
pub type Priority = Int where -1 <= it <= 1
pub type Name = a | b | c
pub type Person = ann | bob
pub type Kind = view | click | install | session | purchase

// How long a tick is. The model's own times are all in microseconds.
pub table Scale  | micros: Int {
  five_days      | 432_000_000_000
  day            | 86_400_000_000
  ninety_minutes | 5_400_000_000
  second         | 1_000_000
  microsecond    | 1
}

// When the first tick is: in 1970, just before it, in 2027, or in 9999.
pub table Era  | micros: Int {
  epoch        | 0
  before_epoch | -7
  present      | 1_799_367_123_456_789
  far_future   | 253_390_000_000_000_000
}

// The fees and the cap are in cents. Campaigns may share a network.
pub data Terms {
  click_ticks: Ticks,
  view_ticks: Ticks,
  priority: Priority,
  network: Name,
  new_fee: u8,
  win_back_fee: u8,
  percent: Percent,
  share_ticks: Ticks?,
  cap: u8?,
}

pub data Rules { inactivity: Inactivity, terms: [Terms; 3], scale: Scale, era: Era }

// How a file gives a row's time: in UTC, with an offset to either side, or as only its UTC date.
pub type Spelling = utc | ahead | behind | date

pub data Row {
  at: Int,
  person: Person,
  kind: Kind,
  campaign: Name,
  cents: u8,
  spelling: Spelling = :utc,
}

data RowOnTick { tick: Tick, person: Person, kind: Kind, campaign: Name, cents: u8 }

pub fn moment(micros: Int) -> Moment { Moment.epoch() + 1us * micros }

// `from` is the start of the report's period, if it has one.
pub fn is_counted(at: Int, from: Int?) -> Bool { not (from is some(start) and at < start) }

pub fn period_from(from: Int?) -> Period {
  if from is some(start) { :since(moment(start)) } else { :all_time }
}

pub fn Rules.time_of(self, tick: Int) -> Int { @era.micros + tick * @scale.micros }

pub fn Rules.network(self, campaign: Name) -> Text { "net-{@terms[Int(campaign)].network.name}" }

fn Rules.period(self) -> Int { @inactivity * @scale.micros }

pub fn Rules.window(self, ad: Row) -> Int {
  terms = @terms[Int(ad.campaign)]
  @scale.micros * if ad.kind is :click { terms.click_ticks } else { terms.view_ticks }
}

fn Rules.place(self, rows: [RowOnTick]) -> List<Row> {
  rows.map(row => Row {
    at: @time_of(row.tick),
    person: row.person,
    kind: row.kind,
    campaign: row.campaign,
    cents: row.cents,
  })
}

pub fn Row.is_ad(self) -> Bool { @kind is :view | :click }

fn midnight(at: Int) -> Int { at - at.floor_mod(Scale.day.micros) }

// Gives each row the time that it has once it's been written to a file and read back.
pub fn as_read(rows: [Row]) -> List<Row> {
  written =
    rows.map(row => if row.spelling is :date { Row { ..row, at: midnight(row.at) } } else { row })
  written.map(row => {
    installs = written.filter(other => other.person == row.person and other.kind is :install)
    if row.spelling is :date
        and row.kind is :session | :purchase
        and installs.map(install => install.at).min() is some(first)
        and midnight(first) == row.at {
      Row { ..row, at: first }
    } else {
      row
    }
  })
}

// One person's rows, up to the time of the report.
pub data Model { rules: Rules, rows: List<Row>, now: Int }

fn Model.uses_at(self, at: Int) -> Int {
  [Kind.install, :session].count(kind => @rows.any(row => row.kind == kind and row.at == at))
    + @rows.count(row => row.kind is :purchase and row.at == at)
}

fn Model.use_before(self, at: Int) -> Int? {
  @rows.filter(row => not row.is_ad() and row.at < at).map(row => row.at).max()
}

// Whether they're out of the app just before then: never in it, or away for the whole period.
fn Model.is_away(self, at: Int) -> Bool {
  last = @use_before(at) else return true
  at - last >= @rules.period()
}

fn Model.arrival(self, at: Int) -> Stage? {
  if @uses_at(at) == 0 or not @is_away(at) { return none }
  if @use_before(at) is not none { return :won_back }
  if @rows.any(row => row.kind is :install and row.at == at) { :new } else { :active }
}

fn Model.is_open(self, ad: Row, at: Int) -> Bool { at < ad.at + @rules.window(ad) }

fn Model.next_use(self, at: Int) -> Int? {
  @rows.filter(row => not row.is_ad() and row.at >= at).map(row => row.at).min()
}

fn Model.rank(self, ad: Row) -> (Bool, Int, Int, Int) {
  (ad.kind is :click, @rules.terms[Int(ad.campaign)].priority, ad.at, -Int(ad.campaign))
}

pub fn Model.eligible_ads(self, at: Int) -> List<Row> {
  @rows.filter(ad => ad.is_ad() and @is_away(ad.at) and @next_use(ad.at) == at and @is_open(ad, at))
}

pub fn Model.winner(self, at: Int) -> Row? {
  if @arrival(at) == :active { return none }
  @eligible_ads(at).max_by(ad => @rank(ad))
}

pub fn Model.credit_at(self, at: Int) -> Text? {
  for earlier in reverse @rows.map(row => row.at).filter(earlier => earlier <= at) {
    if @arrival(earlier) is not none { return (try @winner(earlier)).campaign.name }
  }

  none
}

pub fn Model.turns(self) -> List<Turn> {
  var turns = List<Turn>()
  var times = (@rows.map(row => row.at) + @rows.map(row => row.at + @rules.period())).sorted()
  times.dedup()
  for n in times.filter(at => at <= @now) {
    if @use_before(n) == n - @rules.period() {
      turns.push(Turn { at: moment(n), stage: :dormant, credit: @credit_at(n - 1) })
    }

    var other_uses = @uses_at(n)
    if @arrival(n) is some(stage) {
      turns.push(Turn { at: moment(n), stage, credit: @credit_at(n) })
      other_uses -= 1
    }

    if other_uses > 0 and turns.last()?.stage != :active {
      turns.push(Turn { at: moment(n), stage: :active, credit: @credit_at(n) })
    }
  }

  turns
}

// `is_repeat` says that an equal ad came earlier.
fn Model.verdict(self, ad: Row, is_repeat: Bool) -> Verdict {
  if not @is_away(ad.at) { return :user_was_active }
  n = @next_use(ad.at) else return if @is_open(ad, @now) { :pending } else { :expired }
  if @arrival(n) == :active { return :already_installed }
  if not @is_open(ad, n) { return :outside_window(moment(n)) }
  winner = @winner(n) else panic("this ad is eligible")
  (own, best) = (@rank(ad), @rank(winner))
  name = winner.campaign.name
  if own.0 != best.0 { return :beaten(moment(n), :view_against_click, name) }
  if own.1 != best.1 { return :beaten(moment(n), :lower_priority, name) }
  if own.2 != best.2 { return :beaten(moment(n), :less_recent, name) }
  if own.3 != best.3 { return :beaten(moment(n), :later_name, name) }
  if is_repeat { :beaten(moment(n), :duplicate, name) } else { :won(moment(n)) }
}

pub fn Model.verdicts(self) -> List<(Text, Verdict)> {
  ads = @rows.filter(row => row.is_ad())
  List.filled_by(ads.size, i => {
    is_repeat = ads[..i].any(earlier => @rank(earlier) == @rank(ads[i]))
    (Text(ads[i].campaign.name), @verdict(ads[i], is_repeat))
  })
}

pub fn Model.rows_from(self, from: Int?) -> List<Row> {
  @rows.filter(row => is_counted(row.at, from))
}

// The rows are in time order, so these are the last of the ads.
pub fn Model.ad_count(self, from: Int?) -> Size { @rows_from(from).count(row => row.is_ad()) }

fn Model.purchases(self, from: Int? = none) -> List<(Int, Text?)> {
  @rows_from(from)
    .filter(row => row.kind is :purchase)
    .map(row => (Int(row.cents), @credit_at(row.at)))
}

pub fn Model.dormant_from(self) -> Int? { (try @use_before(@now + 1)) + @rules.period() }

// The ad that would win if the user installed the app now.
pub fn Model.front_runner(self) -> Row? {
  if @uses_at(@now) > 0 { return none }
  @with_install_now().winner(@now)
}

pub fn Model.with_install_now(self) -> Model {
  Model { ..self, rows: @rows + [Row { ..@rows[0], at: @now, kind: :install }] }
}

fn Model.reinstalls(self) -> Int {
  instants = Set.of(@rows.filter(row => row.kind is :install).map(row => row.at))
  instants.size - @turns().count(turn => turn.stage is :new)
}

pub fn expected_total(models: [Model], credit: Text?, from: Int? = none) -> Total {
  turns = models
    .flat_map(model => model.turns())
    .filter(turn => turn.credit == credit and is_counted(turn.at.micros(), from))
  purchases =
    models.flat_map(model => model.purchases(from)).filter(purchase => purchase.1 == credit)
  verdicts = models
    .flat_map(model => copy model.verdicts().last_items(model.ad_count(from)))
    .filter(verdict => credit == verdict.0)
  Total {
    new_users: turns.count(turn => turn.stage is :new),
    win_backs: turns.count(turn => turn.stage is :won_back),
    users_held: models
      .filter(model => not model.rows_from(from).is_empty())
      .count(model => model.turns().last() is some(turn) and turn.credit == credit),
    rejected_ads: verdicts.count(verdict => verdict.1 is not :won(_) | :pending),
    purchases: purchases.size,
    revenue: Money.units(purchases.sum(purchase => purchase.0)),
  }
}

fn Rules.span(self, ticks: Int) -> Span { Span { length: 1us * (ticks * @scale.micros) } }

fn amount_of(cents: u8) -> Amount { Amount { price: Money.units(cents) } }

pub fn Rules.policy(self) -> Policy {
  campaigns = Map.of(Name.all, name => {
    terms = @terms[Int(name)]
    (
      Text(name.name),
      Campaign {
        network: @network(name),
        click_window: @span(terms.click_ticks),
        view_window: @span(terms.view_ticks),
        priority: terms.priority,
        new_fee: amount_of(terms.new_fee),
        win_back_fee: amount_of(terms.win_back_fee),
        revenue_share: terms.percent,
        share_window: terms.share_ticks.map(ticks => @span(ticks)),
        monthly_cap: terms.cap.map(amount_of),
      },
    )
  })

  Policy { inactivity: @span(@inactivity), campaigns }
}

pub fn replay_rows(rules: Rules, rows: [Row], now: Int, from: Int? = none) -> Report {
  log = rows.map(row => {
    action: Action = match row.kind {
      :view => :view(row.campaign.name)
      :click => :click(row.campaign.name)
      :install => :install
      :session => :session
      :purchase => :purchase(Money.units(row.cents))
    }

    Event { at: moment(row.at), user: row.person.name, action }
  })

  credit.replay_for(rules.policy(), log, period_from(from), moment(now))
}

// Has a model for each person with an event by `now`.
pub fn models_of(rules: Rules, rows: [Row], now: Int) -> List<Model> {
  past = rows.filter(row => row.at <= now).sorted_by(row => row.at)
  Person.all
    .map(person => Model { rules, rows: past.filter(row => row.person == person), now })
    .filter(model => not model.rows.is_empty())
}

pub fn Model.id(self) -> Text { @rows[0].person.name }

fn expect_agreement(rules: Rules, rows: [Row], now: Int) {
  report = replay_rows(rules, rows, now)
  models = models_of(rules, rows, now)
  expect report.users.map(user => user.id) == models.map(model => model.id())
  for i, model in models {
    actual = report.users[i].journey
    expect actual.turns == model.turns()
    expect actual.rulings().map(ruling => (ruling.ad.campaign, ruling.verdict)) == model.verdicts()
    expect actual.purchases.map(purchase => (purchase.amount.units, purchase.credit))
      == model.purchases()
    expect actual.dormant_from() == model.dormant_from().map(moment)
    expect actual.reinstalls == model.reinstalls()
    expect actual.front_runner().map(ad => (ad.campaign, ad.kind.name, ad.at, ad.window_end()))
      == model.front_runner().map(
        ad => (
          Text(ad.campaign.name),
          ad.kind.name,
          moment(ad.at),
          moment(ad.at + rules.window(ad)),
        )
      )
  }

  for name in Name.all {
    expect report.totals.of(name.name) == expected_total(models, name.name)
  }

  expect report.totals.of(none) == expected_total(models, none)
  expect report.totals.overall.revenue.units
    == rows.filter(row => row.kind is :purchase and row.at <= now).sum(row => Int(row.cents))
}

test "the library agrees with the model" (rules: Rules, rows: List<RowOnTick>, now: Tick) {
  expect_agreement(rules, rules.place(rows), rules.time_of(now))
}

// Generated ticks lean toward the ends of their range, which leaves few lapses and close contests.
fn even_rows(rules: Rules, count: Size, edit rng: random.Rng) -> List<Row> {
  List.filled_by(count, _ => Row {
    at: rules.time_of(rng.below(16)),
    person: Person.all[rng.below(2)],
    kind: Kind.all[rng.below(if rng.below(2) == 0 { 2 } else { 5 })],
    campaign: Name.all[rng.below(3)],
    cents: u8(rng.below(256)),
  })
}

test "it agrees on evenly spread events that are mostly ads" (rules: Rules, seed: u32) {
  var rng = random.new(seed)
  expect_agreement(rules, even_rows(rules, 40, edit rng), rules.time_of(15))
}

// Each is on a tick, a microsecond to one side of it, or anywhere before the next.
pub fn ragged_rows(rules: Rules, seed: u32) -> List<Row> {
  var rng = random.new(seed)
  count = 1 + rng.below(30)
  even_rows(rules, count, edit rng).map(row => {
    shifts = [0, -1, 1, rng.below(rules.scale.micros)]
    Row { ..row, at: row.at + shifts[rng.below(4)] }
  })
}

pub fn respelled(rows: [Row], seed: u32) -> List<Row> {
  var rng = random.new(seed ^ 1)
  rows.map(row => Row {
    ..row,
    spelling: if rng.below(3) == 0 { :date } else { Spelling.all[rng.below(3)] },
  })
}

// A start for a period, no later than `now`. It's at an event, or a lapse that could follow it, or
// a microsecond to one side.
pub fn some_start(rules: Rules, rows: [Row], now: Int, seed: u32) -> Int {
  var rng = random.new(~seed)
  at = rows[rng.below(rows.size)].at + rng.below(2) * rules.period()
  min(at + rng.below(3) - 1, now)
}

test "it agrees on events and reports that are between ticks" (rules: Rules, seed: u32, now: Tick) {
  rows = ragged_rows(rules, seed)
  for shift in -1..=1 { expect_agreement(rules, rows, rules.time_of(now) + shift) }

  expect_agreement(rules, rows, rules.time_of(16))
}

test "it agrees on a period's totals" (rules: Rules, seed: u32, tick: Tick) {
  (rows, now) = (ragged_rows(rules, seed), rules.time_of(20 - tick))
  from = some_start(rules, rows, now, seed)
  (all, models) = (replay_rows(rules, rows, now, from).totals, models_of(rules, rows, now))
  for name in Name.all {
    expect all.of(name.name) == expected_total(models, name.name, from)
  }

  expect all.of(none) == expected_total(models, none, from)
  expect all.overall.revenue.units
    == rows
      .filter(row => row.kind is :purchase and from <= row.at <= now)
      .sum(row => Int(row.cents))
}

test "shuffling the events changes no credit" (rules: Rules, rows: List<RowOnTick>, seed: u32) {
  var shuffled = rules.place(rows), rng = random.new(seed)
  rng.shuffle(edit shuffled)
  first = replay_rows(rules, rules.place(rows), rules.time_of(15))
  second = replay_rows(rules, shuffled, rules.time_of(15))
  expect first.totals == second.totals
  expect first.users.map(user => user.journey.turns) == second.users.map(user => user.journey.turns)
}
