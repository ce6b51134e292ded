// Compares the library with a slow model that's written from the rules in README.md. The model
// keeps no state: it answers each question by searching all of a user's events.
import random
import ./contest { Verdict }
import ./credit { Report }
import ./events { Action, Event, Money, Price }
import ./journey { Stage, Turn }
import ./policy { Campaign, Policy, Span }
import ./samples { day }
import ./totals { Total }

// The ranges are small, so that ties and the ends of windows come up often.
type Day = Int where 0 <= it <= 15
type Days = Int where 0 <= it <= 5
type Inactivity = Int where 1 <= it <= 4
type Name = a | b | c
type Person = ann | bob
type Kind = view | click | install | session | purchase

data Terms { click_days: Days, view_days: Days, is_preferred: Bool }
data Rules { inactivity: Inactivity, terms: [Terms; 3] }
data Row { day: Day, person: Person, kind: Kind, campaign: Name, cents: u8 }

fn Row.is_ad(self) -> Bool { @kind is :view | :click }

// One person's rows, up to the day of the report.
data Model { rules: Rules, rows: List<Row>, today: Int }

fn Model.uses_on(self, day: Int) -> Int { @rows.count(row => not row.is_ad() and row.day == day) }

fn Model.use_before(self, day: Int) -> Int? {
  @rows.filter(row => not row.is_ad() and row.day < day).map(row => row.day).max()
}

// Whether they're out of the app as the day begins: never in it, or away for the whole period.
fn Model.is_away(self, day: Int) -> Bool {
  last = @use_before(day) else return true
  day - last >= @rules.inactivity
}

fn Model.arrival(self, day: Int) -> Stage? {
  if @uses_on(day) == 0 or not @is_away(day) { return none }
  if @use_before(day) is not none { return :won_back }
  if @rows.any(row => row.kind is :install and row.day == day) { :new } else { :active }
}

fn Model.is_open(self, ad: Row, day: Int) -> Bool {
  terms = @rules.terms[Int(ad.campaign)]
  day < ad.day + if ad.kind is :click { terms.click_days } else { terms.view_days }
}

fn Model.next_use(self, day: Int) -> Int? {
  @rows.filter(row => not row.is_ad() and row.day >= day).map(row => row.day).min()
}

fn Model.rank(self, ad: Row) -> (Bool, Bool, Int, Int) {
  (ad.kind is :click, @rules.terms[Int(ad.campaign)].is_preferred, ad.day, -Int(ad.campaign))
}

fn Model.winner(self, day: Int) -> Row? {
  if @arrival(day) == :active { return none }
  eligible = @rows.filter(
    ad => ad.is_ad() and @is_away(ad.day) and @next_use(ad.day) == day and @is_open(ad, day)
  )
  eligible.max_by(ad => @rank(ad))
}

fn Model.credit_on(self, day: Int) -> Text? {
  for earlier in reverse 0..=day {
    if @arrival(earlier) is not none { return (try @winner(earlier)).campaign.name }
  }

  none
}

fn Model.turns(self) -> List<Turn> {
  var turns = List<Turn>()
  for n in 0..=@today {
    if @use_before(n) == n - @rules.inactivity {
      turns.push(Turn { at: day(n), stage: :dormant, credit: @credit_on(n - 1) })
    }

    var other_uses = @uses_on(n)
    if @arrival(n) is some(stage) {
      turns.push(Turn { at: day(n), stage, credit: @credit_on(n) })
      other_uses -= 1
    }

    if other_uses > 0 and turns.last()?.stage != :active {
      turns.push(Turn { at: day(n), stage: :active, credit: @credit_on(n) })
    }
  }

  turns
}

// `is_repeat` says that an equal ad came earlier.
fn Model.verdict(self, ad: Row, is_repeat: Bool) -> Verdict {
  if not @is_away(ad.day) { return :user_was_active }
  n = @next_use(ad.day) else return if @is_open(ad, @today) { :pending } else { :expired }
  if @arrival(n) == :active { return :already_installed }
  if not @is_open(ad, n) { return :outside_window(day(n)) }
  winner = @winner(n) else panic("this ad is eligible")
  (own, best) = (@rank(ad), @rank(winner))
  name = winner.campaign.name
  if own.0 != best.0 { return :beaten(day(n), :view_against_click, name) }
  if own.1 != best.1 { return :beaten(day(n), :lower_priority, name) }
  if own.2 != best.2 { return :beaten(day(n), :less_recent, name) }
  if own.3 != best.3 { return :beaten(day(n), :later_name, name) }
  if is_repeat { :beaten(day(n), :duplicate, name) } else { :won(day(n)) }
}

fn Model.verdicts(self) -> List<(Text, Verdict)> {
  ads = @rows.filter(row => row.is_ad())
  List.filled_by(ads.size, i => {
    is_repeat = ads[..i].any(earlier => @rank(earlier) == @rank(ads[i]))
    (Text(ads[i].campaign.name), @verdict(ads[i], is_repeat))
  })
}

fn Model.purchases(self) -> List<(Int, Text?)> {
  @rows.filter(row => row.kind is :purchase).map(row => (Int(row.cents), @credit_on(row.day)))
}

fn expected_total(models: [Model], credit: Text?) -> Total {
  turns = models.flat_map(model => model.turns()).filter(turn => turn.credit == credit)
  purchases = models.flat_map(model => model.purchases()).filter(purchase => purchase.1 == credit)
  verdicts = models.flat_map(model => model.verdicts()).filter(verdict => credit == verdict.0)
  Total {
    new_users: turns.count(turn => turn.stage is :new),
    win_backs: turns.count(turn => turn.stage is :won_back),
    users_held: models.count(model => model.turns().last() is some(turn) and turn.credit == credit),
    rejected_ads: verdicts.count(verdict => verdict.1 is not :won(_) | :pending),
    purchases: purchases.size,
    revenue: Money.units(purchases.sum(purchase => purchase.0)),
  }
}

fn days(n: Int) -> Span { Span { length: 24h * n } }

fn replay_rows(rules: Rules, rows: [Row], today: Int) -> Report {
  campaigns = Map.of(Name.all, name => {
    terms = rules.terms[Int(name)]
    priority = if terms.is_preferred { 1 } else { -1 }
    (
      Text(name.name),
      Campaign {
        network: "n",
        click_window: days(terms.click_days),
        view_window: days(terms.view_days),
        priority,
      },
    )
  })

  log = rows.map(row => {
    action: Action = match row.kind {
      :view => :view(row.campaign.name)
      :click => :click(row.campaign.name)
      :install => :install
      :session => :session
      :purchase => :purchase(Money.units(row.cents))
    }

    Event { at: day(row.day), user: row.person.name, action }
  })

  credit.replay(Policy { inactivity: days(rules.inactivity), campaigns }, log, day(today))
}

fn expect_agreement(rules: Rules, rows: [Row], today: Int) {
  report = replay_rows(rules, rows, today)
  past = rows.filter(row => row.day <= today).sorted_by(row => row.day)
  people = Person.all.filter(person => past.any(row => row.person == person))
  models =
    people.map(person => Model { rules, rows: past.filter(row => row.person == person), today })
  expect report.users.map(user => user.id) == people.map(person => Text(person.name))
  for i, model in models {
    actual = report.users[i].journey
    expect actual.turns == model.turns()
    expect actual.rulings().map(ruling => (ruling.ad.campaign, ruling.verdict)) == model.verdicts()
    expect actual.purchases.map(purchase => (purchase.amount.units, purchase.credit))
      == model.purchases()
    expect actual.dormant_from() == model.use_before(today + 1).map(n => day(n + rules.inactivity))
  }

  for name in Name.all {
    expect report.totals.of(name.name) == expected_total(models, name.name)
  }

  expect report.totals.of(none) == expected_total(models, none)
  expect report.totals.overall.revenue.units
    == past.filter(row => row.kind is :purchase).sum(row => Int(row.cents))
}

test "the library agrees with the model" (rules: Rules, rows: List<Row>, today: Day) {
  expect_agreement(rules, rows, today)
}

// Generated days lean toward the ends of their range, which leaves few lapses and close contests.
test "it agrees on evenly spread events that are mostly ads" (rules: Rules, seed: u32) {
  var rng = random.new(seed)
  rows = List.filled_by(40, _ => Row {
    day: rng.below(16),
    person: Person.all[rng.below(2)],
    kind: Kind.all[rng.below(if rng.below(2) == 0 { 2 } else { 5 })],
    campaign: Name.all[rng.below(3)],
    cents: u8(rng.below(256)),
  })

  expect_agreement(rules, rows, 15)
}

test "shuffling the events changes no credit" (rules: Rules, rows: List<Row>, seed: u32) {
  var shuffled = copy rows, rng = random.new(seed)
  rng.shuffle(edit shuffled)
  (first, second) = (replay_rows(rules, rows, 15), replay_rows(rules, shuffled, 15))
  expect first.totals == second.totals
  expect first.users.map(user => user.journey.turns) == second.users.map(user => user.journey.turns)
}
