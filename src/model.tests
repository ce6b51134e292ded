// A slow model of stages, credit and totals, written from the rules in README.md. It keeps no
// state: it answers each question by searching all of a user's events.
import ./contest { Verdict }
import ./events { Money }
import ./journey { Stage, Turn }
import ./policy { Percent }
import ./totals { Total }

// The ranges are small, so that ties and the ends of windows come up often.
pub type Tick = Int where 0 <= it <= 15
pub type Ticks = Int where 0 <= it <= 5
pub type Inactivity = Int where 1 <= it <= 4
pub type Priority = Int where -1 <= it <= 1
pub type Name = a | b | c
pub type Person = ann | bob
pub type Kind = view | click | install | session | purchase

// How long a tick is. The model's own times are all in microseconds.
pub table Scale  | micros: Int {
  five_days      | 432_000_000_000
  day            | 86_400_000_000
  ninety_minutes | 5_400_000_000
  second         | 1_000_000
  microsecond    | 1
}

// When the first tick is: in 1970, just before it, in 2027, or in 9999.
pub table Era  | micros: Int {
  epoch        | 0
  before_epoch | -7
  present      | 1_799_367_123_456_789
  far_future   | 253_390_000_000_000_000
}

// The fees and the cap are in cents. Campaigns may share a network.
pub data Terms {
  click_ticks: Ticks,
  view_ticks: Ticks,
  priority: Priority,
  network: Name,
  new_fee: u8,
  win_back_fee: u8,
  percent: Percent,
  share_ticks: Ticks?,
  cap: u8?,
}

pub data Rules { inactivity: Inactivity, terms: [Terms; 3], scale: Scale, era: Era }

// How a file gives a row's time: in UTC, with an offset to either side, or as only its UTC date.
pub type Spelling = utc | ahead | behind | date

pub data Row {
  at: Int,
  person: Person,
  kind: Kind,
  campaign: Name,
  cents: u8,
  spelling: Spelling = :utc,
}

pub fn moment(micros: Int) -> Moment { Moment.epoch() + 1us * micros }

// `from` is the start of the report's period, if it has one.
pub fn is_counted(at: Int, from: Int?) -> Bool { not (from is some(start) and at < start) }

pub fn Rules.time_of(self, tick: Int) -> Int { @era.micros + tick * @scale.micros }

pub fn Rules.network(self, campaign: Name) -> Text { "net-{@terms[Int(campaign)].network.name}" }

pub fn Rules.inactivity_micros(self) -> Int { @inactivity * @scale.micros }

pub fn Rules.window(self, ad: Row) -> Int {
  terms = @terms[Int(ad.campaign)]
  @scale.micros * if ad.kind is :click { terms.click_ticks } else { terms.view_ticks }
}

pub fn Row.is_ad(self) -> Bool { @kind is :view | :click }

fn midnight(at: Int) -> Int { at - at.floor_mod(Scale.day.micros) }

// Gives each row the time that it has once it's been written to a file and read back.
pub fn as_read(rows: [Row]) -> List<Row> {
  written =
    rows.map(row => if row.spelling is :date { Row { ..row, at: midnight(row.at) } } else { row })
  written.map(row => {
    installs = written.filter(other => other.person == row.person and other.kind is :install)
    if row.spelling is :date
        and row.kind is :session | :purchase
        and installs.map(install => install.at).min() is some(first)
        and midnight(first) == row.at {
      Row { ..row, at: first }
    } else {
      row
    }
  })
}

// One person's rows, up to the time of the report.
pub data Model { rules: Rules, rows: List<Row>, now: Int }

fn Model.uses_at(self, at: Int) -> Int {
  [Kind.install, :session].count(kind => @rows.any(row => row.kind == kind and row.at == at))
    + @rows.count(row => row.kind is :purchase and row.at == at)
}

fn Model.use_before(self, at: Int) -> Int? {
  @rows.filter(row => not row.is_ad() and row.at < at).map(row => row.at).max()
}

// Whether they're out of the app just before then: never in it, or away long enough to be dormant.
fn Model.is_away(self, at: Int) -> Bool {
  last = @use_before(at) else return true
  at - last >= @rules.inactivity_micros()
}

fn Model.arrival(self, at: Int) -> Stage? {
  if @uses_at(at) == 0 or not @is_away(at) { return none }
  if @use_before(at) is not none { return :won_back }
  if @rows.any(row => row.kind is :install and row.at == at) { :new } else { :active }
}

fn Model.is_open(self, ad: Row, at: Int) -> Bool { at < ad.at + @rules.window(ad) }

fn Model.next_use(self, at: Int) -> Int? {
  @rows.filter(row => not row.is_ad() and row.at >= at).map(row => row.at).min()
}

fn Model.rank(self, ad: Row) -> (Bool, Int, Int, Int) {
  (ad.kind is :click, @rules.terms[Int(ad.campaign)].priority, ad.at, -Int(ad.campaign))
}

pub fn Model.eligible_ads(self, at: Int) -> List<Row> {
  @rows.filter(ad => ad.is_ad() and @is_away(ad.at) and @next_use(ad.at) == at and @is_open(ad, at))
}

pub fn Model.winner(self, at: Int) -> Row? {
  if @arrival(at) == :active { return none }
  @eligible_ads(at).max_by(ad => @rank(ad))
}

pub fn Model.credit_at(self, at: Int) -> Text? {
  for earlier in reverse @rows.map(row => row.at).filter(earlier => earlier <= at) {
    if @arrival(earlier) is not none { return (try @winner(earlier)).campaign.name }
  }

  none
}

pub fn Model.turns(self) -> List<Turn> {
  var turns = List<Turn>()
  var times =
    (@rows.map(row => row.at) + @rows.map(row => row.at + @rules.inactivity_micros())).sorted()
  times.dedup()
  for n in times.filter(at => at <= @now) {
    if @use_before(n) == n - @rules.inactivity_micros() {
      turns.push(Turn { at: moment(n), stage: :dormant, credit: @credit_at(n - 1) })
    }

    var other_uses = @uses_at(n)
    if @arrival(n) is some(stage) {
      turns.push(Turn { at: moment(n), stage, credit: @credit_at(n) })
      other_uses -= 1
    }

    if other_uses > 0 and turns.last()?.stage != :active {
      turns.push(Turn { at: moment(n), stage: :active, credit: @credit_at(n) })
    }
  }

  turns
}

// `is_repeat` says that an equal ad came earlier.
fn Model.verdict(self, ad: Row, is_repeat: Bool) -> Verdict {
  if not @is_away(ad.at) { return :user_was_active }
  n = @next_use(ad.at) else return if @is_open(ad, @now) { :pending } else { :expired }
  if @arrival(n) == :active { return :already_installed }
  if not @is_open(ad, n) { return :outside_window(moment(n)) }
  winner = @winner(n) else panic("this ad is eligible")
  (own, best) = (@rank(ad), @rank(winner))
  name = winner.campaign.name
  if own.0 != best.0 { return :beaten(moment(n), :view_against_click, name) }
  if own.1 != best.1 { return :beaten(moment(n), :lower_priority, name) }
  if own.2 != best.2 { return :beaten(moment(n), :less_recent, name) }
  if own.3 != best.3 { return :beaten(moment(n), :later_name, name) }
  if is_repeat { :beaten(moment(n), :duplicate, name) } else { :won(moment(n)) }
}

pub fn Model.verdicts(self) -> List<(Text, Verdict)> {
  ads = @rows.filter(row => row.is_ad())
  List.filled_by(ads.size, i => {
    is_repeat = ads[..i].any(earlier => @rank(earlier) == @rank(ads[i]))
    (Text(ads[i].campaign.name), @verdict(ads[i], is_repeat))
  })
}

pub fn Model.rows_from(self, from: Int?) -> List<Row> {
  @rows.filter(row => is_counted(row.at, from))
}

// The rows are in time order, so these are the last of the ads.
pub fn Model.ad_count(self, from: Int?) -> Size { @rows_from(from).count(row => row.is_ad()) }

pub fn Model.purchases(self, from: Int? = none) -> List<(Int, Text?)> {
  @rows_from(from)
    .filter(row => row.kind is :purchase)
    .map(row => (Int(row.cents), @credit_at(row.at)))
}

pub fn Model.dormant_from(self) -> Int? { (try @use_before(@now + 1)) + @rules.inactivity_micros() }

// The ad that would win if the user installed the app now.
pub fn Model.front_runner(self) -> Row? {
  if @uses_at(@now) > 0 { return none }
  @with_install_now().winner(@now)
}

pub fn Model.with_install_now(self) -> Model {
  Model { ..self, rows: @rows + [Row { ..@rows[0], at: @now, kind: :install }] }
}

pub fn Model.reinstalls(self) -> Int {
  instants = Set.of(@rows.filter(row => row.kind is :install).map(row => row.at))
  instants.size - @turns().count(turn => turn.stage is :new)
}

pub fn expected_total(models: [Model], credit: Text?, from: Int? = none) -> Total {
  turns = models
    .flat_map(model => model.turns())
    .filter(turn => turn.credit == credit and is_counted(turn.at.micros(), from))
  purchases =
    models.flat_map(model => model.purchases(from)).filter(purchase => purchase.1 == credit)
  verdicts = models
    .flat_map(model => copy model.verdicts().last_items(model.ad_count(from)))
    .filter(verdict => credit == verdict.0)
  Total {
    new_users: turns.count(turn => turn.stage is :new),
    win_backs: turns.count(turn => turn.stage is :won_back),
    users_held: models
      .filter(model => not model.rows_from(from).is_empty())
      .count(model => model.turns().last() is some(turn) and turn.credit == credit),
    rejected_ads: verdicts.count(verdict => verdict.1 is not :won(_) | :pending),
    purchases: purchases.size,
    revenue: Money.units(purchases.sum(purchase => purchase.0)),
  }
}

// Has a model for each person with an event by `now`.
pub fn models_of(rules: Rules, rows: [Row], now: Int) -> List<Model> {
  past = rows.filter(row => row.at <= now).sorted_by(row => row.at)
  Person.all
    .map(person => Model { rules, rows: past.filter(row => row.person == person), now })
    .filter(model => not model.rows.is_empty())
}

pub fn Model.id(self) -> Text { @rows[0].person.name }
