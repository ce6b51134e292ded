// Moves one user through new, active, dormant and won back, and keeps the credit at each turn.
part proofs/journey

import ./contest { Ad, AdKind, Ruling }
import ./events { Event, Price }
import ./periods { Period }
import ./policy { Policy }
import ./rules { History, ad_of, has_turn, turn_at, uses_at }

pub type Stage = new | active | dormant | won_back

// A move into a stage. `credit` is the campaign that's responsible from then on, if any is.
pub data Turn { at: Moment, stage: Stage, credit: Text? }

pub data Purchase { at: Moment, amount: Price, credit: Text? }

pub data UnknownCampaign { name: Text }

pub type Journey {
  inactivity: Duration,
  as_of: Moment,
  internal readonly last_event: Moment?,
  pub readonly last_use: Moment? = none,
  pub readonly turns: List<Turn> = [],
  pub readonly purchases: List<Purchase> = [],
  pub readonly reinstalls: Int = 0,
  settled: List<Ruling> = [],
  waiting: List<Ad> = [],  // The ads that will compete for the next install or return.
}

// Returns none for someone who has only seen ads.
pub fn Journey.stage(self) -> Stage? { @turns.last()?.stage }

pub fn Journey.credit(self) -> Text? { (try @turns.last()).credit }

// Returns when the user went dormant, or will if they stay away. Their credit can't change sooner.
pub fn Journey.dormant_from(self) -> Moment? { (try @last_use) + @inactivity }

// Views and clicks are events too, but turning dormant isn't.
pub fn Journey.has_event_in(self, period: Period) -> Bool {
  @last_event is some(at) and period.has(at)
}

pub fn Journey.turns_in(self, period: Period) -> List<Turn> {
  @turns.filter(turn => period.has(turn.at))
}

pub fn Journey.purchases_in(self, period: Period) -> List<Purchase> {
  @purchases.filter(purchase => period.has(purchase.at))
}

// Returns the ad that would take the credit if the user installed or came back right now.
pub fn Journey.front_runner(self) -> Ad? { @waiting[try contest.find_winner(@waiting, @as_of)] }

// Returns a ruling on each of the user's views and clicks, in the order of their events.
pub fn Journey.rulings(self) -> List<Ruling> {
  claim result.size == @ad_count()
  claim result == @all_rulings()

  @settled + @waiting.map(ad => ruling_so_far(ad, @as_of))
}

// A ruling belongs to the time of its ad, whenever the verdict was reached.
pub fn Journey.rulings_in(self, period: Period) -> List<Ruling> {
  var all = @rulings()
  all.retain(ruling => period.has(ruling.ad.at))
  all
}

// What `rulings` returns, for claims to use.
pub spec fn Journey.all_rulings(self) -> [Ruling] {
  @settled + @waiting.map(ad => ruling_so_far(ad, @as_of))
}

fn ruling_so_far(ad: Ad, as_of: Moment) -> Ruling {
  Ruling { ad, verdict: if ad.is_eligible(as_of) { :pending } else { :expired } }
}

pub spec fn Journey.ad_count(self) -> Int { @settled.size + @waiting.size }

pub spec fn Journey.times_in(self, stage: Stage, period: Period) -> Int {
  @turns.count(turn => period.has(turn.at) and turn.stage == stage)
}

pub spec fn Journey.cents(self) -> Int { @cents_in(:all_time) }

pub spec fn Journey.cents_in(self, period: Period) -> Int {
  @purchases.sum(purchase => purchase.cents_in(period))
}

pub spec fn Purchase.cents_in(self, period: Period) -> Int {
  if period.has(@at) { @amount.units } else { 0 }
}

// Replays one user's events, which may come in any order, and then lets time pass until `now`.
// allow(slow-guard): it goes through the events anyway.
pub fn follow(policy: Policy, log: [Event], now: Moment) -> Journey {
  require every event in log { event.at <= now }

  spec whole = History { policy, events: log, as_of: now }

  claim fails == log.any(event => rules.is_unlisted(policy, event))

  // No purchase is lost or counted twice, and no ad goes without a verdict.
  claim if succeeds { result.cents() == log.sum(event => event.cents()) }
  claim if succeeds { result.ad_count() == log.count(event => not event.is_use()) }

  // The user changes stage exactly when they should, and the best eligible ad takes the credit.
  claim if succeeds { whole.calls_for(result.turns) }

  // Each purchase goes to the campaign that has the credit at its time.
  claim if succeeds { whole.accounts_for(result.purchases, result.turns) }

  // Each view and click has one verdict, and its reason is true.
  claim if succeeds { whole.upholds(result.all_rulings(), result.turns) }

  // It says when the credit can change, and who would take it now.
  claim if succeeds { whole.is_dormant_from(result.dormant_from()) }
  claim if succeeds { whole.is_front_runner(result.front_runner()) }

  claim if succeeds { whole.is_last_event(result.last_event) }

  history: ProofOnly<History> = proof_only(whole)
  ordered = log.sorted_by(event => event.order())
  prove is_replay_order(history, ordered)
  var journey = Journey {
    inactivity: policy.inactivity.length,
    as_of: now,
    last_event: ordered.last()?.at,
  }

  for done, event in ordered {
    invariant journey.agrees_with(history)
    invariant journey.cents() == ordered[..done].sum(each => each.cents())
    invariant rules.sales_of(journey.purchases) == rules.sales_in(ordered[..done])
    invariant journey.ads() == ordered[..done].filter_map(each => ad_of(policy, each))
    invariant journey.ad_count() == ordered[..done].count(each => not each.is_use())
    invariant every each in ordered[..done] { not rules.is_unlisted(policy, each) }
    invariant journey.has_replayed(history, ordered[..done])

    proof repeats_are_adjacent(history, ordered, done)
    if done > 0 and event.repeats(ordered[done - 1]) {
      proof repeat_is_replayed(journey, history, ordered[..done], event)
      prove identical(ordered[..done] + [event], ordered[..done + 1])
      continue
    }

    spec before = journey
    proof next_event_is_reached(journey, history, ordered, done)
    journey.pass_time(event.at, history)
    journey.apply(policy, event, history)
    proof next_event_is_replayed(before, journey, history, ordered[..done], event)
    prove identical(ordered[..done] + [event], ordered[..done + 1])
  }

  proof end_is_reached(journey, history, ordered)
  journey.pass_time(now, history)
  proof no_turn_is_left_out(journey, history)
  proof sorting_loses_nothing(history, ordered)
  proof every_ruling_is_true(journey, history)
  proof front_runner_is_best(journey, history)
  journey
}

fn Journey.pass_time(edit self, now: Moment, history: ProofOnly<History>) {
  proved require @has_reached(history, now)
  claim @is_current(history, now)
  claim if @last_use is some(last) { turn_at(@turns, last) == turn_at(old @turns, last) }

  last_use = @last_use else return
  if @stage() != :dormant and now - last_use >= @inactivity {
    @turns.push(Turn { at: last_use + @inactivity, stage: :dormant, credit: @credit() })
    proof last_turn_leaves_the_past_alone(history, old @turns, @turns, last_use)
  }
}

fn Journey.apply(edit self, policy: Policy, event: Event, history: ProofOnly<History>) {
  proved require identical(policy, history.policy)
  proved require @is_current(history, event.at), @is_ready_for(history, event)

  claim @agrees_with(history)
  claim fails == rules.is_unlisted(policy, event)
  claim if succeeds { @is_a_step_from(old self, policy, event) }
  claim @cents() == (old self).cents() + event.cents()
  claim rules.sales_of(@purchases) == rules.sales_of(old @purchases) + rules.sales_in([event])
  claim @ads() == (old self).ads() + if ad_of(policy, event) is some(ad) { [ad] } else { [] }
  claim if succeeds {
    @ad_count() == (old self).ad_count() + Int(not event.is_use())
  }

  match event.action {
    :view(campaign) => @see(find_ad(policy, campaign, :view, event.at), history)
    :click(campaign) => @see(find_ad(policy, campaign, :click, event.at), history)
    :install => @install(event.at, history)
    :session => @use_app(event.at, history)
    :purchase(amount) => {
      // A purchase may itself be the return, and then belongs to whoever won that.
      @use_app(event.at, history)
      @purchases.push(Purchase { at: event.at, amount, credit: @credit() })
    }
  }
}

fn find_ad(policy: Policy, campaign: Str, kind: AdKind, at: Moment) -> Ad {
  policy.ad(campaign, kind, at) else fail UnknownCampaign { name: campaign }
}

fn Journey.see(edit self, take ad: Ad, history: ProofOnly<History>) {
  proved require @is_current(history, ad.at), @is_ready_for_ad(history, ad)
  claim @agrees_with(history)

  match @stage() {
    none | some(:dormant) => @waiting.push(ad)
    some(:new | :active | :won_back) => @settled.push(Ruling { ad, verdict: :user_was_active })
  }
}

fn Journey.install(edit self, at: Moment, history: ProofOnly<History>) {
  proved require @is_current(history, at),
    @is_ready_for_use(history, at),
    history.has_install_at(at)
  claim @agrees_with(history)

  if @last_use is none {
    @hold_contest(at, :new, history)
  } else {
    @reinstalls += 1
    @use_app(at, history)
  }
}

fn Journey.use_app(edit self, at: Moment, history: ProofOnly<History>) {
  proved require @is_current(history, at), @is_ready_for_use(history, at)
  proved require not @awaits_install(history, at)
  claim @agrees_with(history)

  // Every turn that was due before this use has been made.
  proof no_turn_is_skipped(self, history, at)
  match @stage() {
    none => {
      // They installed before the events begin, so none of these ads brought them.
      prove history.is_first_use(at)
      @settled.append(@waiting.map(ad => Ruling { ad, verdict: :already_installed }))
      @waiting.clear()
      @turns.push(Turn { at, stage: :active, credit: none })
    }
    some(:new | :won_back) => @turns.push(Turn { at, stage: :active, credit: @credit() })
    some(:active) => {}
    some(:dormant) => @hold_contest(at, :won_back, history)
  }

  @last_use = at
  proof last_turn_leaves_the_past_alone(history, old @turns, @turns, at)
}

fn Journey.hold_contest(edit self, at: Moment, stage: Stage, history: ProofOnly<History>) {
  proved require @is_current(history, at), @is_ready_for_use(history, at), @is_away_at(at)
  proved require stage == if @last_use is none { :new } else { :won_back }
  proved require stage is :won_back or history.has_install_at(at)
  claim @agrees_with(history)

  outcome = contest.judge(@waiting, at)
  proof no_turn_is_skipped(self, history, at)
  proof winner_is_best(history, @waiting, at)
  proof contest_rulings_are_true(history, @waiting, at, outcome)
  @waiting.clear()
  @turns.push(Turn { at, stage, credit: outcome.winner })
  @settled.extend(outcome.rulings)
  @last_use = at
  proof last_turn_leaves_the_past_alone(history, old @turns, @turns, at)
}
