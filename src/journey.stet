// Moves one user through new, active, dormant and won back, and keeps the credit at each turn.
import ./contest { Ad, AdKind, Ruling }
import ./events { Event, Price }
import ./policy { Policy }
import ./rules { is_justified, is_orderly }

pub type Stage = new | active | dormant | won_back

// A move into a stage. `credit` is the campaign that's responsible from then on, if any is.
pub data Turn { at: Moment, stage: Stage, credit: Text? }

pub data Purchase { at: Moment, amount: Price, credit: Text? }

pub data UnknownCampaign { name: Text }

pub type Journey {
  inactivity: Duration,
  as_of: Moment,
  pub readonly last_use: Moment? = none,
  pub readonly turns: List<Turn> = [],
  pub readonly purchases: List<Purchase> = [],
  pub readonly reinstalls: Int = 0,
  settled: List<Ruling> = [],
  waiting: List<Ad> = [],  // The ads that will compete for the next install or return.
}

// Returns none for someone who has only seen ads.
pub fn Journey.stage(self) -> Stage? { @turns.last()?.stage }

pub fn Journey.credit(self) -> Text? { (try @turns.last()).credit }

// Returns when the user went dormant, or will if they stay away. Their credit can't change sooner.
pub fn Journey.dormant_from(self) -> Moment? { (try @last_use) + @inactivity }

// Returns the ad that would take the credit if the user installed or came back right now.
pub fn Journey.front_runner(self) -> Ad? { @waiting[try contest.find_winner(@waiting, @as_of)] }

// Returns a ruling on each of the user's views and clicks, in the order of their events.
pub fn Journey.rulings(self) -> List<Ruling> {
  claim result.size == @ad_count()

  unsettled = @waiting.map(ad => Ruling {
    ad,
    verdict: if ad.is_eligible(@as_of) { :pending } else { :expired },
  })

  @settled + unsettled
}

pub spec fn Journey.ad_count(self) -> Int { @settled.size + @waiting.size }

pub spec fn Journey.cents(self) -> Int { @purchases.sum(purchase => purchase.amount.units) }

// Replays one user's events, sorted by `Event.order`, and then lets time pass until `now`.
pub fn follow(policy: Policy, history: [Event], now: Moment) -> Journey {
  require every i in 1..history.size { history[i - 1].at <= history[i].at }
  require every event in history { event.at <= now }

  claim fails == history.any(event => rules.is_unlisted(policy, event))

  // No purchase is lost or counted twice, and no ad goes without a verdict.
  claim if succeeds { result.cents() == history.sum(event => event.cents()) }
  claim if succeeds {
    result.ad_count() == history.count(event => not event.is_use())
  }

  // Nobody is new twice or won back while active, and no credit comes from outside a window.
  claim if succeeds { is_orderly(result.turns) }
  claim if succeeds {
    every turn in result.turns { is_justified(policy, history, turn) }
  }

  var journey = Journey { inactivity: policy.inactivity.length, as_of: now }
  for done, event in history {
    invariant journey.cents() == history[..done].sum(each => each.cents())
    invariant journey.ad_count() == history[..done].count(each => not each.is_use())

    invariant is_orderly(journey.turns)
    invariant (journey.last_use is none) == journey.turns.is_empty()
    invariant every each in history[..done] {
      if each.is_use() { journey.last_use is some(last) and each.at <= last }
    }

    invariant if journey.stage() == :dormant and journey.last_use is some(last) {
      done > 0 and history[done - 1].at - last >= journey.inactivity
    }

    invariant every ad in journey.waiting {
      any each in history { is_from(policy, each, ad) }
    }

    invariant every turn in journey.turns { is_justified(policy, history, turn) }

    journey.pass_time(event.at)
    journey.apply(policy, event)
  }

  journey.pass_time(now)
  journey
}

spec fn is_from(policy: Policy, event: Event, ad: Ad) -> Bool {
  match event.action {
    :view(name) => policy.ad(name, :view, event.at) == ad
    :click(name) => policy.ad(name, :click, event.at) == ad
    else => false
  }
}

fn Journey.pass_time(edit self, now: Moment) {
  last_use = @last_use else return
  if @stage() != :dormant and now - last_use >= @inactivity {
    @turns.push(Turn { at: last_use + @inactivity, stage: :dormant, credit: @credit() })
  }
}

fn Journey.apply(edit self, policy: Policy, event: Event) {
  match event.action {
    :view(campaign) => @see(find_ad(policy, campaign, :view, event.at))
    :click(campaign) => @see(find_ad(policy, campaign, :click, event.at))
    :install => @install(event.at)
    :session => @use_app(event.at)
    :purchase(amount) => {
      // A purchase may itself be the return, and then belongs to whoever won that.
      @use_app(event.at)
      @purchases.push(Purchase { at: event.at, amount, credit: @credit() })
    }
  }
}

fn find_ad(policy: Policy, campaign: Str, kind: AdKind, at: Moment) -> Ad {
  policy.ad(campaign, kind, at) else fail UnknownCampaign { name: campaign }
}

fn Journey.see(edit self, take ad: Ad) {
  match @stage() {
    none | some(:dormant) => @waiting.push(ad)
    some(:new | :active | :won_back) => @settled.push(Ruling { ad, verdict: :user_was_active })
  }
}

fn Journey.install(edit self, at: Moment) {
  if @last_use is none {
    @hold_contest(at, :new)
    @last_use = at
  } else {
    @reinstalls += 1
    @use_app(at)
  }
}

fn Journey.use_app(edit self, at: Moment) {
  match @stage() {
    none => {
      // They installed before the events begin, so none of these ads brought them.
      @settled.append(@waiting.map(ad => Ruling { ad, verdict: :already_installed }))
      @waiting.clear()
      @turns.push(Turn { at, stage: :active, credit: none })
    }
    some(:new | :won_back) => @turns.push(Turn { at, stage: :active, credit: @credit() })
    some(:active) => {}
    some(:dormant) => @hold_contest(at, :won_back)
  }

  @last_use = at
}

fn Journey.hold_contest(edit self, at: Moment, stage: Stage) {
  outcome = contest.judge(@waiting, at)
  @waiting.clear()
  @turns.push(Turn { at, stage, credit: outcome.winner })
  @settled.extend(outcome.rulings)
}
