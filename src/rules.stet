// What a user's journey has to satisfy, in terms of the raw events. Only claims use these, and they
// share no logic with the code that they judge.
import ./contest { Ad, AdKind, Ruling, explains }
import ./events { Event, Price }
import ./journey { Purchase, Stage, Turn }
import ./policy { Policy }

// One user's events until `as_of`, in any order, and the policy that they're judged by.
pub spec data History { policy: Policy, events: List<Event>, as_of: Moment }

pub spec fn History.has_use_at(self, at: Moment) -> Bool {
  any event in @events { event.is_use() and event.at == at }
}

pub spec fn History.has_install_at(self, at: Moment) -> Bool {
  any event in @events { event.action is :install and event.at == at }
}

pub spec fn History.is_first_use(self, at: Moment) -> Bool {
  @has_use_at(at) and every event in @events {
    if event.is_use() { at <= event.at }
  }
}

// A user is new only at an install, with no use of the app before it.
pub spec fn History.is_first_install(self, at: Moment) -> Bool {
  @has_install_at(at) and @is_first_use(at)
}

// Whether the user was dormant, or not yet in the app, from `since` until just before `until`.
pub spec fn History.was_away(self, since: Moment, until: Moment) -> Bool {
  every event in @events {
    if event.is_use() and event.at < until { since - event.at >= @policy.inactivity.length }
  }
}

// Whether the user came back at `at`, after using the app and then staying away for the period.
pub spec fn History.is_return(self, at: Moment) -> Bool {
  @has_use_at(at) and @was_away(at, at) and not @is_first_use(at)
}

// Credit is decided at these times, and at no others.
pub spec fn History.is_contest(self, at: Moment) -> Bool { @is_first_install(at) or @is_return(at) }

// Whether the inactivity period ran out at exactly `at`.
pub spec fn History.is_lapse(self, at: Moment) -> Bool {
  @was_away(at, at) and any event in @events {
    event.is_use() and at - event.at == @policy.inactivity.length
  }
}

// One instant's installs are one use, and so are its sessions. Each purchase is a use of its own.
pub spec fn uses_at(events: [Event], at: Moment) -> Int {
  Int(any event in events { event.action is :install and event.at == at })
    + Int(any event in events { event.action is :session and event.at == at })
    + events.count(event => event.action is :purchase(_) and event.at == at)
}

pub spec fn History.has_two_uses_at(self, at: Moment) -> Bool {
  opaque
  uses_at(@events, at) > 1
}

// Whether there's a use at `at` besides any that is a first install or a return.
pub spec fn History.is_ordinary_use(self, at: Moment) -> Bool {
  @has_use_at(at) and (@has_two_uses_at(at) or not @is_contest(at))
}

// A view or a click with its campaign's terms, or none for any other event.
pub spec fn ad_of(policy: Policy, event: Event) -> Ad? {
  (campaign, kind) = match event.action {
    :view(name) => (name, AdKind.view)
    :click(name) => (name, AdKind.click)
    :install | :session | :purchase(_) => return none
  }

  terms = try policy.campaigns.get(campaign)
  window = if kind is :click { terms.click_window } else { terms.view_window }
  Ad { campaign, kind, at: event.at, window: window.length, priority: terms.priority }
}

pub spec fn History.ads(self) -> [Ad] {
  opaque
  @events.filter_map(event => ad_of(@policy, event))
}

spec fn is_open(ad: Ad, at: Moment) -> Bool { 0s <= at - ad.at < ad.window }

// An ad is eligible while its window is open, if the user has been away ever since they saw it.
pub spec fn History.is_eligible(self, ad: Ad, at: Moment) -> Bool {
  is_open(ad, at) and @was_away(ad.at, at)
}

spec fn outranks(ad: Ad, rival: Ad) -> Bool {
  if ad.kind != rival.kind { return ad.kind is :click }
  if ad.priority != rival.priority { return ad.priority > rival.priority }
  if ad.at != rival.at { return ad.at > rival.at }
  ad.campaign < rival.campaign
}

// Whether this ad is eligible at `at`, and none of the user's eligible ads outranks it.
pub spec fn History.is_best(self, ad: Ad, at: Moment) -> Bool {
  @is_eligible(ad, at) and every rival in @ads() {
    if @is_eligible(rival, at) { not outranks(rival, ad) }
  }
}

// Whether `credit` is the campaign with the best ad at `at`, or is none and no ad is eligible.
pub spec fn History.is_earned(self, credit: Text?, at: Moment) -> Bool {
  opaque
  if credit is some(campaign) {
    any ad in @ads() { ad.campaign == campaign and @is_best(ad, at) }
  } else {
    every ad in @ads() { not @is_eligible(ad, at) }
  }
}

// Whether the events justify a turn.
pub spec fn History.is_justified(self, turn: Turn) -> Bool {
  turn.at <= @as_of and match turn.stage {
    :new => @is_first_install(turn.at) and @is_earned(turn.credit, turn.at)
    :won_back => @is_return(turn.at) and @is_earned(turn.credit, turn.at)
    :active => @is_ordinary_use(turn.at)
    :dormant => @is_lapse(turn.at)
  }
}

// Only the first turn can be new, and credit moves only when a dormant user is won back.
spec fn can_follow(turn: Turn, previous: Turn?) -> Bool {
  before =
    previous else return turn.stage is :new or (turn.stage is :active and turn.credit is none)
  before.at <= turn.at and match turn.stage {
    :new => false
    :won_back => before.stage is :dormant
    :active => before.stage is :new | :won_back and turn.credit == before.credit
    :dormant =>
      before.stage is not :dormant and before.at < turn.at and turn.credit == before.credit
  }
}

pub spec fn is_orderly(turns: [Turn]) -> Bool {
  every i in 0..turns.size { can_follow(turns[i], turns.get(i - 1)) }
}

// The turn that's in force once everything at `at` has happened.
pub spec fn turn_at(turns: [Turn], at: Moment) -> Turn? {
  claim if result is some(turn) { turns.has(turn) and turn.at <= at }

  last = try turns.last()
  if last.at <= at { last } else { turn_at(turns[..turns.size - 1], at) }
}

pub spec fn has_turn(turns: [Turn], stage: Stage, at: Moment) -> Bool {
  any turn in turns { turn.stage == stage and turn.at == at }
}

// Whether the user has made each move that the events call for at `at`.
pub spec fn History.has_due_turns(self, turns: [Turn], at: Moment) -> Bool {
  (has_turn(turns, :new, at) or not @is_first_install(at))
    and (has_turn(turns, :dormant, at) or not @is_lapse(at))
    and (has_turn(turns, :won_back, at) or not @is_return(at))
    and (turn_at(turns, at)?.stage == :active or not @is_ordinary_use(at))
}

pub spec fn History.bears_out(self, turns: [Turn]) -> Bool {
  is_orderly(turns) and every turn in turns { @is_justified(turn) }
}

// Whether these are the turns that the events call for, with none added and none left out.
pub spec fn History.calls_for(self, turns: [Turn]) -> Bool {
  @bears_out(turns) and every at: Moment {
    if at <= @as_of { @has_due_turns(turns, at) }
  }
}

pub spec fn sale_of(event: Event) -> (Moment, Price)? {
  if event.action is :purchase(amount) { (event.at, amount) } else { none }
}

pub spec fn sales_in(events: [Event]) -> [(Moment, Price)] {
  events.filter_map(event => sale_of(event))
}

pub spec fn sales_of(purchases: [Purchase]) -> [(Moment, Price)] {
  purchases.map(purchase => (purchase.at, purchase.amount))
}

// Whether each purchase goes to the campaign that has the user's credit at that time.
pub spec fn follow_the_credit(purchases: [Purchase], turns: [Turn]) -> Bool {
  every purchase in purchases {
    turn_at(turns, purchase.at) is some(turn) and purchase.credit == turn.credit
  }
}

// Whether these are the user's purchases, each listed once and credited as the turns say.
pub spec fn History.accounts_for(self, purchases: [Purchase], turns: [Turn]) -> Bool {
  is_permutation(sales_of(purchases), sales_in(@events)) and follow_the_credit(purchases, turns)
}

// Whether the user was away when they saw this ad, and hasn't used the app since.
pub spec fn History.is_unanswered(self, ad: Ad) -> Bool {
  every event in @events {
    if event.is_use() { ad.at - event.at >= @policy.inactivity.length }
  }
}

pub spec fn History.is_pending(self, ad: Ad) -> Bool { @is_unanswered(ad) and is_open(ad, @as_of) }

// Whether the events bear out what a ruling says of its ad.
pub spec fn History.is_true(self, ruling: Ruling) -> Bool {
  opaque
  ad = ruling.ad
  match ruling.verdict {
    :won(turn) => @is_contest(turn) and @is_best(ad, turn)
    :beaten(turn, reason, winner) => @is_contest(turn)
      and @is_eligible(ad, turn)
      and any best in @ads() {
        @is_best(best, turn) and best.campaign == winner and explains(reason, ad, best)
      }
    :outside_window(turn) =>
      @is_contest(turn) and @was_away(ad.at, turn) and turn - ad.at >= ad.window
    :user_was_active => not @was_away(ad.at, ad.at)
    :already_installed => any first in @events {
      ad.at <= first.at and @is_first_use(first.at) and not @has_install_at(first.at)
    }
    :expired => @is_unanswered(ad) and @as_of - ad.at >= ad.window
    :pending => @is_pending(ad)
  }
}

pub spec fn wins_in(rulings: [Ruling]) -> [(Moment, Text)] {
  rulings.filter_map(ruling => if ruling.verdict is :won(turn) {
    (turn, ruling.ad.campaign)
  } else {
    none
  })
}

pub spec fn awards_in(turns: [Turn]) -> [(Moment, Text)] {
  turns.filter_map(turn => if turn.stage is :new | :won_back and turn.credit is some(campaign) {
    (turn.at, campaign)
  } else {
    none
  })
}

// Whether each of the user's ads has one ruling, which is true, and exactly one ad has won each
// time that a campaign took the credit.
pub spec fn History.upholds(self, rulings: [Ruling], turns: [Turn]) -> Bool {
  is_permutation(rulings.map(ruling => ruling.ad), @ads())
    and (every ruling in rulings { @is_true(ruling) })
    and wins_in(rulings) == awards_in(turns)
}

// Whether `leader` is the best of the ads that are pending, or is none and no ad is.
pub spec fn History.is_front_runner(self, leader: Ad?) -> Bool {
  ad = leader else return every other in @ads() { not @is_pending(other) }
  @ads().has(ad) and @is_pending(ad) and every rival in @ads() {
    if @is_pending(rival) { not outranks(rival, ad) }
  }
}

// Whether `from` is one inactivity period after the user's last use, or is none and there's no use.
pub spec fn History.is_dormant_from(self, from: Moment?) -> Bool {
  at = from else return every event in @events { not event.is_use() }
  any last in @events {
    last.is_use() and at == last.at + @policy.inactivity.length and every event in @events {
      if event.is_use() { event.at <= last.at }
    }
  }
}

// Whether `last` is the time of the user's last event, or is none and there are no events.
pub spec fn History.is_last_event(self, last: Moment?) -> Bool {
  opaque
  at = last else return @events.is_empty()
  (any event in @events { event.at == at }) and every event in @events { event.at <= at }
}

// Whether it's an ad for a campaign that the policy doesn't have.
pub spec fn is_unlisted(policy: Policy, event: Event) -> Bool {
  event.action is :view(name) | :click(name) and not policy.campaigns.has(name)
}
