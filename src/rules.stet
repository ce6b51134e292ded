// What a user's journey has to satisfy, in terms of the raw events. Only claims use these, and they
// share no logic with the code that they judge.
import ./contest { Ad, AdKind }
import ./events { Event }
import ./journey { Turn }
import ./policy { Policy }

// One user's events until `as_of`, in any order, and the policy that they're judged by.
pub spec data History { policy: Policy, events: List<Event>, as_of: Moment }

pub spec fn History.has_use_at(self, at: Moment) -> Bool {
  any event in @events { event.is_use() and event.at == at }
}

// A user is new only at an install, with no use of the app before it.
pub spec fn History.is_first_install(self, at: Moment) -> Bool {
  (any event in @events { event.at == at and event.action is :install })
    and every event in @events {
      if event.is_use() { at <= event.at }
    }
}

// Whether the user was dormant, or not yet in the app, from `since` until just before `until`.
pub spec fn History.was_away(self, since: Moment, until: Moment) -> Bool {
  every event in @events {
    if event.is_use() and event.at < until { since - event.at >= @policy.inactivity.length }
  }
}

// A view or a click with its campaign's terms, or none for any other event.
pub spec fn ad_of(policy: Policy, event: Event) -> Ad? {
  (campaign, kind) = match event.action {
    :view(name) => (name, AdKind.view)
    :click(name) => (name, AdKind.click)
    :install | :session | :purchase(_) => return none
  }

  terms = try policy.campaigns.get(campaign)
  window = if kind is :click { terms.click_window } else { terms.view_window }
  Ad { campaign, kind, at: event.at, window: window.length, priority: terms.priority }
}

pub spec fn History.ads(self) -> [Ad] {
  opaque
  @events.filter_map(event => ad_of(@policy, event))
}

spec fn is_open(ad: Ad, at: Moment) -> Bool { 0s <= at - ad.at < ad.window }

// An ad is eligible while its window is open, if the user has been away ever since they saw it.
pub spec fn History.is_eligible(self, ad: Ad, at: Moment) -> Bool {
  is_open(ad, at) and @was_away(ad.at, at)
}

spec fn outranks(ad: Ad, rival: Ad) -> Bool {
  if ad.kind != rival.kind { return ad.kind is :click }
  if ad.priority != rival.priority { return ad.priority > rival.priority }
  if ad.at != rival.at { return ad.at > rival.at }
  ad.campaign < rival.campaign
}

// Whether this ad is eligible at `at`, and none of the user's eligible ads outranks it.
pub spec fn History.is_best(self, ad: Ad, at: Moment) -> Bool {
  @is_eligible(ad, at) and every rival in @ads() {
    if @is_eligible(rival, at) { not outranks(rival, ad) }
  }
}

// Whether `credit` is the campaign with the best ad at `at`, or is none and no ad is eligible.
pub spec fn History.is_earned(self, credit: Text?, at: Moment) -> Bool {
  opaque
  if credit is some(campaign) {
    any ad in @ads() { ad.campaign == campaign and @is_best(ad, at) }
  } else {
    every ad in @ads() { not @is_eligible(ad, at) }
  }
}

// Whether the events justify a turn.
pub spec fn History.is_justified(self, turn: Turn) -> Bool {
  turn.at <= @as_of and match turn.stage {
    :new => @is_first_install(turn.at) and @is_earned(turn.credit, turn.at)
    :won_back => @was_away(turn.at, turn.at) and @is_earned(turn.credit, turn.at)
    :active | :dormant => true
  }
}

// Only the first turn can be new, and credit moves only when a dormant user is won back.
pub spec fn is_orderly(turns: [Turn]) -> Bool {
  every i in 0..turns.size {
    match turns[i].stage {
      :new => i == 0
      :won_back => i > 0 and turns[i - 1].stage is :dormant
      :active | :dormant => turns[i].credit == if i == 0 { none } else { turns[i - 1].credit }
    }
  }
}

pub spec fn History.bears_out(self, turns: [Turn]) -> Bool {
  is_orderly(turns) and every turn in turns { @is_justified(turn) }
}

// Whether it's an ad for a campaign that the policy doesn't have.
pub spec fn is_unlisted(policy: Policy, event: Event) -> Bool {
  event.action is :view(name) | :click(name) and not policy.campaigns.has(name)
}
