// What a user's turns have to satisfy, in terms of the raw events. Only claims use these, and they
// share no logic with the code that they judge.
import ./events { Event }
import ./journey { Turn }
import ./policy { Policy }

// A user is new only at an install, with no use of the app before it.
spec fn is_first_install(history: [Event], at: Moment) -> Bool {
  (any event in history { event.at == at and event.action is :install })
    and every event in history {
      if event.is_use() { at <= event.at }
    }
}

// Whether the user stayed out of the app for the whole inactivity period before `at`.
spec fn was_away(policy: Policy, history: [Event], at: Moment) -> Bool {
  every event in history {
    if event.is_use() and event.at < at { at - event.at >= policy.inactivity.length }
  }
}

// Whether this is a view or a click of that campaign, and its window is open at `at`.
spec fn supports(policy: Policy, event: Event, campaign: Str, at: Moment) -> Bool {
  terms = policy.campaigns.get(campaign) else return false
  match event.action {
    :view(name) => name == campaign and 0s <= at - event.at < terms.view_window.length
    :click(name) => name == campaign and 0s <= at - event.at < terms.click_window.length
    else => false
  }
}

spec fn is_earned(policy: Policy, history: [Event], turn: Turn) -> Bool {
  campaign = turn.credit else return true
  any event in history { supports(policy, event, campaign, turn.at) }
}

// Whether the events justify a turn.
pub spec fn is_justified(policy: Policy, history: [Event], turn: Turn) -> Bool {
  match turn.stage {
    :new => is_first_install(history, turn.at) and is_earned(policy, history, turn)
    :won_back => was_away(policy, history, turn.at) and is_earned(policy, history, turn)
    :active | :dormant => true
  }
}

// Only the first turn can be new, and credit moves only when a dormant user is won back.
pub spec fn is_orderly(turns: [Turn]) -> Bool {
  every i in 0..turns.size {
    match turns[i].stage {
      :new => i == 0
      :won_back => i > 0 and turns[i - 1].stage is :dormant
      :active | :dormant => turns[i].credit == if i == 0 { none } else { turns[i - 1].credit }
    }
  }
}

// Whether it's an ad for a campaign that the policy doesn't have.
pub spec fn is_unlisted(policy: Policy, event: Event) -> Bool {
  event.action is :view(name) | :click(name) and not policy.campaigns.has(name)
}
