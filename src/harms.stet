// What must never happen in a report. These are worded on the rows that `replay` is given, without
// the terms in rules.stet, so that a mistake in those can't excuse one in the code.
part proofs/harms

import ./credit { User, history_of, replay }
import ./events { Event }
import ./journey { Turn }
import ./policy { Policy }
import ./rules { History, ad_of }

spec fn is_open_click(policy: Policy, event: Event, campaign: Str, at: Moment) -> Bool {
  terms = policy.campaigns.get(campaign) else return false
  event.action is :click(name)
    and name == campaign
    and 0s <= at - event.at < terms.click_window.length
}

spec fn is_open_view(policy: Policy, event: Event, campaign: Str, at: Moment) -> Bool {
  terms = policy.campaigns.get(campaign) else return false
  event.action is :view(name)
    and name == campaign
    and 0s <= at - event.at < terms.view_window.length
}

// Whether it's a click inside its window, by someone who wasn't active then and hasn't been since.
spec fn is_live_click(policy: Policy, log: [Event], click: Event, at: Moment) -> Bool {
  click.action is :click(campaign)
    and is_open_click(policy, click, campaign, at)
    and every use in log {
      if use.user == click.user and use.is_use() and use.at < at {
        click.at - use.at >= policy.inactivity.length
      }
    }
}

spec fn is_won_by_a_click(policy: Policy, log: [Event], id: Text, turn: Turn) -> Bool {
  any click in log {
    click.user == id
      and is_live_click(policy, log, click, turn.at)
      and click.action is :click(campaign)
      and turn.credit == campaign
  }
}

// A campaign wins a user only with a view or a click by that user, inside its window.
pub proof fn no_credit_outside_a_window(
  policy: Policy,
  log: [Event],
  as_of: Moment,
  user: User,
  turn: Turn,
) {
  require replay(policy, log, as_of) returns report and report.users.has(user)
  require user.journey.turns.has(turn), turn.stage is :new | :won_back

  claim if turn.credit is some(campaign) {
    any ad in log {
      ad.user == user.id
        and (is_open_click(policy, ad, campaign, turn.at)
          or is_open_view(policy, ad, campaign, turn.at))
    }
  }

  history_is_from_log(policy, log, as_of, user.id)
  if turn.credit is some(campaign) {
    earned_credit_has_an_open_ad(history_of(policy, log, as_of, user.id), campaign, turn.at)
  }
}

// If a user has an eligible click, the credit goes to a campaign with an eligible click, and never
// to one with only views, or to none.
pub proof fn no_view_beats_a_click(
  policy: Policy,
  log: [Event],
  as_of: Moment,
  user: User,
  turn: Turn,
  click: Event,
) {
  require replay(policy, log, as_of) returns report and report.users.has(user)
  require user.journey.turns.has(turn), turn.stage is :new | :won_back
  require log.has(click), click.user == user.id, is_live_click(policy, log, click, turn.at)

  claim is_won_by_a_click(policy, log, user.id, turn)

  a_live_click_wins(policy, log, as_of, click, turn)
}
