// What must never happen to a user's credit, to a bill, or to a report on one period, in that
// order. These are worded on the events that go in and the rows that come out. They don't use
// rules.stet's account of eligibility, rank and stages, or charge_rules.stet's account of caps, so
// a mistake there can't excuse the code.
part proofs/harms, proofs/periods

import ./charges
import ./contest { Ad }
import ./credit { User, history_of, replay, replay_for }
import ./events { Event }
import ./journey { Journey, Purchase, Turn }
import ./months { Month }
import ./periods { Period }
import ./policy { Policy }
import ./rules { History, ad_of, turn_at }
import ./statement
import ./totals { Figure, contribution }

spec fn is_open_click(policy: Policy, event: Event, campaign: Str, at: Moment) -> Bool {
  terms = policy.campaigns.get(campaign) else return false
  event.action is :click(name)
    and name == campaign
    and 0s <= at - event.at < terms.click_window.length
}

spec fn is_open_view(policy: Policy, event: Event, campaign: Str, at: Moment) -> Bool {
  terms = policy.campaigns.get(campaign) else return false
  event.action is :view(name)
    and name == campaign
    and 0s <= at - event.at < terms.view_window.length
}

// Whether it's a click inside its window, by someone who wasn't active then and hasn't been since.
spec fn is_live_click(policy: Policy, log: [Event], click: Event, at: Moment) -> Bool {
  click.action is :click(campaign)
    and is_open_click(policy, click, campaign, at)
    and every use in log {
      if use.user == click.user and use.is_use() and use.at < at {
        click.at - use.at >= policy.inactivity.length
      }
    }
}

spec fn is_won_by_a_click(policy: Policy, log: [Event], id: Text, turn: Turn) -> Bool {
  any click in log {
    click.user == id
      and is_live_click(policy, log, click, turn.at)
      and click.action is :click(campaign)
      and turn.credit == campaign
  }
}

spec fn credit_at(turns: [Turn], at: Moment) -> Text? { (try turn_at(turns, at)).credit }

spec fn have_same_rows(first: [Event], second: [Event]) -> Bool {
  (every event in first { second.has(event) }) and every event in second { first.has(event) }
}

// A campaign wins a user only with a view or a click by that user, inside its window.
pub proof fn no_credit_outside_a_window(
  policy: Policy,
  log: [Event],
  as_of: Moment,
  user: User,
  turn: Turn,
) {
  require replay(policy, log, as_of) returns report and report.users.has(user)
  require user.journey.turns.has(turn), turn.stage is :new | :won_back

  claim if turn.credit is some(campaign) {
    any ad in log {
      ad.user == user.id
        and (is_open_click(policy, ad, campaign, turn.at)
          or is_open_view(policy, ad, campaign, turn.at))
    }
  }

  history_is_from_log(policy, log, as_of, user.id)
  if turn.credit is some(campaign) {
    earned_credit_has_an_open_ad(history_of(policy, log, as_of, user.id), campaign, turn.at)
  }
}

// If a user has an eligible click, the credit goes to a campaign with an eligible click, and never
// to one with only views, or to none.
pub proof fn no_view_beats_a_click(
  policy: Policy,
  log: [Event],
  as_of: Moment,
  user: User,
  turn: Turn,
  click: Event,
) {
  require replay(policy, log, as_of) returns report and report.users.has(user)
  require user.journey.turns.has(turn), turn.stage is :new | :won_back
  require log.has(click), click.user == user.id, is_live_click(policy, log, click, turn.at)

  claim is_won_by_a_click(policy, log, user.id, turn)

  a_live_click_wins(policy, log, as_of, click, turn)
}

// Nobody is new twice, or new after any use of the app, however often they reinstall.
pub proof fn no_reinstall_is_new(policy: Policy, log: [Event], as_of: Moment, user: User, i: Size) {
  require replay(policy, log, as_of) returns report and report.users.has(user)
  require i < user.journey.turns.size, user.journey.turns[i].stage is :new

  claim i == 0
  claim every use in log {
    if use.user == user.id and use.is_use() { user.journey.turns[i].at <= use.at }
  }

  history_is_from_log(policy, log, as_of, user.id)
}

// For the inactivity period after any use of the app, nobody is won back or changes campaign.
pub proof fn no_active_user_is_won_back(
  policy: Policy,
  log: [Event],
  as_of: Moment,
  user: User,
  use: Event,
) {
  require replay(policy, log, as_of) returns report and report.users.has(user)
  require log.has(use), use.user == user.id, use.is_use()

  spec turns = user.journey.turns
  claim every i in 0..turns.size {
    if 0s < turns[i].at - use.at < policy.inactivity.length {
      turns[i].stage is :active and i > 0 and turns[i].credit == turns[i - 1].credit
    }
  }

  if use.at <= as_of {
    first_turn_is_no_later(history_of(policy, log, as_of, user.id), turns, use.at)
  }
}

// Turning active makes a fee due, and no number of copies of one install or session can do it. At
// the instant of an install or a return, it takes a purchase, or both an install and a session.
pub proof fn no_repeated_row_turns_a_user_active(
  policy: Policy,
  log: [Event],
  as_of: Moment,
  user: User,
  arrival: Turn,
  turn: Turn,
) {
  require replay(policy, log, as_of) returns report and report.users.has(user)
  require user.journey.turns.has(arrival), arrival.stage is :new | :won_back
  require user.journey.turns.has(turn), turn.stage is :active, turn.at == arrival.at

  claim (any row in log {
    row.user == user.id and row.at == turn.at and row.action is :purchase(_)
  })
    or (log.has(Event { at: turn.at, user: user.id, action: :install })
      and log.has(Event { at: turn.at, user: user.id, action: :session }))

  history_is_from_log(policy, log, as_of, user.id)
  unfold history_of(policy, log, as_of, user.id).has_two_uses_at(turn.at)
}

// A campaign is only paid for a purchase if it's in the policy, and the buyer had seen its ad.
pub proof fn no_revenue_without_an_ad(
  policy: Policy,
  log: [Event],
  as_of: Moment,
  user: User,
  purchase: Purchase,
) {
  require replay(policy, log, as_of) returns report and report.users.has(user)
  require user.journey.purchases.has(purchase)

  claim if purchase.credit is some(campaign) {
    policy.campaigns.has(campaign) and any ad in log {
      ad.user == user.id
        and ad.at <= purchase.at
        and ad.action is :view(name) | :click(name)
        and name == campaign
    }
  }

  credit_is_from_last_contest(user.journey.turns, purchase.at)
  if last_contest(user.journey.turns, purchase.at) is some(turn) {
    no_credit_outside_a_window(policy, log, as_of, user, turn)
  }
}

// Reordering or repeating the rows doesn't change who has a user's credit at any time.
pub proof fn no_credit_from_order_or_repeats(
  policy: Policy,
  log: [Event],
  other_log: [Event],
  as_of: Moment,
  user: User,
  twin: User,
  at: Moment,
) {
  require have_same_rows(log, other_log)
  require replay(policy, log, as_of) returns report and report.users.has(user)
  require replay(policy, other_log, as_of) returns other and other.users.has(twin)
  require user.id == twin.id

  claim credit_at(user.journey.turns, at) == credit_at(twin.journey.turns, at)

  spec (first, second) =
    (history_of(policy, log, as_of, user.id), history_of(policy, other_log, as_of, user.id))
  same_rows_give_same_histories(policy, log, other_log, as_of, user.id)
  same_events_give_same_credit(first, second, user.journey.turns, twin.journey.turns, at)
}

// No campaign is owed more than its cap in any month.
pub proof fn no_cap_is_passed(policy: Policy, users: [User], campaign: Text, month: Month) {
  claim if charges.list(policy, users) returns all
      and policy.campaigns.get(campaign)?.monthly_cap is some(cap) {
    all
        .filter(charge => charge.campaign == campaign and Month.containing(charge.at) == month)
        .sum(charge => charge.owed.units)
      <= cap.price.units
  }
}

// The statement's lines add up to the totals and the charges, with nothing lost or made up.
pub proof fn no_statement_is_out_of_balance(
  policy: Policy,
  log: [Event],
  period: Period,
  as_of: Moment,
) {
  claim if replay_for(policy, log, period, as_of) returns report
      and statement.draw_up(policy, report.users, period) returns monthly {
    monthly.lines.sum(line => line.figures.new_users) == report.totals.overall.new_users
      and monthly.lines.sum(line => line.figures.win_backs) == report.totals.overall.win_backs
      and monthly.lines.sum(line => line.figures.revenue.units)
        == report.totals.overall.revenue.units
      and charges.list_for(policy, report.users, period) returns all
      and monthly.lines.sum(line => line.figures.owed.units) == all.sum(charge => charge.owed.units)
  }
}

// The revenue in the totals is the sum of the purchases made in the period.
pub proof fn no_revenue_is_in_the_wrong_period(
  policy: Policy,
  log: [Event],
  from: Moment,
  as_of: Moment,
) {
  claim if replay_for(policy, log, :since(from), as_of) returns report {
    report.totals.overall.revenue.units
      == log.filter(event => from <= event.at <= as_of).sum(event => event.cents())
  }

  if replay_for(policy, log, :since(from), as_of) returns report {
    revenue_is_from_log(policy, log, from, as_of, report.users)
  }
}

// Someone is in a period exactly if one of their events is.
pub proof fn no_user_is_in_the_wrong_period(
  policy: Policy,
  log: [Event],
  from: Moment,
  as_of: Moment,
  user: User,
) {
  require replay_for(policy, log, :since(from), as_of) returns report and report.users.has(user)

  claim user.journey.has_event_in(:since(from))
    == any event in log { event.user == user.id and from <= event.at <= as_of }

  history_is_from_log(policy, log, as_of, user.id)
  last_event_decides(history_of(policy, log, as_of, user.id), user.journey, from)
}

// A period that starts no later than the first event leaves out no user, turn, purchase or verdict.
pub proof fn no_early_start_loses_a_row(
  policy: Policy,
  log: [Event],
  from: Moment,
  as_of: Moment,
  user: User,
) {
  require replay_for(policy, log, :since(from), as_of) returns report and report.users.has(user)
  require every event in log { from <= event.at }

  claim user.journey.has_event_in(:since(from))
  claim user.journey.turns_in(:since(from)) == user.journey.turns
  claim user.journey.purchases_in(:since(from)) == user.journey.purchases
  claim user.journey.rulings_in(:since(from)) == user.journey.rulings()

  // So the user adds as much to each campaign's totals.
  claim every campaign: Text? {
    every figure: Figure {
      contribution(user.journey, :since(from), campaign, figure)
        == contribution(user.journey, :all_time, campaign, figure)
    }
  }

  history_is_from_log(policy, log, as_of, user.id)
  no_user_is_in_the_wrong_period(policy, log, from, as_of, user)
  nothing_precedes_the_events(history_of(policy, log, as_of, user.id), user.journey, from)
}
