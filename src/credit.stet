// Replays everyone's events under a policy, and adds up the totals. Other projects reach this
// through credit.stet at the project's top.

must only panic explicitly

part proofs/credit

import ./events { Event }
import ./journey { Journey }
import ./periods { Period, StartTooLate }
import ./policy { Policy }
import ./rules { History }
import ./totals { Figure, Total, Totals }

pub data User { id: Text, journey: Journey }

// `users` is sorted by id, and includes people who only saw ads.
pub data Report { users: List<User>, totals: Totals }

// The events of one user that a report as of that time is about.
pub spec fn history_of(policy: Policy, log: [Event], as_of: Moment, id: Text) -> History {
  History {
    policy,
    events: log.filter(event => event.at <= as_of).filter(event => event.user == id),
    as_of,
  }
}

pub spec fn is_sound(history: History, followed: Journey) -> Bool {
  history.calls_for(followed.turns)
    and history.accounts_for(followed.purchases, followed.turns)
    and history.upholds(followed.all_rulings(), followed.turns)
    and followed.stage() == rules.turn_at(followed.turns, history.as_of)?.stage
    and followed.credit() == rules.turn_at(followed.turns, history.as_of)?.credit
    and history.is_dormant_from(followed.dormant_from())
    and history.is_front_runner(followed.front_runner())
    and history.is_last_event(followed.last_event)
    and followed.cents() == history.events.sum(event => event.cents())
    and followed.ad_count() == history.events.count(event => not event.is_use())
}

// Whether everyone with an event is listed once, in order, and nobody else is.
pub spec fn lists_everyone(users: [User], log: [Event]) -> Bool {
  opaque
  (every event in log {
    any user in users { user.id == event.user }
  })
    and (every user in users {
      any event in log { user.id == event.user }
    })
    and every i in 1..users.size { users[i - 1].id < users[i].id }
}

// What all the users add to a figure of a campaign's total.
pub spec fn contributions(users: [User], period: Period, credit: Text?, figure: Figure) -> Int {
  users.sum(user => totals.contribution(user.journey, period, credit, figure))
}

pub spec fn is_total_of(overall: Total, users: [User], period: Period) -> Bool {
  overall.new_users == users.sum(user => user.journey.times_in(:new, period))
    and overall.win_backs == users.sum(user => user.journey.times_in(:won_back, period))
    and overall.revenue.units == users.sum(user => user.journey.cents_in(period))
}

// Whether the overall total and each campaign's are what these users add to them in the period.
spec fn are_totals_of(all: Totals, users: [User], period: Period) -> Bool {
  is_total_of(all.overall, users, period) and every credit: Text? {
    every figure: Figure {
      all.of(credit).figure(figure) == contributions(users, period, credit, figure)
    }
  }
}

// Reports how things stood at `as_of`, leaving out later events. They may come in any order.
pub fn replay(policy: Policy, log: [Event], as_of: Moment) -> Report {
  spec counted = log.filter(event => event.at <= as_of)

  // Events are refused only for a campaign that isn't listed, or for revenue that doesn't fit.
  claim fails
    == (counted.any(event => rules.is_unlisted(policy, event))
      or counted.sum(event => event.cents()) > Int.max_value())

  claim if succeeds { lists_everyone(result.users, counted) }

  // The totals match revenue.
  claim if succeeds {
    result.totals.overall.revenue.units == counted.sum(event => event.cents())
  }

  // A campaign's revenue is that of the purchases that are credited to it, and its counts are
  // those of its users' turns, verdicts and purchases.
  claim if succeeds { are_totals_of(result.totals, result.users, :all_time) }

  // Each user's turns, spending and ads are borne out by that user's own events.
  claim if succeeds {
    every user in result.users {
      is_sound(history_of(policy, log, as_of, user.id), user.journey)
    }
  }

  past = log.filter(event => event.at <= as_of)
  prove identical(past, counted)
  histories = past.group_by(event => event.user)
  proof groups_add_up(histories, past)
  var users = List<User>(), all = Totals.new()
  for id, history in histories {
    invariant every i, user in users { user.id == histories.entry_list()[i].key }
    invariant every entry in histories.entry_list()[..users.size] {
      not entry.value.any(event => rules.is_unlisted(policy, event))
    }

    invariant every user in users {
      is_sound(history_of(policy, log, as_of, user.id), user.journey)
    }

    invariant are_totals_of(all, users, :all_time)
    invariant users.size <= histories.size
      and all.overall.revenue.units == cents_so_far(histories, users.size)

    followed = journey.follow(policy, history, as_of)
    prove identical(history, past.filter(event => event.user == id))
    prove identical(History { policy, events: history, as_of }, history_of(policy, log, as_of, id))
    proof revenue_only_grows(histories, users.size)
    all.add_user(followed, :all_time)
    users.push(User { id, journey: followed })
  }

  spec unsorted = users
  users.sort_by(user => user.id[..])
  proof everyone_is_listed(histories, past, unsorted, users)
  Report { users, totals: all }
}

// Has the totals for one period, and still every user's whole journey. The earlier events are
// replayed too, since they decide who has the credit, and may be refused.
pub fn replay_for(policy: Policy, log: [Event], period: Period, as_of: Moment) -> Report {
  // A period changes nobody's journey, and lets no bad input through.
  claim succeeds == (period.has(as_of) and replay(policy, log, as_of) returns _)
  claim if succeeds {
    replay(policy, log, as_of) returns whole and identical(result.users, whole.users)
  }

  claim if succeeds { are_totals_of(result.totals, result.users, period) }

  if not period.has(as_of) { fail StartTooLate {} }

  // The totals for all time are needed even for a period. Adding them up is what refuses revenue
  // that doesn't fit, wherever it falls, and so shows that the period's part of it does fit.
  whole = replay(policy, log, as_of)
  if period is :all_time { return whole }
  in_period = totals_for(whole.users, period)
  Report { users: whole.users, totals: in_period }
}

fn totals_for(users: [User], period: Period) -> Totals {
  claim if fails {
    users.sum(user => user.journey.cents_in(:all_time)) > Int.max_value()
  }

  claim if succeeds { are_totals_of(result, users, period) }

  var all = Totals.new()
  for done, user in users {
    invariant are_totals_of(all, users[..done], period)

    proof a_period_has_no_more_revenue(users, done + 1, period)
    all.add_user(user.journey, period)
  }

  all
}
