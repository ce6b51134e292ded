// The library's entry point: replays everyone's events under a policy.
import ./events { Event }
import ./journey { Journey }
import ./policy { Policy }
import ./totals { Totals }

pub data User { id: Text, journey: Journey }

// `users` is sorted by id, and includes people who only saw ads.
pub data Report { users: List<User>, totals: Totals }

// Reports how things stood at `as_of`, leaving out later events. They may come in any order.
pub fn replay(policy: Policy, log: [Event], as_of: Moment) -> Report {
  // The totals match revenue.
  claim if succeeds {
    result.totals.overall.revenue.units
      == log.filter(event => event.at <= as_of).sum(event => event.cents())
  }

  claim if succeeds {
    every credit: Text? {
      result.totals.cents(credit)
        == result.users.sum(user => totals.cents_for(user.journey.purchases, credit))
    }
  }

  past = log.filter(event => event.at <= as_of)
  histories = past.group_by(event => event.user)
  proof sum_by_groups(past, event => event.user, histories, event => event.cents())
  var users = List<User>(), all = Totals.new()
  for id, history in histories {
    invariant all.overall.revenue.units
      == histories.entry_list()[..users.size].sum(entry => entry.value.sum(event => event.cents()))

    followed = journey.follow(policy, history.sorted_by(event => event.order()), as_of)
    all.add_user(followed)
    users.push(User { id, journey: followed })
  }

  users.sort_by(user => user.id[..])
  Report { users, totals: all }
}
