// The library's entry point: replays everyone's events under a policy.
import ./events { Event }
import ./journey { Journey }
import ./policy { Policy }
import ./totals { Totals }

pub data User { id: Text, journey: Journey }

// `users` is sorted by id, and includes people who only saw ads.
pub data Report { users: List<User>, totals: Totals }

// Reports how things stood at `as_of`, leaving out later events. They may come in any order.
pub fn replay(policy: Policy, log: [Event], as_of: Moment) -> Report {
  histories = log.filter(event => event.at <= as_of).group_by(event => event.user)
  var users = List<User>(), all = Totals.new()
  for id, history in histories {
    followed = journey.follow(policy, history.sorted_by(event => event.order()), as_of)
    all.add_user(followed)
    users.push(User { id, journey: followed })
  }

  users.sort_by(user => user.id[..])
  Report { users, totals: all }
}
