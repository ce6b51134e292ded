import ./events { Money }
import ./journey { UnknownCampaign }
import ./samples { day, on, sample_policy }
import ./totals { RevenueTooLarge, Total }

fn three_networks() -> List<Event> {
  [
    on(0, :click("search")),
    on(1, :click("social")),
    on(2, :view("video")),
    on(2, :install),
    on(2, :purchase(4.99)),
    on(3, :install, user: "bob"),
    on(4, :purchase(1.50), user: "bob"),
    on(5, :view("video"), user: "abe"),
    on(50, :click("video")),
    on(50, :purchase(20)),
  ]
}

test "three networks claim one customer, and the totals match revenue" {
  all = replay(sample_policy(), three_networks(), day(50)).totals
  expect all.of("search") == Total { rejected_ads: 1 }
  expect all.of("social") == Total { new_users: 1, purchases: 1, revenue: 4.99 }
  expect all.of("video")
    == Total { win_backs: 1, users_held: 1, rejected_ads: 2, purchases: 1, revenue: 20 }
  expect all.of(none) == Total { new_users: 1, users_held: 1, purchases: 1, revenue: 1.50 }
  expect all.overall == Total {
    new_users: 2,
    win_backs: 1,
    users_held: 2,
    rejected_ads: 3,
    purchases: 3,
    revenue: 26.49,
  }
}

test "events in reverse give the same credit, even those at one instant" {
  report = replay(sample_policy(), three_networks().reversed(), day(50))
  expect report.users.map(user => user.id) == ["abe", "ann", "bob"]
  expect report.totals == replay(sample_policy(), three_networks(), day(50)).totals
}

test "later events are left out" {
  report = replay(sample_policy(), three_networks(), day(2))
  expect report.users.map(user => (user.id, user.journey.credit())) == [("ann", "social")]
  expect report.totals.overall.revenue == 4.99
}

test "no events give an empty report" {
  report = replay(sample_policy(), [], day(0))
  expect report.users.is_empty() and report.totals.overall == Total {}
}

test "revenue that doesn't fit is refused" {
  most = Money.units(Int.max_value())
  log = [on(0, :purchase(most)), on(1, :purchase(0.01), user: "bob")]
  expect replay(sample_policy(), log, day(0)).totals.overall.revenue == most
  expect replay(sample_policy(), log, day(1)) fails RevenueTooLarge {}
}

fn totals_between(first: Int, last: Int, log: [Event]) -> Totals {
  replay_for(sample_policy(), log, :since(day(first)), day(last)).totals
}

test "a period includes both its ends, and keeps the credit that was won before it" {
  log = [
    on(0, :click("search")),
    on(0, :install),
    on(1, :purchase(1)),
    on(2, :install),
    on(2, :purchase(2)),
    on(3, :purchase(4)),
    on(4, :purchase(8)),
  ]
  expect totals_between(2, 3, log).of("search") == Total { users_held: 1, purchases: 2, revenue: 6 }
  expect totals_between(3, 3, log).overall.revenue == 4
  expect totals_between(4, 3, log) fails StartTooLate {}
}

test "a rejected ad counts at its own time, and not at the install's" {
  log = [on(0, :click("search")), on(1, :click("social")), on(2, :install)]
  expect totals_between(0, 2, log).of("search") == Total { rejected_ads: 1 }
  expect totals_between(1, 2, log).of("search") == Total {}
  expect totals_between(2, 2, log).of("social") == Total { new_users: 1, users_held: 1 }
}

test "a user is held in a period with any event of theirs, but not with just a lapse" {
  log = [on(0, :install), on(1, :session), on(2, each(:session, :install, :view("video")))]
  expect totals_between(2, 40, log).of(none).users_held == 1
  expect totals_between(3, 40, log).overall == Total {}
}

test "events that are refused are still refused if they're before the period" {
  log = [on(0, :purchase(Money.units(Int.max_value()))), on(1, :purchase(0.01))]
  expect totals_between(each(1, 2), 2, log) fails RevenueTooLarge {}
  expect totals_between(1, 2, [on(0, :view("radio"))]) fails UnknownCampaign { name: "radio" }
}
