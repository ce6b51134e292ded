// Lemmas about grouping events by user.
part of credit

spec fn cents_in(log: [Event]) -> Int {
  claim result >= 0

  log.sum(event => event.cents())
}

spec fn are_groups_of(histories: Map<Text, List<Event>>, log: [Event]) -> Bool {
  (every event in log { histories.has(event.user) }) and every id, history in histories {
    history.size > 0 and identical(history, log.filter(event => event.user == id))
  }
}

// The revenue from the first `done` users.
spec fn cents_so_far(histories: Map<Text, List<Event>>, done: Int) -> Int {
  opaque

  require 0 <= done <= histories.size

  histories.entry_list()[..done].sum(entry => cents_in(entry.value))
}

proof fn groups_add_up(histories: Map<Text, List<Event>>, log: [Event]) {
  require are_groups_of(histories, log)

  claim cents_so_far(histories, 0) == 0
  claim cents_so_far(histories, histories.size) == cents_in(log)

  sum_by_groups(log, event => event.user, histories, event => event.cents())
}

// No purchase is negative, so if the first users' revenue doesn't fit, nor does everyone's.
proof fn revenue_only_grows(histories: Map<Text, List<Event>>, done: Int) {
  require 0 <= done < histories.size

  claim cents_so_far(histories, done + 1)
    == cents_so_far(histories, done) + cents_in(histories.entry_list()[done].value)
  claim cents_so_far(histories, done + 1) <= cents_so_far(histories, histories.size)
}

proof fn everyone_is_listed(
  histories: Map<Text, List<Event>>,
  log: [Event],
  unsorted: [User],
  users: [User],
) {
  require are_groups_of(histories, log), unsorted.size == histories.size
  require every i, user in unsorted { user.id == histories.entry_list()[i].key }
  require is_permutation(users, unsorted),
    every i in 1..users.size { users[i - 1].id <= users[i].id }

  claim lists_everyone(users, log)

  // Sorting keeps the same users.
  permutation_has_same_items(users, unsorted)

  // Their ids differ because they're the keys of a map.
  prove unsorted.all_distinct(user => user.id)
}

// If everyone's revenue fits, the first users' revenue in a period does.
proof fn a_period_has_no_more_revenue(users: [User], done: Int, period: Period) {
  require 0 <= done <= users.size

  claim users[..done].sum(user => user.journey.cents_in(period))
    <= users.sum(user => user.journey.cents_in(:all_time))

  if users.last() is some(last) {
    a_period_has_no_more_revenue(users[..users.size - 1], min(done, users.size - 1), period)
  }
}
