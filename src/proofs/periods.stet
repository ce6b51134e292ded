// Lemmas that take what's in a period back to the rows of a log.
part of harms

spec fn cents_since(log: [Event], from: Moment) -> Int {
  log.sum(event => if from <= event.at { event.cents() } else { 0 })
}

spec fn sales_since(sales: [(Moment, events.Price)], from: Moment) -> Int {
  sales.sum(sale => if from <= sale.0 { sale.1.units } else { 0 })
}

proof fn sales_add_up(log: [Event], from: Moment) {
  claim sales_since(rules.sales_in(log), from) == cents_since(log, from)

  if log.size > 0 { sales_add_up(log[..log.size - 1], from) }
}

proof fn purchases_are_from_events(purchases: [Purchase], log: [Event], from: Moment) {
  require is_permutation(rules.sales_of(purchases), rules.sales_in(log))

  claim purchases.sum(purchase => purchase.cents_in(:since(from))) == cents_since(log, from)

  sales_add_up(log, from)
  prove sales_since(rules.sales_of(purchases), from) == sales_since(rules.sales_in(log), from)
}

proof fn users_add_up(users: [User], log: [Event], from: Moment) {
  require users.all_distinct(user => user.id)
  require every user in users {
    user.journey.cents_in(:since(from))
      == cents_since(log.filter(event => event.user == user.id), from)
  }

  claim users.sum(user => user.journey.cents_in(:since(from)))
    == cents_since(log.filter(event => users.any(user => user.id == event.user)), from)

  if users.size > 0 { users_add_up(users[..users.size - 1], log, from) }
}

proof fn revenue_is_from_log(
  policy: Policy,
  log: [Event],
  from: Moment,
  as_of: Moment,
  users: [User],
) {
  spec past = log.filter(event => event.at <= as_of)

  require credit.lists_everyone(users, past)
  require every user in users {
    credit.is_sound(history_of(policy, log, as_of, user.id), user.journey)
  }

  claim users.sum(user => user.journey.cents_in(:since(from)))
    == log.filter(event => from <= event.at <= as_of).sum(event => event.cents())

  prove every user in users {
    user.journey.cents_in(:since(from))
      == cents_since(past.filter(event => event.user == user.id), from)
  } by {
    purchases_are_from_events(
      user.journey.purchases,
      past.filter(event => event.user == user.id),
      from,
    )
  }

  users_add_up(users, past, from)

  // Every event belongs to someone who's listed, so none is left out of that sum.
  prove identical(past.filter(event => users.any(user => user.id == event.user)), past)
}

proof fn last_event_decides(history: History, followed: Journey, from: Moment) {
  require history.is_last_event(followed.last_event)

  claim followed.has_event_in(:since(from)) == any event in history.events { from <= event.at }
}

proof fn nothing_precedes_the_events(history: History, followed: Journey, from: Moment) {
  require credit.is_sound(history, followed), every event in history.events { from <= event.at }

  claim every turn in followed.turns { from <= turn.at }
  claim every purchase in followed.purchases { from <= purchase.at }
  claim every ruling in followed.all_rulings() { from <= ruling.ad.at }
}
