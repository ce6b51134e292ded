// Lemmas that take the terms in rules.stet back to the rows of a log.
part of harms

proof fn history_is_from_log(policy: Policy, log: [Event], as_of: Moment, id: Text) {
  spec history = history_of(policy, log, as_of, id)

  claim every event in history.events { log.has(event) and event.user == id and event.at <= as_of }
  claim every event in log {
    if event.user == id and event.at <= as_of { history.events.has(event) }
  }
}

proof fn ads_are_from_events(history: History) {
  claim every ad in history.ads() {
    any event in history.events { ad_of(history.policy, event) == ad }
  }

  claim every event in history.events {
    if ad_of(history.policy, event) is some(ad) { history.ads().has(ad) }
  }
}

proof fn earned_credit_has_an_open_ad(history: History, campaign: Text, at: Moment) {
  require history.is_earned(campaign, at)

  claim any ad in history.events {
    is_open_click(history.policy, ad, campaign, at)
      or is_open_view(history.policy, ad, campaign, at)
  }
}

proof fn live_clicks_are_eligible(
  policy: Policy,
  log: [Event],
  as_of: Moment,
  click: Event,
  at: Moment,
) {
  require at <= as_of

  claim is_live_click(policy, log, click, at)
    == (ad_of(policy, click) is some(ad)
      and ad.kind is :click
      and history_of(policy, log, as_of, click.user).is_eligible(ad, at))
}

proof fn a_live_click_wins(policy: Policy, log: [Event], as_of: Moment, click: Event, turn: Turn) {
  spec history = history_of(policy, log, as_of, click.user)

  require log.has(click), turn.at <= as_of, is_live_click(policy, log, click, turn.at)
  require history.is_earned(turn.credit, turn.at)

  claim is_won_by_a_click(policy, log, click.user, turn)

  history_is_from_log(policy, log, as_of, click.user)
  ads_are_from_events(history)
  live_clicks_are_eligible(policy, log, as_of, click, turn.at)
  prove any winner in history.events {
    ad_of(policy, winner) is some(ad)
      and ad.kind is :click
      and history.is_eligible(ad, turn.at)
      and turn.credit == ad.campaign
  }

  prove every winner in history.events {
    if ad_of(policy, winner) is some(ad)
        and ad.kind is :click
        and history.is_eligible(ad, turn.at) {
      is_live_click(policy, log, winner, turn.at)
    }
  }
}

// The last turn until `at` in which the user became new or was won back.
spec fn last_contest(turns: [Turn], at: Moment) -> Turn? {
  claim if result is some(turn) {
    turns.has(turn) and turn.stage is :new | :won_back and turn.at <= at
  }

  last = try turns.last()
  if last.stage is :new | :won_back and last.at <= at {
    last
  } else {
    last_contest(turns[..turns.size - 1], at)
  }
}

proof fn turns_are_in_time_order(turns: [Turn]) {
  require rules.is_orderly(turns)

  claim every turn in turns { turns[0].at <= turn.at <= turns[turns.size - 1].at }

  if turns.size > 1 { turns_are_in_time_order(turns[..turns.size - 1]) }
}

proof fn first_turn_is_no_later(history: History, turns: [Turn], use: Moment) {
  require history.calls_for(turns), history.has_use_at(use), use <= history.as_of

  claim turns.size > 0 and turns[0].at <= use
}

proof fn credit_is_from_last_contest(turns: [Turn], at: Moment) {
  require rules.is_orderly(turns)

  claim credit_at(turns, at) == last_contest(turns, at)?.credit
  claim every turn in turns {
    if turn.stage is :new | :won_back and turn.at <= at {
      last_contest(turns, at) is some(last) and turn.at <= last.at
    }
  }

  turns_are_in_time_order(turns)
  if turns.size > 0 { credit_is_from_last_contest(turns[..turns.size - 1], at) }
}

spec fn have_same_events(first: History, second: History) -> Bool {
  identical(first.policy, second.policy)
    and first.as_of == second.as_of
    and have_same_rows(first.events, second.events)
}

proof fn same_rows_give_same_histories(
  policy: Policy,
  log: [Event],
  other_log: [Event],
  as_of: Moment,
  id: Text,
) {
  require have_same_rows(log, other_log)

  claim have_same_events(
    history_of(policy, log, as_of, id),
    history_of(policy, other_log, as_of, id),
  )

  history_is_from_log(policy, log, as_of, id)
}

proof fn same_events_give_same_contests(first: History, second: History, at: Moment) {
  require have_same_events(first, second)

  claim first.is_contest(at) == second.is_contest(at)
  claim every ad: Ad { first.is_eligible(ad, at) == second.is_eligible(ad, at) }
  claim every ad in first.ads() { second.ads().has(ad) }

  ads_are_from_events(first)
}

proof fn same_events_give_same_winner(first: History, second: History, turn: Turn, turns: [Turn]) {
  require have_same_events(first, second), second.calls_for(turns)
  require first.is_justified(turn), turn.stage is :new | :won_back

  claim any other in turns { other.stage is :new | :won_back and other.at == turn.at }
  claim every other in turns {
    if other.stage is :new | :won_back and other.at == turn.at { other.credit == turn.credit }
  }

  same_events_give_same_contests(first, second, turn.at)
  same_events_give_same_contests(second, first, turn.at)
  prove every credit: Text? {
    if second.is_earned(credit, turn.at) { credit == turn.credit }
  }
}

proof fn same_events_give_same_credit(
  first: History,
  second: History,
  turns: [Turn],
  others: [Turn],
  at: Moment,
) {
  require have_same_events(first, second), first.calls_for(turns), second.calls_for(others)

  claim credit_at(turns, at) == credit_at(others, at)

  credit_is_from_last_contest(turns, at)
  credit_is_from_last_contest(others, at)
  if last_contest(turns, at) is some(turn) {
    same_events_give_same_winner(first, second, turn, others)
  }

  if last_contest(others, at) is some(turn) {
    same_events_give_same_winner(second, first, turn, turns)
  }
}
