// The terms and lemmas that tie a Journey's state to its history.
part of journey

// Whether an ad at that time belongs to the spell since the last use that's been replayed.
spec fn Journey.is_away_at(self, at: Moment) -> Bool {
  if @last_use is some(last) { at - last >= @inactivity } else { true }
}

// Whether no turn is missing before `until`.
spec fn has_turns_until(history: History, turns: [Turn], until: Moment) -> Bool {
  opaque
  every at: Moment {
    if at < until { history.has_due_turns(turns, at) }
  }
}

// Whether the turns account for the first use at `at`.
spec fn has_arrival(history: History, turns: [Turn], at: Moment) -> Bool {
  if history.is_first_install(at) {
    has_turn(turns, :new, at)
  } else if history.is_return(at) {
    has_turn(turns, :won_back, at) and (has_turn(turns, :dormant, at) or not history.is_lapse(at))
  } else {
    is_active_at(turns, at)
  }
}

spec fn is_active_at(turns: [Turn], at: Moment) -> Bool { turn_at(turns, at)?.stage == :active }

// What each step of a replay keeps true. `history` includes the events that are still to come.
spec fn Journey.agrees_with(self, history: History) -> Bool {
  history.bears_out(@turns)
    and @inactivity == history.policy.inactivity.length
    and (@last_use is none) == @turns.is_empty()
    and (if @last_use is some(last) and @turns.last() is some(turn) {
      history.has_use_at(last)
        and (if turn.stage is :dormant { turn.at - last == @inactivity } else { turn.at <= last })
        and has_turns_until(history, @turns, last)
        and has_arrival(history, @turns, last)
    } else {
      true
    })
    and (every ad in @waiting { history.ads().has(ad) and @is_away_at(ad.at) })
    and @as_of == history.as_of
    and (every ruling in @settled { history.is_true(ruling) })
    and rules.wins_in(@settled) == rules.awards_in(@turns)
    and rules.follow_the_credit(@purchases, @turns)
    and (every purchase in @purchases { @last_use is some(last) and purchase.at <= last })
    and (@waiting.is_empty() or @stage() is none | some(:dormant))
}

// Whether every use before `now` has been replayed, and nothing after it.
spec fn Journey.has_reached(self, history: History, now: Moment) -> Bool {
  @agrees_with(history)
    and now <= history.as_of
    and (if @last_use is some(last) {
      last == now
        or (last < now and (is_active_at(@turns, last) or not history.has_two_uses_at(last)))
    } else {
      true
    })
    and (@stage() != :dormant or @is_away_at(now))
    and every event in history.events {
      if event.is_use() and event.at < now { @last_use is some(last) and event.at <= last }
    }
}

// Whether, besides that, the user has gone dormant if they're due to.
spec fn Journey.is_current(self, history: History, now: Moment) -> Bool {
  @has_reached(history, now) and @is_away_at(now) == (@stage() is none | some(:dormant))
}

// An ad is replayed before any use at the same instant.
spec fn Journey.is_ready_for_ad(self, history: History, ad: Ad) -> Bool {
  history.ads().has(ad) and @last_use != ad.at
}

// Whether a use at `at` is still to be replayed, and each ad that could win it is waiting.
spec fn Journey.is_ready_for_use(self, history: History, at: Moment) -> Bool {
  history.has_use_at(at)
    and (@last_use != at or history.has_two_uses_at(at))
    and @has_ads_until(history, at)
    and every ad in @waiting { ad.at <= at }
}

spec fn Journey.awaits_install(self, history: History, at: Moment) -> Bool {
  @last_use is none and history.has_install_at(at)
}

spec fn Journey.is_ready_for(self, history: History, event: Event) -> Bool {
  history.events.has(event) and match event.action {
    :view(_) | :click(_) => if ad_of(history.policy, event) is some(ad) {
      @is_ready_for_ad(history, ad)
    } else {
      true
    }
    :install => @is_ready_for_use(history, event.at)
    :session | :purchase(_) =>
      @is_ready_for_use(history, event.at) and not @awaits_install(history, event.at)
  }
}

// How the state reflects the events that have been replayed so far.
spec fn Journey.has_replayed(self, history: History, done: [Event]) -> Bool {
  opaque
  (every event in done {
    if event.is_use() { @last_use is some(last) and event.at <= last }
  })
    and (if @last_use is some(last) {
      uses_at(done, last) == 1 or (uses_at(done, last) > 1 and is_active_at(@turns, last))
    } else {
      true
    })
    and (@stage() != :dormant or (done.last() is some(event) and @is_away_at(event.at)))
    and (every ad in @waiting { done.last() is some(event) and ad.at <= event.at })
    and every event in done {
      if ad_of(history.policy, event) is some(ad) and @is_away_at(ad.at) { @waiting.has(ad) }
    }
}

spec fn is_repeat(done: [Event], next: Event) -> Bool {
  any event in done { next.repeats(event) }
}

proof fn repeats_are_adjacent(history: History, ordered: [Event], done: Int) {
  require is_replay_order(history, ordered), 0 <= done < ordered.size

  claim is_repeat(ordered[..done], ordered[done])
    == (done > 0 and ordered[done].repeats(ordered[done - 1]))
}

proof fn repeat_is_replayed(journey: Journey, history: History, done: [Event], next: Event) {
  require journey.has_replayed(history, done), done.last() is some(last) and next.repeats(last)

  claim journey.has_replayed(history, done + [next])
}

proof fn next_event_is_reached(journey: Journey, history: History, ordered: [Event], done: Int) {
  require is_replay_order(history, ordered), 0 <= done < ordered.size
  require every event in history.events { event.at <= history.as_of }
  require journey.agrees_with(history), journey.has_replayed(history, ordered[..done])
  require not is_repeat(ordered[..done], ordered[done])

  spec next = ordered[done]
  claim journey.has_reached(history, next.at) and journey.is_ready_for(history, next)
  claim if journey.last_use != next.at { uses_at(ordered[..done], next.at) == 0 }
  claim every event in ordered[..done] { event.at <= next.at }

  unfold journey.has_replayed(history, ordered[..done])
  earlier_events_are_done(history, ordered, done)
  if journey.last_use is some(last) { uses_are_counted(history, ordered, done, last) }
}

// How the state differs once time has passed until an event, and it's been applied.
spec fn Journey.is_a_step_from(self, before: Journey, policy: Policy, event: Event) -> Bool {
  if ad_of(policy, event) is some(ad) {
    @last_use == before.last_use
      and @waiting == (if @is_away_at(ad.at) { before.waiting + [ad] } else { before.waiting })
      and (@stage() != :dormant or @is_away_at(ad.at))
      and if @last_use is some(last) {
        is_active_at(@turns, last) == is_active_at(before.turns, last)
      } else {
        true
      }
  } else {
    event.is_use()
      and @last_use == event.at
      and @waiting.is_empty()
      and @stage() != :dormant
      and (before.last_use != event.at or is_active_at(@turns, event.at))
  }
}

proof fn next_event_is_replayed(
  before: Journey,
  journey: Journey,
  history: History,
  done: [Event],
  next: Event,
) {
  require before.has_replayed(history, done), journey.is_a_step_from(before, history.policy, next)
  require journey.inactivity == before.inactivity, journey.inactivity > 0s
  require every event in done { event.at <= next.at }
  require before.last_use == next.at or uses_at(done, next.at) == 0
  require not is_repeat(done, next)

  claim journey.has_replayed(history, done + [next])
}

proof fn end_is_reached(journey: Journey, history: History, ordered: [Event]) {
  require is_replay_order(history, ordered)
  require every event in history.events { event.at <= history.as_of }
  require journey.agrees_with(history), journey.has_replayed(history, ordered)

  claim journey.has_reached(history, history.as_of) and journey.has_every_use(history)
  claim journey.has_ads_until(history, history.as_of)
}

spec fn Journey.has_every_use(self, history: History) -> Bool {
  last = @last_use else return every event in history.events { not event.is_use() }
  (is_active_at(@turns, last) or not history.has_two_uses_at(last))
    and every event in history.events {
      if event.is_use() { event.at <= last }
    }
}

// Between two uses, the only turn that can be due is the lapse.
proof fn no_turn_is_skipped(journey: Journey, history: History, now: Moment) {
  require journey.is_current(history, now)

  claim has_turns_until(history, journey.turns, now)
  claim if history.is_lapse(now) { has_turn(journey.turns, :dormant, now) }
}

proof fn last_turn_leaves_the_past_alone(
  history: History,
  before: [Turn],
  turns: [Turn],
  until: Moment,
) {
  require has_turns_until(history, before, until)
  require turns == before
    or (turns.last() is some(turn) and until <= turn.at and turns == before + [turn])

  claim has_turns_until(history, turns, until)
  claim every at: Moment {
    turn_at(turns, at)
      == if turns.last() is some(turn) and turn.at <= at { turn } else { turn_at(before, at) }
  }
}

proof fn no_turn_is_left_out(journey: Journey, history: History) {
  require journey.is_current(history, history.as_of)
  require journey.has_every_use(history)

  claim history.calls_for(journey.turns)

  // This covers every earlier time, which leaves only the report's own instant.
  no_turn_is_skipped(journey, history, history.as_of)
}

// The uses that have been replayed show whether an instant has two, once no more of them are to
// come.
proof fn uses_are_counted(history: History, ordered: [Event], done: Int, at: Moment) {
  require is_replay_order(history, ordered), 0 <= done <= ordered.size

  claim if done == ordered.size or at < ordered[done].at {
    history.has_two_uses_at(at) == (uses_at(ordered[..done], at) > 1)
  }

  claim if done < ordered.size
      and ordered[done].is_use()
      and ordered[done].at == at
      and not is_repeat(ordered[..done], ordered[done])
      and uses_at(ordered[..done], at) > 0 {
    history.has_two_uses_at(at)
  }

  claim (uses_at(ordered[..done], at) > 0)
    == any each in ordered[..done] { each.is_use() and each.at == at }

  unfold is_replay_order(history, ordered)
  prove uses_at(history.events, at) == uses_at(ordered, at)
}

// Whether every ad until `now` that could still win is waiting.
spec fn Journey.has_ads_until(self, history: History, now: Moment) -> Bool {
  every ad in history.ads() {
    if ad.at <= now and @is_away_at(ad.at) { @waiting.has(ad) }
  }
}

// Whether these are the user's ads, seen while away, and include each one that's eligible at `at`.
spec fn are_contenders(history: History, ads: [Ad], at: Moment) -> Bool {
  (every ad in ads { history.ads().has(ad) and history.was_away(ad.at, at) })
    and every ad in history.ads() {
      if history.is_eligible(ad, at) { ads.has(ad) }
    }
}

proof fn winner_is_best(history: History, ads: [Ad], at: Moment) {
  require are_contenders(history, ads, at)

  claim if contest.find_winner(ads, at) is some(best) { history.is_best(ads[best], at) }
  claim history.is_earned(contest.find_winner(ads, at).map(best => ads[best].campaign), at)
}

proof fn contest_rulings_are_true(
  history: History,
  ads: [Ad],
  at: Moment,
  outcome: contest.Outcome,
) {
  require are_contenders(history, ads, at), history.is_contest(at), every ad in ads { ad.at <= at }
  require contest.judge(ads, at) returns _, outcome == contest.judge(ads, at)

  claim every ruling in outcome.rulings { history.is_true(ruling) }
  claim outcome.rulings.map(ruling => ruling.ad) == ads
  claim if outcome.winner is some(campaign) {
    rules.wins_in(outcome.rulings) == [(at, campaign)]
  } else {
    rules.wins_in(outcome.rulings).size == 0
  }

  winner_is_best(history, ads, at)

  if contest.find_winner(ads, at) is some(best) {
    no_wins(outcome.rulings[..best])
    no_wins(outcome.rulings[best + 1..])
  }
}

proof fn no_wins(rulings: [Ruling]) {
  require every ruling in rulings { ruling.verdict is not :won(_) }

  claim rules.wins_in(rulings).size == 0
}

spec fn Journey.ads(self) -> [Ad] { @settled.map(ruling => ruling.ad) + @waiting }

proof fn every_ruling_is_true(journey: Journey, history: History) {
  require journey.agrees_with(history), journey.has_every_use(history)
  require every event in history.events { event.at <= history.as_of }
  require is_permutation(journey.ads(), history.ads())

  claim history.upholds(journey.all_rulings(), journey.turns)

  no_wins(journey.waiting.map(ad => ruling_so_far(ad, journey.as_of)))
  prove journey.all_rulings().map(ruling => ruling.ad) == journey.ads()
}

proof fn front_runner_is_best(journey: Journey, history: History) {
  require journey.agrees_with(history), journey.has_every_use(history)
  require every event in history.events { event.at <= history.as_of }
  require journey.has_ads_until(history, history.as_of)

  claim history.is_front_runner(journey.front_runner())
}

// Whether `ordered` has the history's events, in the order that they replay in.
spec fn is_replay_order(history: History, ordered: [Event]) -> Bool {
  opaque
  is_permutation(ordered, history.events) and every later in 0..ordered.size {
    every earlier in 0..later { ordered[earlier].order() <= ordered[later].order() }
  }
}

// What has been replayed by the time that `ordered[done]` is.
proof fn earlier_events_are_done(history: History, ordered: [Event], done: Int) {
  require is_replay_order(history, ordered), 0 <= done < ordered.size

  spec next = ordered[done]
  claim history.events.has(next)
  claim if ad_of(history.policy, next) is some(ad) { history.ads().has(ad) }
  claim every event in ordered[..done] { event.order() <= next.order() }
  claim every event in history.events {
    if event.order() < next.order() { ordered[..done].has(event) }
  }

  claim every ad in history.ads() {
    if next.is_use() and ad.at <= next.at {
      any event in ordered[..done] { ad_of(history.policy, event) == ad }
    }
  }
}

proof fn sorting_loses_nothing(history: History, ordered: [Event]) {
  require is_replay_order(history, ordered)

  claim is_permutation(rules.sales_in(ordered), rules.sales_in(history.events))
  claim is_permutation(ordered.filter_map(event => ad_of(history.policy, event)), history.ads())

  permutation_filter_map(ordered, history.events, event => rules.sale_of(event))
  permutation_filter_map(ordered, history.events, event => ad_of(history.policy, event))
}

proof fn permutation_filter_map<T: Exact, U: Exact>(a: [T], b: [T], f: fn(T) -> U?) {
  require is_permutation(a, b)

  claim is_permutation(a.filter_map(f), b.filter_map(f))

  prove every item in a.filter_map(f) + b.filter_map(f) {
    a.filter_map(f).count_of(item) == b.filter_map(f).count_of(item)
  } by {
    filter_map_count(a, f, item)
  }
}

proof fn filter_map_count<T: Exact, U: Exact>(items: [T], f: fn(T) -> U?, value: U) {
  claim items.filter_map(f).count_of(value)
    == items.count(item => f(item) is some(found) and identical(found, value))
}
