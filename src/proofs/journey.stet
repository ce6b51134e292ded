// The terms and lemmas that tie a Journey's state to its history.
part of journey

// Whether an ad at that time belongs to the spell since the last use that's been replayed.
spec fn Journey.is_away_at(self, at: Moment) -> Bool {
  if @last_use is some(last) { at - last >= @inactivity } else { true }
}

// What each step of a replay keeps true. `history` includes the events that are still to come.
spec fn Journey.agrees_with(self, history: History) -> Bool {
  history.bears_out(@turns)
    and @inactivity == history.policy.inactivity.length
    and (@last_use is none) == @turns.is_empty()
    and (if @last_use is some(last) { history.has_use_at(last) } else { true })
    and (every ad in @waiting { history.ads().has(ad) and @is_away_at(ad.at) })
    and (@waiting.is_empty() or @stage() is none | some(:dormant))
}

// Whether every use before `now` has been replayed, and nothing after it.
spec fn Journey.has_reached(self, history: History, now: Moment) -> Bool {
  @agrees_with(history)
    and now <= history.as_of
    and (if @last_use is some(last) { last <= now } else { true })
    and (if @stage() == :dormant { @is_away_at(now) } else { true })
    and every event in history.events {
      if event.is_use() and event.at < now { @last_use is some(last) and event.at <= last }
    }
}

// Whether, besides that, the user has gone dormant if they're due to.
spec fn Journey.is_current(self, history: History, now: Moment) -> Bool {
  @has_reached(history, now) and @is_away_at(now) == (@stage() is none | some(:dormant))
}

// Whether every ad until `now` that could still win is waiting.
spec fn Journey.has_ads_until(self, history: History, now: Moment) -> Bool {
  every ad in history.ads() {
    if ad.at <= now and @is_away_at(ad.at) { @waiting.has(ad) }
  }
}

// Whether these are the user's ads, seen while away, and include each one that's eligible at `at`.
spec fn are_contenders(history: History, ads: [Ad], at: Moment) -> Bool {
  (every ad in ads { history.ads().has(ad) and history.was_away(ad.at, at) })
    and every ad in history.ads() {
      if history.is_eligible(ad, at) { ads.has(ad) }
    }
}

proof fn winner_is_best(history: History, ads: [Ad], at: Moment) {
  require are_contenders(history, ads, at)

  claim if contest.find_winner(ads, at) is some(best) { history.is_best(ads[best], at) }
  claim history.is_earned(contest.find_winner(ads, at).map(best => ads[best].campaign), at)
}

// Whether `ordered` has the history's events, in the order that they replay in.
spec fn is_replay_order(history: History, ordered: [Event]) -> Bool {
  opaque
  is_permutation(ordered, history.events) and every later in 0..ordered.size {
    every earlier in 0..later { ordered[earlier].order() <= ordered[later].order() }
  }
}

// What has been replayed by the time that `ordered[done]` is.
proof fn earlier_events_are_done(history: History, ordered: [Event], done: Int) {
  require is_replay_order(history, ordered), 0 <= done < ordered.size

  spec next = ordered[done]
  claim history.events.has(next)
  claim if ad_of(history.policy, next) is some(ad) { history.ads().has(ad) }
  claim every event in ordered[..done] { event.order() <= next.order() }
  claim every event in history.events {
    if event.order() < next.order() { ordered[..done].has(event) }
  }

  claim every ad in history.ads() {
    if next.is_use() and ad.at <= next.at {
      any event in ordered[..done] { ad_of(history.policy, event) == ad }
    }
  }

  unfold is_replay_order(history, ordered)
  unfold history.ads()
  permutation_has_same_items(ordered, history.events)
}
