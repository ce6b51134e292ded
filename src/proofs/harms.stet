// Lemmas that take the terms in rules.stet back to the rows of a log.
part of harms

proof fn history_is_from_log(policy: Policy, log: [Event], as_of: Moment, id: Text) {
  spec history = history_of(policy, log, as_of, id)

  claim every event in history.events { log.has(event) and event.user == id and event.at <= as_of }
  claim every event in log {
    if event.user == id and event.at <= as_of { history.events.has(event) }
  }
}

proof fn ads_are_from_events(history: History) {
  claim every ad in history.ads() {
    any event in history.events { ad_of(history.policy, event) == ad }
  }

  claim every event in history.events {
    if ad_of(history.policy, event) is some(ad) { history.ads().has(ad) }
  }

  unfold history.ads()
}

proof fn earned_credit_has_an_open_ad(history: History, campaign: Text, at: Moment) {
  require history.is_earned(campaign, at)

  claim any ad in history.events {
    is_open_click(history.policy, ad, campaign, at)
      or is_open_view(history.policy, ad, campaign, at)
  }

  unfold history.is_earned(campaign, at)
  ads_are_from_events(history)
}

proof fn live_clicks_are_eligible(
  policy: Policy,
  log: [Event],
  as_of: Moment,
  click: Event,
  at: Moment,
) {
  require at <= as_of

  claim is_live_click(policy, log, click, at)
    == (ad_of(policy, click) is some(ad)
      and ad.kind is :click
      and history_of(policy, log, as_of, click.user).is_eligible(ad, at))

  history_is_from_log(policy, log, as_of, click.user)
}

proof fn a_live_click_wins(policy: Policy, log: [Event], as_of: Moment, click: Event, turn: Turn) {
  spec history = history_of(policy, log, as_of, click.user)

  require log.has(click), turn.at <= as_of, is_live_click(policy, log, click, turn.at)
  require history.is_earned(turn.credit, turn.at)

  claim is_won_by_a_click(policy, log, click.user, turn)

  history_is_from_log(policy, log, as_of, click.user)
  ads_are_from_events(history)
  live_clicks_are_eligible(policy, log, as_of, click, turn.at)
  prove history.events.has(click)
  unfold history.is_earned(turn.credit, turn.at)
  prove any winner in history.events {
    ad_of(policy, winner) is some(ad)
      and ad.kind is :click
      and history.is_eligible(ad, turn.at)
      and turn.credit == ad.campaign
  }

  prove every winner in history.events {
    if ad_of(policy, winner) is some(ad)
        and ad.kind is :click
        and history.is_eligible(ad, turn.at) {
      is_live_click(policy, log, winner, turn.at)
    }
  } by {
    live_clicks_are_eligible(policy, log, as_of, winner, turn.at)
  }
}
