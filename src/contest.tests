fn hour(n: Int) -> Moment { Moment.epoch() + 1h * n }

fn click(campaign: Str, at: Int, priority: Int = 0) -> Ad {
  Ad { campaign, kind: :click, at: hour(at), window: 10h, priority }
}

fn view(campaign: Str, at: Int, priority: Int = 0) -> Ad {
  Ad { ..click(campaign, at, priority), kind: :view }
}

const turn = hour(10)

fn verdicts(ads: [Ad]) -> List<Verdict> { judge(ads, turn).rulings.map(ruling => ruling.verdict) }

// The verdict mustn't depend on which ad comes first.
fn expect_defeat(loser: Ad, winner: Ad, reason: Defeat) {
  beaten = Verdict.beaten(turn, reason, winner.campaign)
  expect verdicts([loser, winner]) == [beaten, :won(turn)]
  expect verdicts([winner, loser]) == [:won(turn), beaten]
  expect judge([loser, winner], turn).winner == winner.campaign
}

test "an old click beats a fresh view with a higher priority" {
  expect_defeat(view("a", 10, priority: 9), click("b", 1), :view_against_click)
}

test "priority comes before recency, and recency before names" {
  expect_defeat(click("a", 9), click("b", 1, priority: 1), :lower_priority)
  expect_defeat(view("a", 1), view("b", 2), :less_recent)
  expect_defeat(click("b", 5), click("a", 5), :later_name)
}

test "an ad that's reported twice wins once" {
  expect verdicts([click("a", 5), click("a", 5)]) == [:won(turn), :beaten(turn, :duplicate, "a")]
}

test "a click outside its window doesn't beat a view" {
  expect verdicts([click("a", 0), view("b", 1)]) == [:outside_window(turn), :won(turn)]
}

test "a window runs from the ad's instant to just before its end" {
  ad = click("a", 0)
  expect not ad.is_eligible(hour(0) - 1us)
  expect ad.is_eligible(hour(0))
  expect ad.is_eligible(hour(10) - 1us)
  expect not ad.is_eligible(hour(10))
  expect not Ad { ..ad, window: 0s }.is_eligible(hour(0))
}

test "with no eligible ad, nobody wins" {
  expect judge([], turn) == Outcome { winner: none, rulings: [] }
  expect judge([click("a", 0)], turn).winner is none
}
