import ./contest { Verdict }
import ./samples { day, on, sample_policy }

fn after(days: Int, history: [Event]) -> Journey { follow(sample_policy(), history, day(days)) }

fn turn(n: Int, stage: Stage, take credit: Text?) -> Turn { Turn { at: day(n), stage, credit } }

fn Journey.verdicts(self) -> List<Verdict> { @rulings().map(ruling => ruling.verdict) }

test "a user goes through every stage, and each purchase follows the credit" {
  journey = after(60, [
    on(0, :click("search")),
    on(1, :install),
    on(2, :purchase(5)),
    on(40, :view("video")),
    on(41, :purchase(7)),
    on(42, :session),
    on(43, :session),
  ])
  expect journey.turns == [
    turn(1, :new, "search"),
    turn(2, :active, "search"),
    turn(32, :dormant, "search"),
    turn(41, :won_back, "video"),
    turn(42, :active, "video"),
  ]
  expect journey.purchases == [
    Purchase { at: day(2), amount: 5, credit: "search" },
    Purchase { at: day(41), amount: 7, credit: "video" },
  ]
  expect journey.dormant_from() == day(73)
}

test "a user is dormant once the whole period has passed, and ads don't put that off" {
  history = [on(0, :install), on(20, :click("search"))]
  expect follow(sample_policy(), history, day(30) - 1us).stage() == :new
  expect after(30, history).stage() == :dormant
}

test "an active user's reinstall changes no credit" {
  journey =
    after(5, [on(0, :click("search")), on(0, :install), on(4, :click("video")), on(5, :install)])
  expect journey.turns == [turn(0, :new, "search"), turn(5, :active, "search")]
  expect journey.verdicts() == [:won(day(0)), :user_was_active]
  expect journey.reinstalls == 1
}

test "a dormant user's reinstall is a return" {
  journey = after(900, [on(0, :install), on(899, :click("video")), on(900, :install)])
  expect journey.turns
    == [turn(0, :new, none), turn(30, :dormant, none), turn(900, :won_back, "video")]
}

test "an ad from before the lapse can't win a return, and the old credit ends" {
  journey =
    after(31, [on(0, :click("search")), on(0, :install), on(29, :click("video")), on(31, :session)])
  expect journey.turns.last() == turn(31, :won_back, none)
  expect journey.verdicts() == [:won(day(0)), :user_was_active]
}

test "someone who was using the app before any install is never new" {
  journey = after(3, [on(0, :click("search")), on(1, :purchase(2)), on(3, :install)])
  expect journey.turns == [turn(1, :active, none)]
  expect journey.verdicts() == [:already_installed]
  expect journey.reinstalls == 1
}

test "ads alone make nobody a user" {
  journey = after(99, [on(0, :click("search"))])
  expect journey.stage() is none and journey.credit() is none and journey.dormant_from() is none
}

test "the front runner changes as windows close" {
  history = [on(0, :install), on(30, :click("search")), on(36, :view("video"))]
  expect after(36, history).front_runner()?.campaign == "search"
  expect after(36, history).verdicts() == [:pending, :pending]
  expect after(37, history).front_runner()?.campaign == "video"
  expect after(37, history).verdicts() == [:expired, :pending]
  expect after(38, history).front_runner() is none
  expect after(38, history).verdicts() == [:expired, :expired]
}

test "an ad competes for one turn only, however long its window" {
  brief = Policy { ..sample_policy(), inactivity: policy.Span { length: 24h } }
  journey = follow(brief, [on(0, :click("search")), on(0, :install), on(2, :session)], day(3))
  expect journey.turns.map(each => each.credit) == ["search", "search", none, none]
  expect journey.front_runner() is none
}

test "a campaign that the policy doesn't list is refused" {
  expect after(0, [on(0, :view("radio"))]) fails UnknownCampaign { name: "radio" }
}

test "a history in any order gives the same journey, even at one instant" {
  history = [on(0, :click("search")), on(0, :install), on(0, :purchase(5)), on(40, :session)]
  expect after(40, history.reversed()) == after(40, history)
  expect after(40, history).turns[0] == turn(0, :new, "search")
}
