import ./events { Event, Money }
import ./policy { Amount, Percent, Span }
import ./samples { day, on, sample_policy }

// The sample policy, in which "search" has these terms and the other campaigns charge nothing.
fn priced(
  new_fee: Price = 0,
  win_back_fee: Price = 0,
  percent: Percent = 0,
  window: Duration? = none,
  cap: Price? = none,
) -> Policy {
  var terms = sample_policy()
  edit search = terms.campaigns.get("search") else panic("the sample has it")
  search.new_fee = Amount { price: new_fee }
  search.win_back_fee = Amount { price: win_back_fee }
  search.revenue_share = percent
  search.share_window = window.map(length => Span { length })
  search.monthly_cap = cap.map(price => Amount { price })
  terms
}

const fee_policy = priced(new_fee: 3, win_back_fee: 1)

// Each charge as of a day, as "day user item price owed status".
fn summary(terms: Policy, log: [Event], now: Int, period: Period = :all_time) -> List<Text> {
  list_for(terms, credit.replay(terms, log, day(now)).users, period).map(charge => {
    days = (charge.at - day(0)).seconds() / 86_400
    "{days} {charge.user} {charge.item.name} {charge.price} {charge.owed} {charge.status.name}"
  })
}

fn install_on(n: Int, user: Str = "ann") -> List<Event> {
  [on(n, :click("search"), user), on(n, :install, user)]
}

fn active_on(n: Int, user: Str) -> List<Event> { install_on(n, user) + [on(n, :session, user)] }

test "a fee is pending until the user turns active, and then due" {
  log = install_on(1) + [on(5, :session)]
  expect summary(fee_policy, log, 4) == ["1 ann new_user 3.00 0.00 pending"]
  expect summary(fee_policy, log, each(5, 99)) == ["5 ann new_user 3.00 3.00 due"]
}

test "a fee is waived for good when the user turns dormant" {
  log = install_on(1) + [on(40, :session), on(41, :session)]
  expect summary(fee_policy, log, 30) == ["1 ann new_user 3.00 0.00 pending"]
  expect summary(fee_policy, log, each(31, 41)) == ["31 ann new_user 3.00 0.00 waived"]
}

test "fees go by time, then user, then age" {
  log = install_on(31, "bob") + install_on(1, "bob") + install_on(31) + install_on(2, "cho")
  expect summary(fee_policy, log, 31) == [
    "2 cho new_user 3.00 0.00 pending",
    "31 ann new_user 3.00 0.00 pending",
    "31 bob new_user 3.00 0.00 waived",
    "31 bob win_back 1.00 0.00 pending",
  ]
}

test "a fee of zero isn't listed" { expect summary(sample_policy(), install_on(1), 1).is_empty() }

test "a share window closes as an ad's does, and opens again with each win" {
  log = install_on(1) + install_on(50) + [1, 3, 4, 52, 53].map(n => on(n, :purchase(10)))
  expect summary(priced(percent: 10, window: 72h), log, 99) == [
    "1 ann purchase 1.00 1.00 due",
    "3 ann purchase 1.00 1.00 due",
    "52 ann purchase 1.00 1.00 due",
  ]
  expect summary(priced(percent: 10, window: 0s), log, 99).is_empty()
  expect summary(priced(percent: 10), log, 99).size == 5
}

test "an endless share stops when the campaign loses the credit" {
  rival: List<Event> = each([], [on(50, :click("video"))])
  expect summary(priced(percent: 10), install_on(1) + rival + [on(50, :purchase(10))], 50)
    .is_empty()
}

test "a share is rounded to the nearest cent, halves up" (amount: Price, percent: Percent) {
  terms = priced(percent: percent)
  for paid in [amount, Money.units(Int.max_value() - amount.units)] {
    report = credit.replay(terms, install_on(1) + [on(1, :purchase(paid))], day(1))
    cents = list(terms, report.users).sum(charge => charge.price.units)
    expect -50 < i128(cents) * 100 - i128(paid.units) * percent <= 50
  }
}

test "only due charges use up a cap, and each month has its own" {
  log = install_on(0)
    + install_on(20, "bob")
    + active_on(30, "cho")
    + active_on(30, "dee")
    + active_on(30, "eve")
    + active_on(31, "fay")
  expect summary(priced(new_fee: 3, cap: 4), log, 31) == [
    "20 bob new_user 3.00 0.00 pending",
    "30 ann new_user 3.00 0.00 waived",
    "30 cho new_user 3.00 3.00 due",
    "30 dee new_user 3.00 1.00 capped",
    "30 eve new_user 3.00 0.00 capped",
    "31 fay new_user 3.00 3.00 due",
  ]
}

test "a fee uses up the cap of the month when it falls due" {
  log = active_on(29, "ann") + install_on(30, "bob") + [on(31, :session, "bob")]
  expect summary(priced(new_fee: 3, cap: 4), log, 31)
    == ["29 ann new_user 3.00 3.00 due", "31 bob new_user 3.00 3.00 due"]
}

test "a cap of zero caps every due charge, and no other" {
  expect summary(priced(new_fee: 3, cap: 0), install_on(0) + active_on(0, "bob"), 0)
    == ["0 ann new_user 3.00 0.00 pending", "0 bob new_user 3.00 0.00 capped"]
}

test "only what's owed has to fit in 64 bits" {
  most = Money.units(Int.max_value())
  log = active_on(0, "ann") + active_on(0, "bob") + install_on(0, "cho") + active_on(365, "dee")
  expect summary(priced(new_fee: most, cap: most), log, 364).size == 3
  expect summary(priced(new_fee: most, cap: most), log, 365) fails OwedTooLarge {}
  expect summary(priced(new_fee: most), log, 0) fails OwedTooLarge {}
}

test "a period that begins in the middle of a month gets no new cap" {
  log = active_on(1, "ann") + active_on(15, "bob")
  expect summary(priced(new_fee: 3, cap: 4), log, 20, :since(day(15)))
    == ["15 bob new_user 3.00 1.00 capped"]
}

test "a fee is in the period when it's settled, wherever its install is" {
  log = install_on(0) + install_on(1, "bob") + [on(10, :session, "bob")] + install_on(9, "cho")
  expect summary(fee_policy, log, 30, :since(day(10)))
    == ["10 bob new_user 3.00 3.00 due", "30 ann new_user 3.00 0.00 waived"]
}

test "a total owed that doesn't fit is refused, even if it's before the period" {
  terms = priced(new_fee: Money.units(Int.max_value()))
  log = active_on(0, "ann") + active_on(0, "bob")
  expect summary(terms, log, 99, :since(day(99))) fails OwedTooLarge {}
}
