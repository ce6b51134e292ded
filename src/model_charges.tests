// A slow model of the charges and the statement, in whole cents, written from the rules in
// README.md.
import time
import ./model { Model, Name, Rules, is_counted, moment }

pub data Bill {
  at: Moment,
  user: Text,
  campaign: Name,
  item: Text,
  price: Int,
  owed: Int = 0,
  status: Text,
}

fn month_of(at: Moment) -> Text { time.date(at).year_month().text() }

fn fees_at(user: Model, at: Moment) -> List<Bill> {
  turns = user.turns()
  var bills = List<Bill>()
  for i, turn in turns {
    if turn.stage is not :new | :won_back { continue }
    campaign = user.winner(turn.at.micros())?.campaign else continue
    terms = user.rules.terms[Int(campaign)]
    (item, price) = if turn.stage is :new {
      ("new", terms.new_fee)
    } else {
      ("won back", terms.win_back_fee)
    }

    (dated, status) = match turns.get(i + 1) {
      none => (turn.at, "pending")
      some(next) => (next.at, if next.stage is :dormant { "waived" } else { "due" })
    }

    if dated == at {
      bills.push(Bill { at, user: user.id(), campaign, item, price, status })
    }
  }

  bills
}

fn shares_at(user: Model, at: Moment) -> List<Bill> {
  win = user.turns().last_where(turn => turn.stage is :new | :won_back and turn.at <= at)
    else return []
  campaign = user.winner(win.at.micros())?.campaign else return []
  terms = user.rules.terms[Int(campaign)]
  if terms.share_ticks is some(ticks)
      and at.micros() >= win.at.micros() + ticks * user.rules.scale.micros {
    return []
  }

  amounts = user.rows
    .filter(row => row.kind is :purchase and moment(row.at) == at)
    .map(row => Int(row.cents))
  amounts.sorted().map(cents => {
    exact = cents * terms.percent
    price = exact / 100 + Int(exact % 100 >= 50)
    Bill { at, user: user.id(), campaign, item: "purchase", price, status: "due" }
  })
}

pub fn expected_charges(rules: Rules, models: [Model], from: Int?) -> List<Bill> {
  var times = models
    .flat_map(user => user.turns().map(turn => turn.at) + user.rows.map(row => moment(row.at)))
    .sorted()
  times.dedup()
  bills = times
    .flat_map(at => models.flat_map(user => fees_at(user, at) + shares_at(user, at)))
    .filter(bill => bill.price > 0)
  List
    .filled_by(bills.size, i => after_cap(rules, bills[i], bills[..i]))
    .filter(bill => is_counted(bill.at.micros(), from))
}

fn after_cap(rules: Rules, bill: Bill, earlier: [Bill]) -> Bill {
  if bill.status != "due" { return bill }
  asked = earlier
    .filter(each => each.status == "due" and each.campaign == bill.campaign)
    .filter(each => month_of(each.at) == month_of(bill.at))
    .sum(each => each.price)
  if rules.terms[Int(bill.campaign)].cap is some(cap) and asked + bill.price > cap {
    Bill { ..bill, owed: max(cap - asked, 0), status: "capped" }
  } else {
    Bill { ..bill, owed: bill.price }
  }
}

// The figures are claimed, new, won back, revenue and owed.
pub data MonthRow { month: Text, network: Text?, figures: [Int; 5] }

pub fn expected_statement(rules: Rules, models: [Model], from: Int?) -> List<MonthRow> {
  bills = expected_charges(rules, models, from)
  var months = models.flat_map(user => user.rows.map(row => month_of(moment(row.at)))).sorted()
  months.dedup()
  networks: List<Text?> = ["net-a", "net-b", "net-c", none]
  rows = months.flat_map(
    month => networks.map(network => month_row(rules, models, bills, from, month, network))
  )
  rows.filter(row => row.figures != [0; 5])
}

fn network_of(rules: Rules, credit: Text?) -> Text? {
  rules.network(try Name.from_name(try credit))
}

fn month_row(
  rules: Rules,
  models: [Model],
  bills: [Bill],
  from: Int?,
  month: Str,
  network: Text?,
) -> MonthRow {
  var claimed = 0, new_users = 0, win_backs = 0, revenue = 0
  for user in models {
    for turn in user.turns()
        .filter(turn => turn.stage is :new | :won_back and month_of(turn.at) == month) {
      if not is_counted(turn.at.micros(), from) { continue }
      if user.eligible_ads(turn.at.micros()).any(ad => network == rules.network(ad.campaign)) {
        claimed += 1
      }

      if network_of(rules, turn.credit) != network { continue }
      if turn.stage is :new { new_users += 1 } else { win_backs += 1 }
    }

    for row in user.rows.filter(
      row => row.kind is :purchase
        and month_of(moment(row.at)) == month
        and is_counted(row.at, from)
    ) {
      if network_of(rules, user.credit_at(row.at)) == network { revenue += row.cents }
    }
  }

  owed = bills
    .filter(bill => month_of(bill.at) == month and network == rules.network(bill.campaign))
    .sum(bill => bill.owed)
  MonthRow { month, network, figures: [claimed, new_users, win_backs, revenue, owed] }
}
