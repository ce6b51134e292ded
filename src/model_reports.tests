// Writes the model's inputs as files, and says what each report should print for them.
import time
import ./contest { Verdict }
import ./model { Model, Name, Row, Rules, expected_total, is_counted, moment }
import ./model_charges
import ./totals { Total }

pub type ReportName = totals | users | claims | turns | purchases | charges | statement

pub fn time_text(at: Moment) -> Text { time.Timestamp.of(at).text() }

fn money_text(cents: Int) -> Text { "{cents / 100}.{(cents % 100).zero_pad(2)}" }

// It isn't alphabetical, since totals are listed in the policy's order and ties aren't settled by
// it.
const policy_order = [Name.b, :c, :a]

pub fn policy_file(rules: Rules) -> Text {
  seconds = rules.scale.micros / 1_000_000
  campaigns = policy_order.map(name => {
    terms = rules.terms[Int(name)]
    window = terms.share_ticks.map(ticks => "\"share_window\": \"{ticks * seconds}s\",") else ""
    cap = terms.cap.map(cents => "\"monthly_cap\": \"{money_text(cents)}\",") else ""
    """
      "{name.name}": \{"network": "{rules.network(name)}", "priority": {terms.priority},
        "new_fee": "{money_text(terms.new_fee)}",
        "win_back_fee": "{money_text(terms.win_back_fee)}",
        "revenue_share": {terms.percent}, {window} {cap}
        "click_window": "{terms.click_ticks * seconds}s",
        "view_window": "{terms.view_ticks * seconds}s"}
      """
  })

  """
    \{"inactivity": "{rules.inactivity * seconds}s", "campaigns": \{{campaigns.join(", ")}}}
    """
}

fn time_cell(row: Row) -> Text {
  at = moment(row.at)
  match row.spelling {
    :utc => time_text(at)
    :ahead => time_text(at + 13h).replace("Z", "+13:00")
    :behind => time_text(at - 90m).replace("Z", "-01:30")
    :date => time_text(at).first_bytes(10)
  }
}

pub fn events_file(rows: [Row]) -> Text {
  var text = "time,user,event,campaign,amount\n"
  for row in rows {
    rest = match row.kind {
      :view | :click => "{row.campaign.name},"
      :install | :session => ","
      :purchase => ",{money_text(row.cents)}"
    }

    text.add("{time_cell(row)},{row.person.name},{row.kind.name},{rest}\n")
  }

  text
}

// Returns the cells below the headings. Only a table has the row for all campaigns.
pub fn expected_rows(
  report: ReportName,
  rules: Rules,
  models: [Model],
  from: Int?,
  is_table: Bool,
) -> List<List<Text>> {
  match report {
    :totals => total_rows(rules, models, from, is_table)
    :users => models.filter(user => not user.rows_from(from).is_empty()).map(user_row)
    :claims => models.flat_map(user => copy claim_rows(user).last_items(user.ad_count(from)))
    :turns => models.flat_map(
      user => user.turns().filter(turn => is_counted(turn.at.micros(), from)).map(turn => [
        user.id(),
        time_text(turn.at),
        turn.stage.name.replace("_", " "),
        turn.credit else "(none)",
      ])
    )
    :purchases => models.flat_map(
      user => user.rows_from(from).filter(row => row.kind is :purchase).map(row => [
        user.id(),
        time_text(moment(row.at)),
        money_text(row.cents),
        user.credit_at(row.at) else "(none)",
      ])
    )
    :charges => model_charges.expected_charges(rules, models, from).map(bill => [
      time_text(bill.at),
      bill.user,
      bill.campaign.name,
      rules.network(bill.campaign),
      bill.item,
      money_text(bill.price),
      money_text(bill.owed),
      bill.status,
    ])
    :statement => statement_rows(rules, models, from, is_table)
  }
}

fn statement_rows(rules: Rules, models: [Model], from: Int?, is_table: Bool) -> List<List<Text>> {
  months = model_charges.expected_statement(rules, models, from)
  var rows = months.map(row => statement_row(row.month, row.network else "(none)", row.figures))
  sums = List.filled_by(5, i => months.sum(row => row.figures[i]))
  if is_table { rows.push(statement_row("(all)", "", sums)) }
  rows
}

fn statement_row(month: Str, network: Str, figures: [Int]) -> List<Text> {
  labels: List<Text> = [month, network]
  labels + figures[..3].map(count => "{count}") + figures[3..].map(money_text)
}

fn total_rows(rules: Rules, models: [Model], from: Int?, is_table: Bool) -> List<List<Text>> {
  var rows = List<List<Text>>(), all = List<Total>()
  for name in policy_order {
    all.push(expected_total(models, name.name, from))
    rows.push(total_row(name.name, rules.network(name), all.last_items(1)))
  }

  all.push(expected_total(models, none, from))
  rows.push(total_row("(none)", "", all.last_items(1)))
  if is_table { rows.push(total_row("(all)", "", all)) }
  rows
}

fn total_row(label: Str, owner: Str, parts: [Total]) -> List<Text> {
  [
    label,
    owner,
    "{parts.sum(total => total.new_users)}",
    "{parts.sum(total => total.win_backs)}",
    "{parts.sum(total => total.users_held)}",
    "{parts.sum(total => total.rejected_ads)}",
    "{parts.sum(total => total.purchases)}",
    money_text(parts.sum(total => total.revenue.units)),
  ]
}

fn window_end(rules: Rules, ad: Row) -> Text { time_text(moment(ad.at + rules.window(ad))) }

fn user_row(user: Model) -> List<Text> {
  change: Text = match user.dormant_from() {
    none => "on install"
    some(from) if from <= user.now => "on return"
    some(from) => "on return, if away until {time_text(moment(from))}"
  }

  [
    user.id(),
    user.turns().last().map(turn => turn.stage.name.replace("_", " ")) else "not installed",
    user.credit_at(user.now) else "(none)",
    change,
    user.front_runner().map(ad => "{ad.campaign.name} until {window_end(user.rules, ad)}") else "",
  ]
}

fn claim_rows(user: Model) -> List<List<Text>> {
  (ads, verdicts) = (user.rows.filter(row => row.is_ad()), user.verdicts())
  List.filled_by(ads.size, i => {
    (ad, verdict) = (ads[i], verdicts[i].1)
    [
      user.id(),
      time_text(moment(ad.at)),
      ad.kind.name,
      ad.campaign.name,
      user.rules.network(ad.campaign),
      match verdict {
        :won(_) => "won"
        :pending => "pending"
        else => "rejected"
      },
      reason(user, i, ad, verdict),
    ]
  })
}

fn reason(user: Model, position: Int, ad: Row, verdict: Verdict) -> Text {
  (window, end) = (length_text(user.rules.window(ad) / 1_000_000), window_end(user.rules, ad))
  match verdict {
    :won(turn) => "best claim on the install or return at {time_text(turn)}"
    :beaten(_, :view_against_click, winner) => "{winner} has a click, which beats any view"
    :beaten(_, :lower_priority, winner) => "{winner} has a higher priority"
    :beaten(_, :less_recent, winner) => "{winner} has a later ad"
    :beaten(_, :later_name, winner) => "tied with {winner}, whose name sorts first"
    :beaten(_, :duplicate, _) => "repeats the ad that won"
    :outside_window(turn) => "its {window} window had closed by {time_text(turn)}"
    :user_was_active => "the user was already active"
    :already_installed => "the user already had the app"
    :expired => "its {window} window closed with no install or return"
    :pending => match user.with_install_now().verdicts()[position].1 {
      :beaten(_, _, winner) => "its window is open until {end}, but an ad from {winner} is ahead"
      else => "can win an install or return before {end}"
    }
  }
}

fn length_text(seconds: Int) -> Text {
  if seconds % 86_400 == 0 { return "{seconds / 86_400}d" }
  if seconds % 3600 == 0 { return "{seconds / 3600}h" }
  if seconds % 60 == 0 { "{seconds / 60}m" } else { "{seconds}s" }
}
