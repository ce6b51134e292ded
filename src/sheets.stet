// Lays a report out as rows and columns, for the command to print.
import csv
import time
import unicode { Align }
import ./charges { Charge, Item }
import ./contest { Ad, Defeat, Ruling }
import ./credit { Report, User }
import ./journey { Journey, Stage }
import ./period_report
import ./periods { Period }
import ./policy { Policy, Span }
import ./statement { Figures, Statement }
import ./times
import ./totals { Total }

type Column { heading: Text, align: Align }

pub type Sheet { columns: List<Column>, rows: List<List<Text>>, total_row: List<Text>? = none }

fn words(heading: Str) -> Column { Column { heading, align: :left } }
fn numbers(heading: Str) -> Column { Column { heading, align: :right } }

pub const no_campaign: Str = "(none)"
const all_campaigns: Str = "(all)"

// What a sheet may show in place of a campaign's name.
pub const campaign_labels = [no_campaign, all_campaigns]

fn credit_cell(campaign: Text?) -> Text { campaign else no_campaign }

// A very long window can end later than a timestamp can say.
fn time_cell(moment: Moment) -> Text {
  if time.Timestamp.of(moment).moment() < moment {
    "after the year 9999"
  } else {
    times.format(moment)
  }
}

table stage_cell(stage: Stage) -> Str {
  :new      => "new"
  :active   => "active"
  :dormant  => "dormant"
  :won_back => "won back"
}

// Has a row for every campaign in the policy, even one that won nothing.
pub fn totals_sheet(policy: Policy, report: Report) -> Sheet {
  var rows = List<List<Text>>()
  for name, campaign in policy.campaigns {
    rows.push(total_cells(name, campaign.network, report.totals.of(name)))
  }

  rows.push(total_cells(credit_cell(none), "", report.totals.of(none)))
  Sheet {
    columns: [
      words("campaign"),
      words("network"),
      numbers("new"),
      numbers("won back"),
      numbers("users held"),
      numbers("rejected ads"),
      numbers("purchases"),
      numbers("revenue"),
    ],
    rows,
    total_row: total_cells(all_campaigns, "", report.totals.overall),
  }
}

fn total_cells(name: Str, network: Str, total: Total) -> List<Text> {
  [
    name,
    network,
    "{total.new_users}",
    "{total.win_backs}",
    "{total.users_held}",
    "{total.rejected_ads}",
    "{total.purchases}",
    "{total.revenue}",
  ]
}

pub fn users_sheet(take users: List<User>, period: Period) -> Sheet {
  Sheet {
    columns: [
      words("user"),
      words("stage"),
      words("credit"),
      words("can change"),
      words("front runner"),
    ],
    rows: period_report.users_in(users, period).map(user_cells),
  }
}

fn user_cells(user: User) -> List<Text> {
  [
    user.id,
    user.journey.stage().map(stage_cell) else "not installed",
    credit_cell(user.journey.credit()),
    next_change(user.journey),
    user.journey.front_runner().map(ad => "{ad.campaign} until {time_cell(ad.window_end())}")
      else "",
  ]
}

fn next_change(followed: Journey) -> Text {
  from = followed.dormant_from() else return "on install"
  if followed.stage() == :dormant {
    "on return"
  } else {
    "on return, if away until {time_cell(from)}"
  }
}

pub fn turns_sheet(users: [User], period: Period) -> Sheet {
  Sheet {
    columns: [words("user"), words("time"), words("stage"), words("credit")],
    rows: period_report.turn_rows(users, period, (user, turn) => [
      user.id,
      time_cell(turn.at),
      stage_cell(turn.stage),
      credit_cell(turn.credit),
    ]),
  }
}

pub fn purchases_sheet(users: [User], period: Period) -> Sheet {
  Sheet {
    columns: [words("user"), words("time"), numbers("amount"), words("credit")],
    rows: period_report.purchase_rows(users, period, (user, purchase) => [
      user.id,
      time_cell(purchase.at),
      "{purchase.amount}",
      credit_cell(purchase.credit),
    ]),
  }
}

pub fn claims_sheet(policy: Policy, users: [User], period: Period) -> Sheet {
  Sheet {
    columns: [
      words("user"),
      words("time"),
      words("ad"),
      words("campaign"),
      words("network"),
      words("verdict"),
      words("reason"),
    ],
    rows: period_report.claim_rows(
      users,
      period,
      (user, rulings) => claims_of(policy, user, rulings),
    ),
  }
}

fn claims_of(policy: Policy, user: User, rulings: [Ruling]) -> List<List<Text>> {
  leader = user.journey.front_runner()

  // Of two equal ads, only the first would win.
  lead = rulings.find_where(ruling => ruling.ad == leader)
  List.filled_by(rulings.size, i => {
    ahead: Text? = if i == lead { none } else { leader?.campaign }
    claim_cells(policy, user.id, rulings[i], ahead)
  })
}

// `ahead` is the campaign of the user's front runner, if that's another ad.
fn claim_cells(policy: Policy, user: Str, ruling: Ruling, ahead: Text?) -> List<Text> {
  ad = ruling.ad
  terms = policy.terms_of(ad.campaign)
  verdict = if ruling.verdict.is_rejection() {
    "rejected"
  } else if ruling.verdict is :pending {
    "pending"
  } else {
    "won"
  }

  reason = reason_cell(ruling, ahead)
  [user, time_cell(ad.at), ad.kind.name, ad.campaign, terms.network, verdict, reason]
}

fn reason_cell(ruling: Ruling, ahead: Text?) -> Text {
  match ruling.verdict {
    :won(turn) => "best claim on the install or return at {time_cell(turn)}"
    :beaten(_, defeat, winner) => defeat_text(defeat, winner)
    :outside_window(turn) => "its {window_text(ruling.ad)} had closed by {time_cell(turn)}"
    :user_was_active => "the user was already active"
    :already_installed => "the user already had the app"
    :expired => "its {window_text(ruling.ad)} closed with no install or return"
    :pending => pending_text(ruling.ad, ahead)
  }
}

fn pending_text(ad: Ad, ahead: Text?) -> Text {
  end = time_cell(ad.window_end())
  rival = ahead else return "can win an install or return before {end}"
  "its window is open until {end}, but an ad from {rival} is ahead"
}

fn window_text(ad: Ad) -> Text { "{Span { length: ad.window }} window" }

fn defeat_text(defeat: Defeat, winner: Str) -> Text {
  match defeat {
    :view_against_click => "{winner} has a click, which beats any view"
    :lower_priority => "{winner} has a higher priority"
    :less_recent => "{winner} has a later ad"
    :later_name => "tied with {winner}, whose name sorts first"
    :duplicate => "repeats the ad that won"
  }
}

table item_cell(item: Item) -> Str {
  :new_user => "new"
  :win_back => "won back"
  :purchase => "purchase"
}

pub fn charges_sheet(policy: Policy, all: [Charge]) -> Sheet {
  Sheet {
    columns: [
      words("time"),
      words("user"),
      words("campaign"),
      words("network"),
      words("for"),
      numbers("price"),
      numbers("owed"),
      words("status"),
    ],
    rows: all.map(charge => [
      time_cell(charge.at),
      charge.user,
      charge.campaign,
      policy.terms_of(charge.campaign).network,
      item_cell(charge.item),
      "{charge.price}",
      "{charge.owed}",
      charge.status.name,
    ]),
  }
}

pub fn statement_sheet(monthly: Statement) -> Sheet {
  Sheet {
    columns: [
      words("month"),
      words("network"),
      numbers("claimed"),
      numbers("new"),
      numbers("won back"),
      numbers("revenue"),
      numbers("owed"),
    ],
    rows: monthly.lines.map(
      line => figure_cells("{line.month}", credit_cell(line.network), line.figures)
    ),
    total_row: figure_cells(all_campaigns, "", monthly.overall),
  }
}

fn figure_cells(month: Str, network: Str, figures: Figures) -> List<Text> {
  [
    month,
    network,
    "{figures.claimed}",
    "{figures.new_users}",
    "{figures.win_backs}",
    "{figures.revenue}",
    "{figures.owed}",
  ]
}

pub fn Sheet.to_table(take self) -> Text {
  var rows = take @rows
  rows.insert(0, @columns.map(column => column.heading))
  if @total_row is some(row) { rows.push(row) }
  unicode.format_table(rows, @columns.map(column => column.align))
}

// Leaves out the total row, so that summing a column doesn't count everything twice.
pub fn Sheet.to_csv(self) -> Text {
  var writer = csv.Writer.for_people(',', line_ending: :lf)
  writer.write_row(@columns.map(column => column.heading))
  for row in @rows { writer.write_row(row) }
  writer.take_text()
}
