// Lays a report out as rows and columns, for the command to print.
import unicode { Align }
import ./credit { Report }
import ./policy { Policy }
import ./totals { Total }

type Column { heading: Text, align: Align }

pub type Sheet { columns: List<Column>, rows: List<List<Text>>, total_row: List<Text>? = none }

fn words(heading: Str) -> Column { Column { heading, align: :left } }
fn numbers(heading: Str) -> Column { Column { heading, align: :right } }

fn credit_cell(campaign: Text?) -> Text { campaign else "(none)" }

// Has a row for every campaign in the policy, even one that won nothing.
pub fn totals_sheet(policy: Policy, report: Report) -> Sheet {
  var rows = List<List<Text>>()
  for name, campaign in policy.campaigns {
    rows.push(total_cells(name, campaign.network, report.totals.of(name)))
  }

  rows.push(total_cells(credit_cell(none), "", report.totals.of(none)))
  Sheet {
    columns: [
      words("campaign"),
      words("network"),
      numbers("new"),
      numbers("won back"),
      numbers("users held"),
      numbers("rejected ads"),
      numbers("purchases"),
      numbers("revenue"),
    ],
    rows,
    total_row: total_cells("(all)", "", report.totals.overall),
  }
}

fn total_cells(name: Str, network: Str, total: Total) -> List<Text> {
  [
    name,
    network,
    "{total.new_users}",
    "{total.win_backs}",
    "{total.users_held}",
    "{total.rejected_ads}",
    "{total.purchases}",
    "{total.revenue}",
  ]
}

pub fn Sheet.to_table(take self) -> Text {
  var rows = take @rows
  rows.insert(0, @columns.map(column => column.heading))
  if @total_row is some(row) { rows.push(row) }
  unicode.format_table(rows, @columns.map(column => column.align))
}
