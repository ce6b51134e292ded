// Runs every report on generated files, and compares what's printed with the slow model.
import csv
import server/scenarios { run_command }
import ../model { Row, Rules, Tick }
import ../model_generators { ragged_rows, respelled, some_start }
import ../model_reports { ReportName, expected_rows }
import ./harness { table_cells, with_files }

// A policy file can't give a length of less than a second.
fn in_seconds(rules: Rules) -> Rules {
  if rules.scale is :microsecond { Rules { ..rules, scale: :second } } else { rules }
}

fn expect_reports_match_model(
  rules: Rules,
  written: [Row],
  seed: u32,
  early: Tick,
  has_start: Bool,
) {
  rows = model.as_read(written)
  last = rows.map(row => row.at).max() else panic("there's always a row")
  now = if early == 0 { last } else { rules.time_of(20 - early) }
  as_of = model_reports.time_text(model.moment(now))
  from: Int? = if has_start { some_start(rules, rows, now, seed) } else { none }
  var options = if early == 0 { "policy events" } else { "policy events --at {as_of}" }
  var title = "As of {as_of}"
  if from.map(at => model_reports.time_text(model.moment(at))) is some(start) {
    options += " --from {start}"
    title = "From {start} to {as_of}"
  }

  models = model.models_of(rules, rows, now)
  with_files(model_reports.policy_file(rules), model_reports.events_file(written), () => {
    for report in ReportName.all {
      sheet = run_command("{report.name} {options} --csv")
      expect sheet.exit_code == 0
      expect csv.rows(sheet.stdout, ',')[1..]
        == expected_rows(report, rules, models, from, is_table: false)

      lines = run_command("{report.name} {options}").stdout.lines().map(table_cells)
      expect lines[0] == [title] and lines[2] == csv.rows(sheet.stdout, ',')[0]
      expect lines[3..] == expected_rows(report, rules, models, from, is_table: true)
        .map(row => row.filter(cell => not cell.is_empty()))
    }
  })
}

test "every report prints what the model says" (drawn: Rules, seed: u32, early: Tick)
    with scenarios {
  rules = in_seconds(drawn)
  expect_reports_match_model(rules, ragged_rows(rules, seed), seed, early, has_start: false)
}

test "every report on a period prints what the model says" (drawn: Rules, seed: u32, early: Tick)
    with scenarios {
  rules = in_seconds(drawn)
  expect_reports_match_model(rules, ragged_rows(rules, seed), seed, early, has_start: true)
}

test "every report prints what the model says, however the times are written" (
  drawn: Rules,
  seed: u32,
  early: Tick,
  has_start: Bool,
) with scenarios {
  rules = in_seconds(drawn)
  expect_reports_match_model(
    rules,
    respelled(ragged_rows(rules, seed), seed),
    seed,
    early,
    has_start,
  )
}

test "a --from that's no later than the first event changes no row" (
  drawn: Rules,
  seed: u32,
  lead: Tick,
) with scenarios {
  rules = in_seconds(drawn)
  rows = ragged_rows(rules, seed)
  first = rows.map(row => row.at).min() else panic("there's always a row")
  start = model_reports.time_text(model.moment(first - lead * rules.scale.micros))
  with_files(model_reports.policy_file(rules), model_reports.events_file(rows), () => {
    for report in ReportName.all {
      command = "{report.name} policy events"
      expect run_command("{command} --from {start}").stdout.lines()[1..]
        == run_command(command).stdout.lines()[1..]
    }
  })
}
