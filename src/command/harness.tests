// Runs the real main on a simulated machine, for src/main.tests and the tests in this folder.
import server/scenarios { CommandResult, run_command }
import ../main as program

pub const example_policy: Str = embed "../../example/policy.json"
pub const example_events: Str = embed "../../example/events.csv"
pub const header = "time,user,event,campaign,amount\n"

// The machine starts with these two files, named "policy" and "events".
pub fn with_files(policy: Str, events: Str, scene: fn()) {
  scenarios.run(
    program.main,
    autostart: false,
    files: [("policy", policy), ("events", events)],
    scene,
  )
}

// `command` is a report and its options, and `rows` are the events below the usual headings.
pub fn expect_report(command: Str, policy: Str, rows: Str, lines: Str) {
  with_files(policy, header + rows, () => {
    expect run_command("{command} policy events") == CommandResult { stdout: "{lines}\n" }
  })
}

// Columns are at least two spaces apart. An empty cell can't be seen, so it's left out.
pub fn table_cells(line: Str) -> List<Text> {
  line.split_text("  ").map(cell => Text(cell.trim())).filter(cell => not cell.is_empty())
}
