// What the command refuses, and its exit codes. The tests of its reports are in command/.
import server/scenarios { CommandResult, run_command, start_command, write_file }
import ./command/harness { example_events, example_policy, header, with_files }
import ./command/policies { campaign, policy_of }

fn expect_refusal(exit_code: u8, message: Str) {
  refusal = CommandResult { exit_code, stderr: "credit: {message}\n" }
  expect run_command("totals policy events") == refusal
  expect run_command("totals policy events --from 2026-03-01") == refusal
}

test "bad input exits with 1, and prints no report" with scenarios {
  with_files(example_policy, header + "2026-03-01,ann,click,radio,\n", () => {
    expect_refusal(1, `events: the policy has no campaign named "radio"`)
    write_file("events", header + "2026-03-01,ann,purchase,,\n")
    expect_refusal(1, "events: line 2: a purchase needs an amount")
    write_file("events", header + "2026-03-01,ann,purchase,,90000000000000000\n".repeat(2))
    expect_refusal(1, "events: the purchases add up to more than can be counted")
    write_file("events", header)
    expect_refusal(1, "events: there are none, so give a time with --at")
    expect run_command("totals policy events --at 2026-03-01").exit_code == 0
    write_file("policy", example_policy.replace("30d", "0d"))
    expect_refusal(1, "policy: the inactivity period can't be zero")
    write_file("policy", example_policy.replace("come-back", "(none)"))
    expect_refusal(1, "policy: a campaign can't be named (none)")
  })
}

test "a bad term exits with 1, and is named" with scenarios {
  terms = policy_of("30d", [campaign("a", "Findr", "'revenue_share': 101")])
  with_files(terms, header + "2026-03-01,ann,install,,\n", () => {
    expect run_command("statement policy events") == CommandResult {
      exit_code: 1,
      stderr: "credit: policy: \"campaigns.*.revenue_share\": must be 0 to 100\n",
    }
  })
}

test "only the statement refuses a network named (none)" with scenarios {
  with_files(example_policy.replace("Findr", "(none)"), example_events, () => {
    expect run_command("{each("totals", "charges")} policy events").exit_code == 0
    expect run_command("statement policy events")
      == CommandResult { exit_code: 1, stderr: "credit: policy: a network can't be named (none)\n" }
    write_file("policy", example_policy.replace("Findr", "(all)"))
    expect run_command("statement policy events").exit_code == 0
  })
}

test "the statement refuses a network named (none) even if it would have no row" with scenarios {
  terms = policy_of("30d", [campaign("search", "(none)")])
  with_files(terms, header + "2026-03-01,ann,install,,\n", () => {
    expect run_command("statement policy events")
      == CommandResult { exit_code: 1, stderr: "credit: policy: a network can't be named (none)\n" }
  })
}

test "of several mistakes, the first to be reported is in the policy, then a row, then --from"
    with scenarios {
  terms = policy_of("30d", [campaign("(all)", "(none)")])
  rows = "2026-03-01,ann,click,radio,\n"
  command = "statement policy events --from 2026-04-01"
  with_files(terms, header + rows + "2026-03-01,,install,,\n", () => {
    expect run_command("statement policy x").stderr.contains("no such file")
    expect run_command(command).stderr.contains("a campaign can't be named (all)")
    write_file("policy", policy_of("30d", [campaign("a", "(none)")]))
    expect run_command(command).stderr.contains("a network can't be named (none)")
    write_file("policy", example_policy)
    expect run_command(command).stderr.contains("line 3: the user is missing")
    write_file("events", header + rows)
    expect run_command(command).stderr.contains("--from is later")
  })
}

test "a wrong command line or a missing file exits with 2" with scenarios {
  with_files(example_policy, example_events, () => {
    expect run_command("totals policy x")
      == CommandResult { exit_code: 2, stderr: "credit: \"x\": no such file or folder\n" }
    expect run_command("totals policy events --at noon").exit_code == 2
    expect run_command("totals policy").exit_code == 2
    expect run_command("--help").stdout.contains("usage")
  })
}

test "a reader that goes away ends the tool with 141" with scenarios {
  with_files(example_policy, example_events, () => {
    process = start_command("totals policy events")
    process.close_output()
    expect process.wait_for_exit(1m) == 141
  })
}
