// The command: reads a policy and events, replays them with the library, and prints one report.
import cli
import io
import system
import ./charges { OwedTooLarge }
import ./credit { Report }
import ./event_file
import ./journey { UnknownCampaign }
import ./periods { Period, StartTooLate }
import ./policy { Policy }
import ./sheets { Sheet }
import ./statement
import ./times { When }
import ./totals { RevenueTooLarge }

// Says which campaign gets credit for each app user, and why the others don't.
type Command =
  | totals(Options)     // users and revenue for each campaign
  | users(Options)      // who has the credit for each user, and when that can change
  | claims(Options)     // the verdict on each view and click, with its reason
  | turns(Options)      // each user's moves through new, active, dormant and won back
  | purchases(Options)  // the campaign that each purchase is credited to
  | charges(Options)    // each fee and revenue share, and what's owed on it
  | statement(Options)  // what each network claimed, won and is owed, month by month

data Options {
  policy: cli.File,  // the windows, priorities and inactivity period, in JSON
  events: cli.File,  // the events, in CSV
  from: When?,       // leave earlier activity out of the report
  at: When?,         // report as of this time or the end of this date, and not the last event
  csv: Bool,         // print CSV for a script, and not a table
}

Command is cli.Cli

Options is cli.Cli {
  policy as "POLICY", events as "EVENTS", from as "--from TIME", at as "--at TIME"
}

// Each case holds the message for the user.
type Failure = bad_input(Text) | bad_option(Text) | read_failed(Text) | write_failed(Text)

fn Command.options(self) -> Options {
  match self {
    :totals(options)
      | :users(options)
      | :claims(options)
      | :turns(options)
      | :purchases(options)
      | :charges(options)
      | :statement(options) => options
  }
}

fn read_text(file: cli.File) -> Text {
  io.read_text(file.path()) catch e { fail Failure.read_failed("{e}") }
}

fn sheet_for(command: Command, terms: Policy, report: Report, period: Period) -> Sheet {
  match command {
    :totals(_) => sheets.totals_sheet(terms, report)
    :users(_) => sheets.users_sheet(report.users, period)
    :claims(_) => sheets.claims_sheet(terms, report.users, period)
    :turns(_) => sheets.turns_sheet(report.users, period)
    :purchases(_) => sheets.purchases_sheet(report.users, period)
    :charges(_) => sheets.charges_sheet(terms, charges.list_for(terms, report.users, period))
    :statement(_) => sheets.statement_sheet(statement.draw_up(terms, report.users, period))
  }
}

fn render(command: Command) -> Text {
  options = command.options()
  (policy_text, events_text) = (read_text(options.policy), read_text(options.events))
  terms = policy.parse(policy_text) catch e { fail Failure.bad_input("policy: {e}") }
  for label in sheets.labels {
    if terms.campaigns.has(label) {
      fail Failure.bad_input("policy: a campaign can't be named {label}")
    }
  }

  if command is :statement(_)
      and terms.campaigns.any((_, each) => each.network == sheets.no_campaign) {
    fail Failure.bad_input("policy: a network can't be named {sheets.no_campaign}")
  }

  log = event_file.parse(events_text) catch e { fail Failure.bad_input("events: {e}") }
  as_of = options.at.map(at => at.end())
    else log.max_by(event => event.at)?.at
    else fail Failure.bad_input("events: there are none, so give a time with --at")
  period: Period = if options.from is some(from) { :since(from.start()) } else { :all_time }
  end = times.format(as_of)
  report = credit.replay_for(terms, log, period, as_of) catch e {
    fail Failure.bad_input(match e {
      StartTooLate(_) => fail Failure.bad_option("--from is later than the report's time, {end}")
      UnknownCampaign(unknown) => "events: the policy has no campaign named \"{unknown.name}\""
      RevenueTooLarge(_) => "events: the purchases add up to more than can be counted"
    })
  }

  // This is apart from the replay, so that the events are freed before the sheet is made.
  sheet = sheet_for(command, terms, report, period) catch e {
    match e {
      OwedTooLarge(_) => fail Failure.bad_input("the charges add up to more than can be counted")
      RevenueTooLarge(_) => panic("the same purchases were just added up")
    }
  }

  if options.csv { return sheet.to_csv() }
  title = if period is :since(start) {
    "From {times.format(start)} to {end}"
  } else {
    "As of {end}"
  }

  "{title}\n\n" + sheet.to_table()
}

fn run(command: Command) {
  output = render(command)
  io.with_stdout(add => add(output)) catch e {
    fail Failure.write_failed("the output is incomplete: {e}")
  }
}

// Prints the message on standard error, with any control characters escaped, and returns the code.
fn report_error(exit_code: u8, message: Str) -> u8 {
  io.report(exit_code, "credit: {system.unquoted_line(message)}")
}

fn main() -> u8 {
  command = cli.read<Command>("credit") catch e { return cli.report(e) }
  run(command) catch failure {
    return match failure {
      :bad_input(message) => report_error(1, message)
      :bad_option(message) | :read_failed(message) => report_error(2, message)
      :write_failed(message) => report_error(3, message)
    }
  }

  0
}
