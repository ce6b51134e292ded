// The command: reads a policy and events, replays them with the library, and prints one report.
import cli
import io
import system
import ./charges { OwedTooLarge }
import ./credit { Report }
import ./event_file
import ./events { Event }
import ./journey { UnknownCampaign }
import ./periods { Period, StartTooLate }
import ./policy { Policy }
import ./sheets { Sheet }
import ./statement
import ./times { When }
import ./totals { RevenueTooLarge }

// Says which campaign gets credit for each app user, and why the others don't.
type Command =
  | totals(Options)     // users and revenue for each campaign
  | users(Options)      // who has the credit for each user, and when that can change
  | claims(Options)     // the verdict on each view and click, with its reason
  | turns(Options)      // each user's moves through new, active, dormant and won back
  | purchases(Options)  // the campaign that each purchase is credited to
  | charges(Options)    // each fee and revenue share, and what's owed on it
  | statement(Options)  // what each network claimed, won and is owed, month by month

data Options {
  policy: cli.File,  // the windows, priorities and inactivity period, in JSON
  events: cli.File,  // the events, in CSV
  from: When?,       // leave earlier activity out of the report
  at: When?,         // report as of this time or the end of this date, and not the last event
  csv: Bool,         // print CSV for a script, and not a table
}

Command is cli.Cli

Options is cli.Cli {
  policy as "POLICY", events as "EVENTS", from as "--from TIME", at as "--at TIME"
}

// Each case holds the message for the user.
type Failure = bad_input(Text) | bad_option(Text) | read_failed(Text) | write_failed(Text)

fn Command.options(self) -> Options {
  match self {
    :totals(options)
      | :users(options)
      | :claims(options)
      | :turns(options)
      | :purchases(options)
      | :charges(options)
      | :statement(options) => options
  }
}

fn read_text(file: cli.File) -> Text {
  io.read_text(file.path()) catch e { fail Failure.read_failed("{e}") }
}

fn parse_policy(text: Str) -> Policy {
  policy.parse(text) catch e { fail Failure.bad_input("policy: {e}") }
}

fn parse_events(text: Str) -> List<Event> {
  event_file.parse(text) catch e { fail Failure.bad_input("events: {e}") }
}

// Only the statement puts a label in its column of networks.
fn Command.network_labels(self) -> List<Str> {
  if self is :statement(_) { [sheets.no_campaign] } else { [] }
}

// A campaign or a network that's named like one of the report's labels couldn't be told from it.
fn refuse_reserved_names(command: Command, terms: Policy) {
  for label in sheets.campaign_labels {
    if terms.campaigns.has(label) {
      fail Failure.bad_input("policy: a campaign can't be named {label}")
    }
  }

  for label in command.network_labels() {
    if terms.campaigns.any((_, campaign) => campaign.network == label) {
      fail Failure.bad_input("policy: a network can't be named {label}")
    }
  }
}

fn Options.period(self) -> Period {
  if @from is some(from) { :since(from.start()) } else { :all_time }
}

fn Options.report_time(self, log: [Event]) -> Moment {
  @at.map(at => at.end())
    else log.max_by(event => event.at)?.at
    else fail Failure.bad_input("events: there are none, so give a time with --at")
}

fn replay(terms: Policy, log: [Event], period: Period, as_of: Moment) -> Report {
  credit.replay_for(terms, log, period, as_of) catch e {
    match e {
      StartTooLate(_) =>
        fail Failure.bad_option("--from is later than the report's time, {times.format(as_of)}")
      UnknownCampaign(unknown) =>
        fail Failure.bad_input("events: the policy has no campaign named \"{unknown.name}\"")
      RevenueTooLarge(_) =>
        fail Failure.bad_input("events: the purchases add up to more than can be counted")
    }
  }
}

fn sheet_for(command: Command, terms: Policy, take report: Report, period: Period) -> Sheet {
  {
    match command {
      :totals(_) => sheets.totals_sheet(terms, report)
      :users(_) => sheets.users_sheet(report.users, period)
      :claims(_) => sheets.claims_sheet(terms, report.users, period)
      :turns(_) => sheets.turns_sheet(report.users, period)
      :purchases(_) => sheets.purchases_sheet(report.users, period)
      :charges(_) => sheets.charges_sheet(terms, charges.list_for(terms, report.users, period))
      :statement(_) => sheets.statement_sheet(statement.draw_up(terms, report.users, period))
    }
  } catch e {
    match e {
      OwedTooLarge(_) => fail Failure.bad_input("the charges add up to more than can be counted")
      RevenueTooLarge(_) => panic("the replay has added up the same purchases")
    }
  }
}

fn title(period: Period, as_of: Moment) -> Text {
  match period {
    :all_time => "As of {times.format(as_of)}"
    :since(start) => "From {times.format(start)} to {times.format(as_of)}"
  }
}

fn render(command: Command) -> Text {
  options = command.options()
  (policy_text, events_text) = (read_text(options.policy), read_text(options.events))
  terms = parse_policy(policy_text)
  refuse_reserved_names(command, terms)
  log = parse_events(events_text)
  (period, as_of) = (options.period(), options.report_time(log))

  // These are two statements, so that the events are freed before the sheet is made.
  report = replay(terms, log, period, as_of)
  sheet = sheet_for(command, terms, report, period)
  if options.csv { sheet.to_csv() } else { "{title(period, as_of)}\n\n" + sheet.to_table() }
}

fn run(command: Command) {
  output = render(command)
  io.with_stdout(add => add(output)) catch e {
    fail Failure.write_failed("the output is incomplete: {e}")
  }
}

// Prints the message on standard error, with any control characters escaped, and returns the code.
fn report_error(exit_code: u8, message: Str) -> u8 {
  io.report(exit_code, "credit: {system.unquoted_line(message)}")
}

fn main() -> u8 {
  command = cli.read<Command>("credit") catch e { return cli.report(e) }
  run(command) catch failure {
    return match failure {
      :bad_input(message) => report_error(1, message)
      :bad_option(message) | :read_failed(message) => report_error(2, message)
      :write_failed(message) => report_error(3, message)
    }
  }

  0
}
