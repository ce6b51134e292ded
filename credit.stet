// What other projects import. Start from `replay`.

pub module

// This covers every module that the library imports from src/.
must only panic explicitly

import csv
import json
import ./src/charges as charging
import ./src/contest
import ./src/credit as replaying
import ./src/event_file
import ./src/event_row
import ./src/event_table
import ./src/events
import ./src/journey
import ./src/months
import ./src/period_report
import ./src/periods
import ./src/policy
import ./src/statement as statements
import ./src/totals

pub type Percent = policy.Percent

pub type Amount = policy.Amount

// What goes in.
pub type Policy = policy.Policy
pub type Campaign = policy.Campaign
pub type Span = policy.Span
pub type Event = events.Event
pub type Action = events.Action
pub type Money = events.Money
pub type Price = events.Price
pub type Period = periods.Period

// What comes out.
pub type Report = replaying.Report
pub type PeriodReport = period_report.PeriodReport
pub type User = replaying.User
pub type Journey = journey.Journey
pub type Stage = journey.Stage
pub type Turn = journey.Turn
pub type Purchase = journey.Purchase
pub type Ad = contest.Ad
pub type AdKind = contest.AdKind
pub type Ruling = contest.Ruling
pub type Verdict = contest.Verdict
pub type Defeat = contest.Defeat
pub type Totals = totals.Totals
pub type Total = totals.Total
pub type Charge = charging.Charge
pub type Item = charging.Item
pub type Status = charging.Status
pub type Statement = statements.Statement
pub type Line = statements.Line
pub type Figures = statements.Figures
pub type Month = months.Month

// Why input is refused.
pub type BadRow = event_row.BadRow
pub type Mistake = event_row.Mistake
pub type MissingColumn = event_table.MissingColumn
pub type UnknownCampaign = journey.UnknownCampaign
pub type RevenueTooLarge = totals.RevenueTooLarge
pub type OwedTooLarge = charging.OwedTooLarge
pub type StartTooLate = periods.StartTooLate

// Reads a policy from JSON.
pub fn parse_policy(source: [u8]) -> Policy fails json.Error { policy.parse(source) }

// Reads events from CSV, with the columns time, user, event, campaign and amount. If there's a
// currency column, the purchases have to agree in it.
pub fn parse_events(text: Str) -> List<Event>
    fails BadRow | MissingColumn | csv.ParseError | csv.RecordError {
  event_file.parse(text)
}

// Reports how things stood at `as_of`, leaving out later events. They may come in any order.
pub fn replay(terms: Policy, log: [Event], as_of: Moment) -> Report
    fails UnknownCampaign | RevenueTooLarge {
  replaying.replay(terms, log, as_of)
}

// Replays the events, and lists each fee and revenue share whose price isn't zero, in order.
pub fn charges(terms: Policy, log: [Event], as_of: Moment) -> List<Charge>
    fails UnknownCampaign | RevenueTooLarge | OwedTooLarge {
  charging.list(terms, replay(terms, log, as_of).users)
}

// Replays the events, and says what each network claimed, won and is owed, month by month.
pub fn statement(terms: Policy, log: [Event], as_of: Moment) -> Statement
    fails UnknownCampaign | RevenueTooLarge | OwedTooLarge {
  statements.draw_up(terms, replay(terms, log, as_of).users, :all_time)
}

// Reports on the period from `from` to `as_of`, including both. Pass the earlier events too, since
// they decide who has the credit.
pub fn replay_from(terms: Policy, log: [Event], from: Moment, as_of: Moment) -> PeriodReport
    fails StartTooLate | UnknownCampaign | RevenueTooLarge {
  period_report.replay(terms, log, :since(from), as_of)
}

// Lists the charges whose time is in that period. Earlier ones still use up their month's cap.
pub fn charges_from(terms: Policy, log: [Event], from: Moment, as_of: Moment) -> List<Charge>
    fails StartTooLate | UnknownCampaign | RevenueTooLarge | OwedTooLarge {
  period = Period.since(from)
  charging.list_for(terms, replaying.replay_for(terms, log, period, as_of).users, period)
}

// Counts only what happened in that period, which may begin in the middle of a month.
pub fn statement_from(terms: Policy, log: [Event], from: Moment, as_of: Moment) -> Statement
    fails StartTooLate | UnknownCampaign | RevenueTooLarge | OwedTooLarge {
  period = Period.since(from)
  statements.draw_up(terms, replaying.replay_for(terms, log, period, as_of).users, period)
}
