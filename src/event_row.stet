// One row of the events file: its columns, the event that it stands for, and why it's refused.
import csv
import ./events { Action, Event, Money, Price }
import ./names
import ./times { When }

pub type Kind = view | click | install | session | purchase
pub data Row { time: When, user: Text, event: Kind, campaign: Text, amount: Money? }

pub Row is csv.Csv

// A cell that the event has no use for is refused too, since it may be lost revenue or a lost
// claim.
pub table Mistake | message: Str {
  no_user         | "the user is missing"
  no_campaign     | "a view or a click needs a campaign"
  stray_campaign  | "only a view or a click can have a campaign"
  no_amount       | "a purchase needs an amount"
  stray_amount    | "only a purchase can have an amount"
  negative_amount | "an amount can't be negative"
  mixed_currency  | "the currency differs from an earlier purchase's"
  line_break      | "a cell has a line break in it, so check its quotes"
  enclosed_event  | "a heading runs on into an event's row, so check its quotes"
}

pub data BadRow { line: Int, mistake: Mistake }

pub BadRow is Shown {
  fn text(self) -> Text { "line {@line}: {@mistake.message}" }
}

pub fn Row.to_event(self) -> Event {
  (user, campaign) = (names.trim(@user), names.trim(@campaign))
  is_ad = @event is :view | :click
  if user.is_empty() { fail Mistake.no_user }
  if is_ad and campaign.is_empty() { fail Mistake.no_campaign }
  if not is_ad and not campaign.is_empty() { fail Mistake.stray_campaign }
  if @amount is not none and @event is not :purchase { fail Mistake.stray_amount }
  action: Action = match @event {
    :view => :view(campaign)
    :click => :click(campaign)
    :install => :install
    :session => :session
    :purchase => {
      amount = @amount else fail Mistake.no_amount
      :purchase(Price.of(amount) else fail Mistake.negative_amount)
    }
  }

  Event { at: @time.start(), user, action }
}
