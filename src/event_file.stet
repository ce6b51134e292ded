// Reads events from CSV, with the columns time, user, event, campaign and amount.
import csv
import unicode
import ./events { Action, Event, Money, Price }
import ./names
import ./times { When }

// A cell that the event has no use for is refused too, since it may be lost revenue or a lost
// claim.
pub table Mistake | message: Str {
  no_user         | "the user is missing"
  no_campaign     | "a view or a click needs a campaign"
  stray_campaign  | "only a view or a click can have a campaign"
  no_amount       | "a purchase needs an amount"
  stray_amount    | "only a purchase can have an amount"
  negative_amount | "an amount can't be negative"
  mixed_currency  | "the currency differs from an earlier purchase's"
  line_break      | "a cell has a line break in it, so check its quotes"
  enclosed_event  | "a heading runs on into an event's row, so check its quotes"
}

pub data BadRow { line: Int, mistake: Mistake }

pub BadRow is Shown {
  fn text(self) -> Text { "line {@line}: {@mistake.message}" }
}

type Kind = view | click | install | session | purchase
data Row { time: When, user: Text, event: Kind, campaign: Text, amount: Money? }

Row is csv.Csv

const line_breaks = ascii_set("\r\n")

// A column that's headed `currency`, and the first value that a purchase has had in it.
data CurrencyColumn { position: Int, first: Text? = none }

fn CurrencyColumn.add_purchase(edit self, cells: [Text]) {
  currency = names.trim(cells.get(@position) else panic("each row has a cell for every heading"))
  if currency.is_empty() { return }
  if @first is some(first) {
    if not unicode.equals_no_case(currency, first) { fail Mistake.mixed_currency }
  } else {
    @first = currency
  }
}

// Returns the events in the order of their rows. Other columns are ignored, apart from `currency`.
pub fn parse(text: Str) -> List<Event> {
  var header = csv.reader(text, ','), currencies = List<CurrencyColumn>()
  _ = header.next()  // An empty file has no headings, and is refused for a missing column.
  if encloses_an_event(copy header) { fail BadRow { line: header.line, mistake: :enclosed_event } }
  for position, heading in header.row {
    if column_name(heading) == "currency" { currencies.push(CurrencyColumn { position }) }
  }

  renames = renames_for_repeats(header)
  if renames.is_empty() { return parse_rows(text, currencies) }
  renamed = csv.with_changes(text, csv.Writer.for_programs(','), renames) catch csv.MissingRow(_) {
    panic("the header was just read")
  }

  parse_rows(renamed, currencies)
}

fn column_name(heading: Str) -> Text { heading.trim().lower_ascii() }

// A heading may have a line break, but a stray quote in one can take in the rows below. If that
// quote closes in an earlier column, the rest of its row turns into headings. Any row after it is
// then refused for its length, so that only needs looking for when there's none.
fn encloses_an_event(take header: csv.Reader) -> Bool {
  header.row.any(heading => runs_into_an_event(heading))
    or (runs_into_an_event(header.row.join(",")) and not header.next())
}

// Whether any line but the first has a time and a kind of event.
fn runs_into_an_event(typed: Str) -> Bool {
  first_break = typed.find_in(line_breaks) else return false
  typed[first_break..].split_in(line_breaks).any(line => {
    line.split(',').any(cell => When.read(cell.trim()) is not none)
      and line.split(',').any(cell => Kind.from_name(cell.trim()) is not none)
  })
}

// The CSV reader refuses any repeated heading. If there is one, these number the columns that a Row
// doesn't have.
fn renames_for_repeats(header: csv.Reader) -> List<csv.Change> {
  distinct_names = Set.of(header.row.map(heading => column_name(heading)))
  if distinct_names.size == header.row.size { return [] }
  var renames = List<csv.Change>()
  for column, heading in header.row {
    if csv.column_names<Row>().has(column_name(heading)) { continue }
    renames.push(:set(header.row_number, column, "{column} {heading}"))
  }

  renames
}

fn parse_rows(text: Str, take currencies: List<CurrencyColumn>) -> List<Event> {
  var reader = csv.named_reader(text, ','), log = List<Event>(), dated_uses = List<Size>()
  reader.rename_columns(column_name)
  for name in csv.column_names<Row>() {
    if not reader.names.has(name) { fail MissingColumn { name } }
  }

  while reader.next() {
    // Two stray quotes make one cell of all the rows between them.
    if reader.row.any(cell => cell.find_in(line_breaks) is not none) {
      fail BadRow { line: reader.line, mistake: :line_break }
    }

    // A spreadsheet saves a blank row as commas.
    if reader.row.all(cell => cell.is_blank()) { continue }
    row = reader.decode<Row>(csv.RecordOptions { trim_cells: true })
    event = row.to_event() catch mistake { fail BadRow { line: reader.line, mistake } }
    if row.event is :purchase {
      for edit column in currencies {
        column.add_purchase(reader.row) catch mistake { fail BadRow { line: reader.line, mistake } }
      }
    }

    if row.time is :day(_) and row.event is :session | :purchase { dated_uses.push(log.size) }
    log.push(event)
  }

  move_to_first_installs(edit log, dated_uses)
  log
}

// `dated_uses` has the positions of the sessions and purchases that were written with only a date.
// One on the day of its user's first install takes that install's time. At the day's start, it
// would say that they already had the app.
fn move_to_first_installs(edit log: [Event], dated_uses: [Size]) {
  require every position in dated_uses { position < log.size }

  if dated_uses.is_empty() { return }
  var first_installs = Map<Text, Moment>()
  for event in log {
    if event.action is not :install { continue }
    edit first = first_installs.get_or_insert(event.user, event.at)
    first = min(first, event.at)
  }

  for position in dated_uses {
    edit use = log[position]
    if first_installs.get(use.user) is some(install) and 0s <= install - use.at < 24h {
      use.at = install
    }
  }
}

pub data MissingColumn { name: Text }

pub MissingColumn is Shown {
  fn text(self) -> Text { "the first row has no column named {@name}" }
}

fn Row.to_event(self) -> Event {
  (user, campaign) = (names.trim(@user), names.trim(@campaign))
  is_ad = @event is :view | :click
  if user.is_empty() { fail Mistake.no_user }
  if is_ad and campaign.is_empty() { fail Mistake.no_campaign }
  if not is_ad and not campaign.is_empty() { fail Mistake.stray_campaign }
  if @amount is not none and @event is not :purchase { fail Mistake.stray_amount }
  action: Action = match @event {
    :view => :view(campaign)
    :click => :click(campaign)
    :install => :install
    :session => :session
    :purchase => {
      amount = @amount else fail Mistake.no_amount
      :purchase(Price.of(amount) else fail Mistake.negative_amount)
    }
  }

  Event { at: @time.start(), user, action }
}
