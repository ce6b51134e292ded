// Reads events from CSV, with the columns time, user, event, campaign and amount. The rules here
// are those that compare one row with another.
import csv
import unicode
import ./event_row { BadRow, Mistake, Row }
import ./event_table { EventTable }
import ./events { Event }
import ./names

// Returns the events in the order of their rows. Other columns are ignored, apart from `currency`.
pub fn parse(text: Str) -> List<Event> {
  file = EventTable.new(text)
  var currencies = file.columns_named("currency").map(position => CurrencyColumn { position })
  var log = Log {}
  file.for_each_row(reader => {
    row = reader.decode<Row>(csv.RecordOptions { trim_cells: true })
    {
      log.add(row)
      if row.event is :purchase {
        for edit column in currencies { column.add_purchase(reader.row) }
      }
    } catch mistake {
      fail BadRow { line: reader.line, mistake }
    }
  })

  log.move_dated_uses()
  log.events
}

// A column that's headed `currency`, and the first value that a purchase has had in it.
data CurrencyColumn { position: Int, first: Text? = none }

fn CurrencyColumn.add_purchase(edit self, cells: [Text]) {
  currency = names.trim(cells.get(@position) else panic("each row has a cell for every heading"))
  if currency.is_empty() { return }
  if @first is some(first) {
    if not unicode.equals_no_case(currency, first) { fail Mistake.mixed_currency }
  } else {
    @first = currency
  }
}

// `dated_uses` has the positions of the sessions and purchases that were written with only a date.
type Log { events: List<Event> = [], dated_uses: List<Size> = [] }
  claim every position in @dated_uses { position < @events.size }

fn Log.add(edit self, row: Row) {
  @events.push(row.to_event())
  if row.time is :day(_) and row.event is :session | :purchase {
    @dated_uses.push(@events.size - 1)
  }
}

// A dated use on the day of its user's first install takes that install's time. At the day's start,
// it would say that they already had the app.
fn Log.move_dated_uses(edit self) {
  if @dated_uses.is_empty() { return }
  installs = first_installs(@events)
  for position in @dated_uses {
    edit use = @events[position]
    if installs.get(use.user) is some(install) and 0s <= install - use.at < 24h { use.at = install }
  }
}

fn first_installs(log: [Event]) -> Map<Text, Moment> {
  var by_user = Map<Text, Moment>()
  for event in log {
    if event.action is not :install { continue }
    edit first = by_user.get_or_insert(event.user, event.at)
    first = min(first, event.at)
  }

  by_user
}
