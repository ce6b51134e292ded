// Reads events from CSV, with the columns time, user, event, campaign and amount.
import csv
import unicode
import ./event_row { BadRow, Mistake, Row }
import ./event_table { EventTable }
import ./events { Event }
import ./names

// A column that's headed `currency`, and the first value that a purchase has had in it.
data CurrencyColumn { position: Int, first: Text? = none }

fn CurrencyColumn.add_purchase(edit self, cells: [Text]) {
  currency = names.trim(cells.get(@position) else panic("each row has a cell for every heading"))
  if currency.is_empty() { return }
  if @first is some(first) {
    if not unicode.equals_no_case(currency, first) { fail Mistake.mixed_currency }
  } else {
    @first = currency
  }
}

// Returns the events in the order of their rows. Other columns are ignored, apart from `currency`.
pub fn parse(text: Str) -> List<Event> {
  file = EventTable.new(text)
  var currencies = file.columns_named("currency").map(position => CurrencyColumn { position })
  var log = List<Event>(), dated_uses = List<Size>()
  file.for_each_row(reader => {
    invariant every position in dated_uses { position < log.size }

    row = reader.decode<Row>(csv.RecordOptions { trim_cells: true })
    event = row.to_event() catch mistake { fail BadRow { line: reader.line, mistake } }
    if row.event is :purchase {
      for edit column in currencies {
        column.add_purchase(reader.row) catch mistake { fail BadRow { line: reader.line, mistake } }
      }
    }

    if row.time is :day(_) and row.event is :session | :purchase { dated_uses.push(log.size) }
    log.push(event)
  })

  move_to_first_installs(edit log, dated_uses)
  log
}

// `dated_uses` has the positions of the sessions and purchases that were written with only a date.
// One on the day of its user's first install takes that install's time. At the day's start, it
// would say that they already had the app.
fn move_to_first_installs(edit log: [Event], dated_uses: [Size]) {
  require every position in dated_uses { position < log.size }

  if dated_uses.is_empty() { return }
  var first_installs = Map<Text, Moment>()
  for event in log {
    if event.action is not :install { continue }
    edit first = first_installs.get_or_insert(event.user, event.at)
    first = min(first, event.at)
  }

  for position in dated_uses {
    edit use = log[position]
    if first_installs.get(use.user) is some(install) and 0s <= install - use.at < 24h {
      use.at = install
    }
  }
}
