// Takes the events file apart into headings and rows, and sees that no row is hidden in a cell.
import csv
import ./event_row { BadRow, Kind, Row }
import ./times { When }

pub type EventTable { text: Str, headings: List<Text>, heading_row: Size }

pub data MissingColumn { name: Text }

pub MissingColumn is Shown {
  fn text(self) -> Text { "the first row has no column named {@name}" }
}

const line_breaks = ascii_set("\r\n")

fn column_name(heading: Str) -> Text { heading.trim().lower_ascii() }

// Reads the headings. An empty file has none, and is refused later for a missing column.
pub fn EventTable.new(text: Str) -> EventTable {
  var reader = csv.reader(text, ',')
  _ = reader.next()
  if encloses_an_event(copy reader) { fail BadRow { line: reader.line, mistake: :enclosed_event } }
  EventTable { text, headings: reader.row, heading_row: reader.row_number }
}

// Returns the position of each column that has this name, which is in lower case.
pub fn EventTable.columns_named(self, name: Str) -> List<Int> {
  var positions = List<Int>()
  for position, heading in @headings {
    if column_name(heading) == name { positions.push(position) }
  }

  positions
}

// Calls `visit` with a reader at each row that isn't blank, from which a Row can be decoded.
pub fn EventTable.for_each_row<E>(self, visit: fn(csv.Reader) fails E) {
  numbered = if @repeats_a_heading() { @copy_with_numbered_headings() } else { none }
  var reader = csv.named_reader(if numbered is some(text) { text[..] } else { @text }, ',')
  reader.rename_columns(column_name)
  for name in csv.column_names<Row>() {
    if @columns_named(name).is_empty() { fail MissingColumn { name } }
  }

  while reader.next() {
    // Two stray quotes make one cell of all the rows between them.
    if reader.row.any(cell => cell.find_in(line_breaks) is not none) {
      fail BadRow { line: reader.line, mistake: :line_break }
    }

    // A spreadsheet saves a blank row as commas.
    if not reader.row.all(cell => cell.is_blank()) { visit(reader) }
  }
}

fn EventTable.repeats_a_heading(self) -> Bool {
  Set.of(@headings.map(heading => column_name(heading))).size < @headings.size
}

// csv.named_reader refuses a repeated heading, even over a column that nobody reads. So such a file
// is read from a whole copy, in which the headings that a Row doesn't have are numbered. They keep
// their text, since a line break in one counts toward the line numbers below it. Returns none if
// there are no such headings.
fn EventTable.copy_with_numbered_headings(self) -> Text? {
  var changes = List<csv.Change>()
  for position, heading in @headings {
    if csv.column_names<Row>().has(column_name(heading)) { continue }
    changes.push(:set(@heading_row, position, "{position} {heading}"))
  }

  if changes.is_empty() { return none }
  csv.with_changes(@text, csv.Writer.for_programs(','), changes) catch csv.MissingRow(_) {
    panic("the headings were just read")
  }
}

// Whether a stray quote in a heading has taken in the row below. The reader is at the headings.
fn encloses_an_event(take reader: csv.Reader) -> Bool {
  // If the quote closes after the event, the event is inside that heading.
  if reader.row.any(heading => runs_into_an_event(heading)) { return true }

  // If it closes before the event, the event's cells become more headings:
  //
  //     id,time,user,event,campaign,amount,"
  //     ",2026-03-01,ann,install,,,
  //
  // A later row would be refused for having too few cells, so this only matters if there's none.
  runs_into_an_event(reader.row.join(",")) and not reader.next()
}

// Whether any line but the first has a time and a kind of event.
fn runs_into_an_event(typed: Str) -> Bool {
  first_break = typed.find_in(line_breaks) else return false
  typed[first_break..].split_in(line_breaks).any(line => {
    line.split(',').any(cell => When.read(cell.trim()) is not none)
      and line.split(',').any(cell => Kind.from_name(cell.trim()) is not none)
  })
}
