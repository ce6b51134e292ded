import random
import ./credit
import ./event_row { Kind }
import ./event_table { MissingColumn }
import ./events { Money }
import ./samples { Padding, day, on, on_one_line, sample_policy }

const header = "time,user,event,campaign,amount\n"

fn complaint(text: Str) -> Text {
  _ = parse(text) catch e { return "{e}" }
  "accepted"
}

test "each kind of event is read" {
  rows = """
    1970-01-01,ann,view,video,
    1970-01-02T00:00:00Z,ann,click,search,
    1970-01-03T02:00:00+02:00,bob,install,,
    1970-01-04,ann,session,,
    1970-01-05,ann,purchase,,4.5
    """
  expect parse(header + rows) == [
    on(0, :view("video")),
    on(1, :click("search")),
    on(2, :install, user: "bob"),
    on(3, :session),
    on(4, :purchase(4.50)),
  ]
}

test "a spreadsheet's file is read, whatever its other columns" {
  text = "\u{feff}Event, User,Note,Time,Amount,Campaign\r\n,,,,,\r\ninstall, ann ,\"a, b\",1970-01-01, , \r\n"
  expect parse(text) == [on(0, :install)]
}

test "other columns may share a name" {
  text = "id,time,user,event,campaign,amount,ID\n7,1970-01-01,ann,install,,,8\n"
  expect parse(text) == [on(0, :install)]
}

test "other columns change nothing, whatever they have on one line" (
  others: List<(Text, Text)>,
  seed: u32,
) {
  used: List<(Text, Text)> = [
    ("time", "1970-01-01"),
    ("user", "ann"),
    ("event", "purchase"),
    ("campaign", ""),
    ("amount", "4.5"),
  ]
  unused = others
    .filter(other => not used.any(each => other.0.lower_ascii().contains(each.0)))
    .map(((heading, cell)) => (heading, on_one_line(cell)))
  var columns = used + unused + unused.first_items(each(0, 3)), rng = random.new(seed)
  rng.shuffle(edit columns)
  var file = csv.Writer.for_programs(',')
  file.write_row(columns.map(column => column.0))
  file.write_row(columns.map(column => column.1))
  text = each("", "\u{feff}", "\n") + file.take_text()
  expect parse(text) == [on(0, :purchase(4.50))]

  file.write_row(columns.map(column => if column.0 == "amount" { "" } else { column.1 }))
  line = text.count("\n") + 1
  expect complaint(text + file.take_text()) == "line {line}: a purchase needs an amount"
}

test "a column that's used can't be repeated" {
  name = each("time", "user", "event", "campaign", "amount", " Amount")
  expect complaint("id,id,{name},{header}").contains("two columns have the same name")
  expect parse("{name},{header}a\"b") fails csv.ParseError { line: 1, kind: :duplicate_column }
}

test "the first bad row is reported, but bad quoting comes first if headings repeat" {
  rows = "1,2,1970-01-01,,install,,\n1,2,1970-01-01,a\"b,install,,\n"
  expect parse("id,note,{header}{rows}") fails BadRow { line: 2, mistake: :no_user }
  expect parse("id,ID,{header}{rows}") fails csv.ParseError { line: 3, kind: :bare_quote }
}

test "a name is read whole, and without the spaces around it" (inner: Text, padding: Padding) {
  middle = on_one_line(inner)
  (user, campaign) = ("0Ü{middle}-6D92078A-8246-4BA4-AE5B-76104861E7DC", "Été {middle}0")
  var file = csv.Writer.for_programs(',')
  for (kind, name) in [("view", campaign), ("click", campaign), ("install", "")] {
    cells: List<Text> = ["1970-01-01", padding.around(user), kind, padding.around(name), ""]
    file.write_row(cells.map(cell => on_one_line(cell)))
  }

  expect parse(header + file.take_text())
    == [on(0, :view(campaign), user), on(0, :click(campaign), user), on(0, :install, user)]
}

type MicrosOfDay = Int where 0 <= it < 86_400_000_000

// Each use is a purchase of that amount, or a session.
test "rows with only a date never cost a campaign the user who installed that day" (
  installs: [MicrosOfDay; 2],
  uses_that_day: List<u8?>,
  seed: u32,
) {
  var rows = uses_that_day.map(paid => if paid is some(amount) {
    "1970-01-02,ann,purchase,,{amount}"
  } else {
    "1970-01-02,ann,session,,"
  })

  rows.push("1970-01-01T12:00:00Z,ann,click,search,")
  for micros in installs { rows.push("{day(1) + 1us * micros},ann,install,,") }

  var rng = random.new(seed)
  rng.shuffle(edit rows)
  total =
    credit.replay(sample_policy(), parse(header + rows.join("\n")), day(2)).totals.of("search")
  expect total.new_users == 1
  expect total.revenue.units == uses_that_day.sum(paid => 100 * Int(paid else 0))
}

table Currency | spellings: [Str; 3] {
  unstated     | ["", " ", "\u{a0}"]
  dollar       | ["USD", "usd", " Usd\t"]
  yen          | ["JPY", "jpy ", "\u{a0}JPY"]
  rouble       | ["руб", "РУБ", " Руб "]
}

type Variation = Int where 0 <= it <= 2
data PricedRow { kind: Kind, currency: Currency, spelling: Variation }

test "a file is read exactly if its purchases name no more than one currency" (
  rows: List<PricedRow>,
) {
  // Repeated headings are read another way, so some of these have them.
  (headings, before, after) = each(
    ("currency", "", ""),
    (" CURRENCY ", "", ""),
    ("id,id,Currency", "1,2,", ""),
    ("currency,currency", "", ",EUR"),
    ("currency,currency", "EUR,", ""),
  )
  var text = "{headings},{header}", named = Set<Currency>()
  for i, row in rows {
    campaign = if row.kind is :view | :click { "search" } else { "" }
    amount = if row.kind is :purchase { "1" } else { "" }
    currency = row.currency.spellings[row.spelling]
    text.add("{before}{currency}{after},1970-01-01,u{i},{row.kind.name},{campaign},{amount}\n")
    if row.kind is :purchase and row.currency is not :unstated { named.add(row.currency) }
    if named.size > 1 {
      later = "{before}GBP{after},1970-01-01,ann,purchase,,1\n"
      expect complaint(text + later)
        == "line {i + 2}: the currency differs from an earlier purchase's"
      return
    }
  }

  expect parse(text).size == rows.size
}

// What someone might type in an unused column, with no thought for CSV's quoting.
table Note     | typed: Str       | is_whole_cell: Bool {
  plain        | "gift"           | true
  empty        | ""               | true
  quoted_comma | `"a, b"`         | true
  quoted_quote | `"a ""b"""`      | true
  ditto        | `"`              | false
  opening      | `"as above`      | false
  closing      | `a screen of 6"` | false
}

fn expect_no_row_lost(heading: Note, notes: [Note], position: Size, ending: Str) {
  var lines = List<Text>()
  for i, note in [heading] + notes {
    var cells: List<Text> = if i == 0 {
      ["time", "user", "event", "campaign", "amount"]
    } else {
      ["1970-01-01", "ann", "purchase", "", "{i}"]
    }

    cells.insert(position, note.typed)
    lines.push(cells.join(","))
  }

  log = parse(lines.join(ending)) catch _ {
    expect not heading.is_whole_cell or notes.any(note => not note.is_whole_cell)
    return
  }

  expect log == List.filled_by(notes.size, i => on(0, :purchase(Money.units(100 * (i + 1)))))
}

test "a file that's accepted has an event for every row that was typed" (
  heading: Note,
  notes: List<Note>,
) {
  expect_no_row_lost(heading, notes, each(0, 2, 5), each("\n", "\r\n"))
}

// A long drawn file nearly always has some stray quote that gets it refused.
test "no file of two rows loses one, whatever its notes" {
  for heading in Note.all {
    for first in Note.all {
      for second in Note.all {
        for position in 0..=5 { expect_no_row_lost(heading, [first, second], position, "\n") }
      }
    }
  }
}

test "a line break in any cell is refused, with the line where its row starts" {
  var cells: List<Text> =
    each(["1970-01-01", "ann", "purchase", "", "1", "USD", "gift"], ["", "", "", "", "", "", ""])
  cells[each(0..7)] += each("\n", "\r\n", "\r", "\n\n")
  var file = csv.Writer.for_programs(',')
  file.write_row(cells)
  expect complaint("time,user,event,campaign,amount,currency,\"a\nnote\"\n\n" + file.take_text())
    == "line 4: a cell has a line break in it, so check its quotes"
}

test "a heading can have a line break, but can't enclose an event" {
  row = "1970-01-01,ann,purchase,,1,"
  with_heading = "time,user,event,campaign,amount,"
  heading = each("order\nnote", "a\r\nb", "sent by\n1970-01-01", "session,\npurchase")
  expect parse("{with_heading}\"{heading}\"\n{row}") == [on(0, :purchase(1))]
  expect complaint("{with_heading}\"\n{row}\"\n{row}")
    == "line 1: a heading runs on into an event's row, so check its quotes"
}

test "headings that only name a day and a kind of event enclose nothing" {
  text = "\"a\nnote\",purchase,1970-01-01,{header},,,1970-01-01,ann,install,,"
  expect parse(text) == [on(0, :install)]
}

test "a heading's stray quote is refused if it closes in an earlier column" {
  text = "id,time,user,event,campaign,amount,\"\n\",1970-01-01,ann,install,,,\n"
  expect parse(text) fails BadRow { line: 1, mistake: :enclosed_event }
  expect parse(text + "2,1970-01-01,bob,install,,,") fails csv.ParseError {
    line: 3,
    kind: :wrong_cell_count,
  }
}

test "a header is needed, and rows aren't" {
  expect parse(header).is_empty()
  expect parse("") fails MissingColumn { name: "time" }
  expect parse("time,user,event,campaign\n") fails MissingColumn { name: "amount" }
}

test "a row that doesn't fit its event is refused" {
  (cells, mistake) = each(
    (" ,install,,", Mistake.no_user),
    ("\u{a0},install,,", Mistake.no_user),
    ("ann,click,,", Mistake.no_campaign),
    ("ann,view,,", Mistake.no_campaign),
    ("ann,install,search,", Mistake.stray_campaign),
    ("ann,purchase,,", Mistake.no_amount),
    ("ann,session,,5", Mistake.stray_amount),
    ("ann,purchase,,-0.01", Mistake.negative_amount),
  )
  expect complaint("{header}\n1970-01-01,{cells}") == "line 3: {mistake.message}"
}

test "a cell that can't be read exactly is refused, with its line" {
  row = each(
    "2027-02-30,ann,install,,",
    "2027-01-05T09:30:00,ann,install,,",
    "2027-01-05,ann,uninstall,,",
    "2027-01-05,ann,purchase,,1.005",
    "2027-01-05,ann,purchase,,99999999999999999999",
    "2027-01-05,ann,purchase,,1,50",
  )
  expect complaint(header + row).contains("line 2")
}

test "damaged input is read or refused, and never panics" (position: u16, new_byte: u8?) {
  var input =
    copy "{header}2027-01-05T09:30:00+01:00,\"ann\",click,a,\n2027-01-06,ann,purchase,,4.99\n".bytes
  index = Int(position) % input.size
  if new_byte is some(byte) { input[index] = byte } else { input.truncate(index) }
  expect not complaint(input.utf8_lossy()).is_empty()
}
