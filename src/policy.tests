import csv
import ./event_file
import ./event_row { BadRow }
import ./samples { Padding, on, on_one_line }

const sample = """
  \{"inactivity": "30d", "campaigns": \{
    "search": \{"network": "Findr", "click_window": "7d", "view_window": "90m", "priority": 2},
    "video": \{"network": "Reelio", "click_window": "24h", "view_window": "0s"}}}
  """

fn complaint(source: Str) -> Text {
  _ = parse(source) catch e { return "{e}" }
  "accepted"
}

test "an ad gets its campaign's priority, and the window for its kind" {
  policy = parse(sample)
  at = Moment.epoch()
  expect policy.inactivity.length == 720h
  expect policy.ad("search", :view, at)
    == Ad { campaign: "search", kind: :view, at, window: 90m, priority: 2 }
  expect policy.ad("video", :click, at)
    == Ad { campaign: "video", kind: :click, at, window: 24h, priority: 0 }
  expect policy.ad("Search", :click, at) is none
}

test "a span is a whole number and a unit" {
  text = each(
    "",
    "7",
    "d",
    "-1d",
    "+1d",
    "1.5h",
    "1 d",
    "1w",
    "5ms",
    "99999999d",
    "9223372036854775808s",
  )
  expect Span.read(text) is none
}

test "a span reads back as it's printed" (seconds: u32) {
  span = Span { length: Duration.from_seconds(seconds) }
  expect Span.read("{span}") == span
}

test "a mistake in a policy is refused, with its reason" {
  expect complaint(sample.replace("30d", "0d")).contains("the inactivity period can't be zero")
  expect complaint(sample.replace("video", "")).contains("a campaign's name can't be empty")
  expect complaint(sample.replace("video", "search ")).contains("can't begin or end with a space")
  expect complaint(sample.replace("7d", "7")).contains("such as 7d")
  expect complaint(sample.replace("priority", "priorty")).contains("priorty")
  expect complaint(sample.replace(`"view_window": "0s"`, `"priority": 1`)).contains("view_window")
  expect complaint(sample.replace("video", "search")).contains("appears twice")
}

test "an event can name any one-line campaign that a policy can" (core: Text, padding: Padding) {
  plain = "a{core}z"
  name: Text = each(plain, core, padding.around(plain), padding.around(""))
  policy = parse(sample.replace(`"video"`, json.encode(name))) catch _ {
    expect name != plain
    return
  }

  for listed, _ in policy.campaigns {
    var file = csv.Writer.for_programs(',')
    file.write_row(["time", "user", "event", "campaign", "amount"])
    file.write_row(["1970-01-01", "ann", "click", listed, ""])
    text = file.take_text()
    if listed == on_one_line(listed) {
      expect event_file.parse(text) == [on(0, :click(listed))]
    } else {
      expect event_file.parse(text) fails BadRow { line: 2, mistake: :line_break }
    }
  }
}

fn with_term(field: Str, value: Str) -> Text {
  sample.replace(`"priority": 2`, "\"{field}\": {value}")
}

fn search_with(field: Str, value: Str) -> Campaign {
  parse(with_term(field, value)).campaigns.get("search") else panic("the sample has it")
}

test "a campaign charges nothing, without end or limit, unless it says otherwise" {
  plain = search_with("priority", "0")
  expect plain.new_fee.price == 0 and plain.win_back_fee.price == 0 and plain.revenue_share == 0
  expect plain.share_window is none and plain.monthly_cap is none
  expect search_with("new_fee", `"2.50"`).new_fee.price == 2.50
  expect search_with("win_back_fee", `"0.5"`).win_back_fee.price == 0.50
  expect search_with("revenue_share", "100").revenue_share == 100
  expect search_with("share_window", `"7d"`).share_window?.length == 168h
  expect search_with("monthly_cap", `"0"`).monthly_cap == Amount { price: 0 }
}

test "a bad fee or cap is refused by its field's name" {
  field = each("new_fee", "win_back_fee", "monthly_cap")
  value = each("2.50", "2", "null", `""`, `"-1"`, `"2.501"`, `"1e2"`, `"92233720368547758.08"`)
  expect complaint(with_term(field, value)).contains(field)
}

test "a bad share is refused by its field's name" {
  for value in ["101", "-1", "2.5", `"10"`, "null"] {
    expect complaint(with_term("revenue_share", value)).contains("revenue_share")
  }

  for value in ["7", `"7"`, `"-1d"`, "null"] {
    expect complaint(with_term("share_window", value)).contains("share_window")
  }
}

test "an amount is read as a purchase's is" {
  text = each("", "+", "-")
    + each("", "0", "02", "92233720368547758", "1_0")
    + each("", ".", ".07", ".5", ".500", ".501")
    + each("", "e2", "E-1")
  log = event_file.parse(
    "time,user,event,campaign,amount\n1970-01-01,ann,purchase,,{text}"
  ) catch _ {
    expect Amount.read(text) is none
    return
  }

  expect Amount.read(text) is some(amount) and log == [on(0, :purchase(amount.price))]
}
