import csv
import ./event_file
import ./samples { Padding, on }

const sample = """
  \{"inactivity": "30d", "campaigns": \{
    "search": \{"network": "Findr", "click_window": "7d", "view_window": "90m", "priority": 2},
    "video": \{"network": "Reelio", "click_window": "24h", "view_window": "0s"}}}
  """

fn complaint(source: Str) -> Text {
  _ = parse(source) catch e { return "{e}" }
  "accepted"
}

test "an ad gets its campaign's priority, and the window for its kind" {
  policy = parse(sample)
  at = Moment.epoch()
  expect policy.inactivity.length == 720h
  expect policy.ad("search", :view, at)
    == Ad { campaign: "search", kind: :view, at, window: 90m, priority: 2 }
  expect policy.ad("video", :click, at)
    == Ad { campaign: "video", kind: :click, at, window: 24h, priority: 0 }
  expect policy.ad("Search", :click, at) is none
}

test "a span is a whole number and a unit" {
  text = each(
    "",
    "7",
    "d",
    "-1d",
    "+1d",
    "1.5h",
    "1 d",
    "1w",
    "5ms",
    "99999999d",
    "9223372036854775808s",
  )
  expect Span.read(text) is none
}

test "a span reads back as it's printed" (seconds: u32) {
  span = Span { length: Duration.from_seconds(seconds) }
  expect Span.read("{span}") == span
}

test "a mistake in a policy is refused, with its reason" {
  expect complaint(sample.replace("30d", "0d")).contains("the inactivity period can't be zero")
  expect complaint(sample.replace("video", "")).contains("a campaign's name can't be empty")
  expect complaint(sample.replace("video", "search ")).contains("can't begin or end with a space")
  expect complaint(sample.replace("7d", "7")).contains("such as 7d")
  expect complaint(sample.replace("priority", "priorty")).contains("priorty")
  expect complaint(sample.replace(`"view_window": "0s"`, `"priority": 1`)).contains("view_window")
  expect complaint(sample.replace("video", "search")).contains("appears twice")
}

test "an event can name any campaign that a policy can" (core: Text, padding: Padding) {
  plain = "a{core}z"
  name: Text = each(plain, core, padding.around(plain), padding.around(""))
  policy = parse(sample.replace(`"video"`, json.encode(name))) catch _ {
    expect name != plain
    return
  }

  for listed, _ in policy.campaigns {
    var file = csv.Writer.for_programs(',')
    file.write_row(["time", "user", "event", "campaign", "amount"])
    file.write_row(["1970-01-01", "ann", "click", listed, ""])
    expect event_file.parse(file.take_text()) == [on(0, :click(listed))]
  }
}
