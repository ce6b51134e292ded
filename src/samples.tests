// A policy and short ways to write events, for the tests.
import ./events { Action, Event }
import ./policy { Campaign, Policy, Span }

pub fn day(n: Int) -> Moment { Moment.epoch() + 24h * n }

fn campaign(network: Str, priority: Int) -> Campaign {
  Campaign {
    network,
    click_window: Span { length: 168h },
    view_window: Span { length: 48h },
    priority,
  }
}

// Clicks count for 7 days and views for 2, and a user is dormant after 30.
pub fn sample_policy() -> Policy {
  campaigns = Map<Text, Campaign>.of_pairs([
    ("search", campaign("Findr", 0)),
    ("social", campaign("Chatter", 0)),
    ("video", campaign("Reelio", 1)),
  ])
  Policy { inactivity: Span { length: 720h }, campaigns }
}

// Characters that show as a gap or as nothing, and come along when a name is pasted.
pub table Gap     | text: Str {
  nothing         | ""
  space           | " "
  tab             | "\t"
  line_break      | "\r\n"
  no_break        | "\u{a0}"
  narrow          | "\u{202f}"
  ideographic     | "\u{3000}"
  zero_width      | "\u{200b}"
  word_joiner     | "\u{2060}"
  byte_order_mark | "\u{feff}"
}

pub data Padding { before: List<Gap>, after: List<Gap> }

pub fn Padding.around(self, name: Str) -> Text {
  @before.map(gap => gap.text).join("") + name + @after.map(gap => gap.text).join("")
}

pub fn on(n: Int, take action: Action, user: Str = "ann") -> Event {
  Event { at: day(n), user, action }
}

// An events file can't have a line break below its headings.
pub fn on_one_line(cell: Str) -> Text { cell.replace("\r", " ").replace("\n", " ") }
