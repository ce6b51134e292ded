// What an analyst chooses: the inactivity period, and each campaign's windows, priority and prices.
import json { Json }
import ./contest { Ad, AdKind }
import ./events { Money, Price }
import ./names

// A length of time that's written as a whole number and a unit, such as 30d or 90m.
pub data Span { length: Duration } where length >= 0s

table Unit | suffix: Str | seconds: Int {
  day      | "d"         | 86_400
  hour     | "h"         | 3600
  minute   | "m"         | 60
  second   | "s"         | 1
}

pub Span is Shown {
  fn text(self) -> Text {
    unit = Unit.all.first_where(each => @length.micros() % (each.seconds * 1_000_000) == 0)
      else return "{@length}"
    "{@length.seconds() / unit.seconds}{unit.suffix}"
  }
}

pub Span is FromText {
  misfit = "must be a whole number and d, h, m or s, such as 7d"

  fn read(text: Str) -> Span? {
    unit = try Unit.all.first_where(each => text.ends_with(each.suffix))
    digits = try text.strip_suffix(unit.suffix)
    count = try Int.of(try digits.to_u64())
    micros = try count.checked_mul(unit.seconds * 1_000_000)
    Span { length: try Duration.checked_from_micros(micros) }
  }
}

// Money that's written as a string, such as "2.50".
pub data Amount { price: Price }

pub Amount is Shown {
  fn text(self) -> Text { "{@price}" }
}

pub Amount is FromText {
  misfit = `must be an amount of 0 or more, with at most two decimal places, such as "2.50"`

  fn read(text: Str) -> Amount? {
    // The CSV reader refuses a purchase such as 1E+11, which a spreadsheet may have rounded.
    (_, exponent) = text.lower_ascii().cut('e')
    if exponent is some(power) and not power.starts_with("-") { return none }
    Amount { price: try Price.of(try Money.read(text)) }
  }
}

pub type Percent = Int where 0 <= it <= 100

pub data Campaign {
  network: Text,
  click_window: Span,
  view_window: Span,
  priority: Int = 0,  // Among eligible ads of one kind, the higher priority wins.
  new_fee: Amount = Amount { price: 0 },
  win_back_fee: Amount = Amount { price: 0 },
  revenue_share: Percent = 0,
  share_window: Span? = none,   // Without one, it's endless.
  monthly_cap: Amount? = none,  // Without one, it's unlimited.
}

// A null is refused, since a cap that went missing would raise the bill unnoticed.
pub Campaign is Json { null_is_none = false }

pub data Policy { inactivity: Span, campaigns: Map<Text, Campaign> }
  where inactivity.length > 0s, "the inactivity period can't be zero",
    not campaigns.has(""), "a campaign's name can't be empty",
    campaigns.all((name, _) => names.trim(name) == name),
    "a campaign's name can't begin or end with a space"

pub Policy is Json

// Unknown fields are refused, since a misspelled priority would move credit unnoticed.
pub fn parse(source: [u8]) -> Policy { json.decode_strict<Policy>(source) }

// Returns the terms of a campaign that a report names.
internal fn Policy.terms_of(self, campaign: Str) -> read Campaign {
  @campaigns.get(campaign) else panic("the report was made with this policy")
}

// Gives a view or a click its campaign's terms, or returns none if the campaign isn't listed.
pub fn Policy.ad(self, campaign: Str, kind: AdKind, at: Moment) -> Ad? {
  claim (result is none) == not @campaigns.has(campaign)
  claim if result is some(ad) and @campaigns.get(campaign) is some(terms) {
    ad.campaign == campaign
      and ad.kind == kind
      and ad.at == at
      and ad.priority == terms.priority
      and ad.window
        == if kind is :view { terms.view_window.length } else { terms.click_window.length }
  }

  terms = try @campaigns.get(campaign)
  window = match kind {
    :view => terms.view_window
    :click => terms.click_window
  }

  Ad { campaign, kind, at, window: window.length, priority: terms.priority }
}
