// Writes policy files for the command's tests. Their JSON is written here with ' for ".

// `terms` has any more fields, such as "'new_fee': '2.50'".
pub fn campaign(
  name: Str,
  network: Str,
  terms: Str = "",
  click_window: Str = "7d",
  view_window: Str = "1d",
) -> Text {
  windows = "'click_window': '{click_window}', 'view_window': '{view_window}'"
  fields = "'network': '{network}', {windows}, {terms}"
  "'{name}': \{{fields.trim_suffix(", ")}}"
}

pub fn policy_of(inactivity: Str, campaigns: [Text]) -> Text {
  "\{'inactivity': '{inactivity}', 'campaigns': \{{campaigns.join(", ")}}}".replace("'", "\"")
}

pub const feed_policy = policy_of("30d", [
  campaign("feed", "Chatter", "'new_fee': '2.50', 'win_back_fee': '1.00', 'revenue_share': 10"),
])

// No two of these campaigns have the same windows, priority and prices.
pub const mixed_policy = policy_of("30d", [
  campaign("search", "Findr", "'new_fee': '3.00'", view_window: "0s"),
  campaign(
    "feed",
    "Chatter",
    "'new_fee': '2.50', 'win_back_fee': '1.00', 'revenue_share': 10, 'monthly_cap': '4.00'",
  ),
  campaign("video", "Reelio", "'priority': 1"),
])
