#!/bin/sh
# Adds the library to a new project, as its users do, and calls it. It starts in an empty folder.
set -eu

library=$(cd "$(dirname "$0")/.." && pwd)
stet new caller tool empty
cd caller
stet add "$library" apps/credit

cat > src/main.stet <<'END'
import apps/credit

const policy_json: Str = embed "policy.json"
const events_csv: Str = embed "events.csv"

fn main() {
  policy = credit.parse_policy(policy_json)
  log = credit.parse_events(events_csv)
  as_of = log.map(event => event.at).max() else panic("the example has events")
  report = credit.replay(policy, log, as_of)
  for user in report.users {
    campaign = user.journey.credit() else "no campaign"
    rejected = user.journey.rulings().count(ruling => ruling.verdict.is_rejection())
    Console.print("{user.id}: {campaign}, {user.journey.turns.size} turns, {rejected} rejected")
  }

  Console.print("uncredited revenue: {report.totals.of(none).revenue}")

  stray = credit.Event { at: as_of, user: "dee", action: :click("radio") }
  _ = credit.replay(policy, [stray], as_of) catch credit.UnknownCampaign(unknown) {
    Console.print("unknown: {unknown.name}")
  }
}
END
cp "$library/example/policy.json" "$library/example/events.csv" src

stet run src/main.stet > printed
diff - printed <<'END'
ann: come-back, 5 turns, 3 rejected
bob: no campaign, 3 turns, 1 rejected
cho: no campaign, 0 turns, 1 rejected
uncredited revenue: 2.50
unknown: radio
END
