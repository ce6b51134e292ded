#!/bin/sh
# Adds the library to a new project, as its users do, and calls it. It starts in an empty folder.
set -eu

library=$(cd "$(dirname "$0")/.." && pwd)
stet new caller tool empty
cd caller
stet add "$library" apps/credit

cat > src/main.stet <<'END'
import apps/credit

const policy_json: Str = embed "policy.json"
const events_csv: Str = embed "events.csv"

fn main() {
  policy = credit.parse_policy(policy_json)
  log = credit.parse_events(events_csv)
  as_of = log.map(event => event.at).max() else panic("the example has events")
  report = credit.replay(policy, log, as_of)
  for user in report.users {
    campaign = user.journey.credit() else "no campaign"
    rejected = user.journey.rulings().count(ruling => ruling.verdict.is_rejection())
    Console.print("{user.id}: {campaign}, {user.journey.turns.size} turns, {rejected} rejected")
  }

  Console.print("uncredited revenue: {report.totals.of(none).revenue}")

  for charge in credit.charges(policy, log, as_of) {
    Console.print("{charge.campaign}: {charge.owed} of {charge.price}, {charge.status.name}")
  }

  monthly = credit.statement(policy, log, as_of)
  for line in monthly.lines {
    Console.print("{line.month} {line.network else "no network"}: {line.figures.owed}")
  }

  Console.print("owed: {monthly.overall.owed}")

  from = as_of - 24h
  last_day = credit.replay_from(policy, log, from, as_of)
  Console.print("last day: {last_day.users.size} user, {last_day.totals.overall.revenue}")
  for (id, turn) in last_day.turns { Console.print("{id}: {turn.stage.name}") }

  Console.print("charges: {credit.charges_from(policy, log, from, as_of).size}")
  Console.print("owed: {credit.statement_from(policy, log, from, as_of).overall.owed}")
  _ = credit.replay_from(policy, log, as_of + 1us, as_of) catch credit.StartTooLate(_) {
    Console.print("too late")
  }

  stray = credit.Event { at: as_of, user: "dee", action: :click("radio") }
  _ = credit.replay(policy, [stray], as_of) catch credit.UnknownCampaign(unknown) {
    Console.print("unknown: {unknown.name}")
  }

  rows = """
    time,user,event,campaign,amount,currency
    2026-03-01,ann,click,spring-feed,,
    2026-03-02,ann,purchase,,10.00,USD
    2026-03-02T10:00:00Z,ann,install,,,
    2026-03-02T10:00:00Z,ann,install,,,
    """
  for user in credit.replay(policy, credit.parse_events(rows), as_of).users {
    Console.print("{user.id}: {user.journey.credit() else "none"}, {user.journey.reinstalls} reinstalls")
  }

  for currency in ["JPY", "\"USD\n\""] {
    _ = credit.parse_events("{rows}\n2026-03-03,ann,purchase,,1,{currency}") catch credit.BadRow(bad) {
      Console.print("line {bad.line}: {bad.mistake.name}")
    }
  }
}
END
cp "$library/example/policy.json" "$library/example/events.csv" src

stet run src/main.stet > printed
diff - printed <<'END'
ann: come-back, 5 turns, 3 rejected
bob: no campaign, 3 turns, 1 rejected
cho: no campaign, 0 turns, 1 rejected
uncredited revenue: 2.50
spring-feed: 2.50 of 2.50, due
spring-feed: 0.50 of 0.50, due
come-back: 1.00 of 1.00, due
come-back: 3.00 of 4.00, capped
2026-03 Chatter: 3.00
2026-03 Findr: 0.00
2026-03 Reelio: 0.00
2026-03 no network: 0.00
2026-04 Reelio: 4.00
owed: 7.00
last day: 1 user, 19.99
ann: won_back
ann: active
charges: 2
owed: 4.00
too late
unknown: radio
ann: spring-feed, 0 reinstalls
line 6: mixed_currency
line 6: line_break
END
