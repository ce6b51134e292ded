#!/bin/sh
# Runs every report of the built program, $PROGRAM, on half a million events in no order, a fifth of
# them for one user. Each report has to account for all the revenue, claims, users or debts.
set -eu

awk 'BEGIN {
  printf "{\"inactivity\": \"30d\", \"campaigns\": {"
  for (c = 0; c < 500; c++) {
    printf "%s\"c%d\": {\"network\": \"n%d\", \"priority\": %d, ", c ? ", " : "", c, c % 3, c % 4
    printf "\"new_fee\": \"2.50\", \"win_back_fee\": \"1\", \"revenue_share\": %d, ", c % 101
    if (c % 2) printf "\"share_window\": \"14d\", \"monthly_cap\": \"40\", "
    printf "\"click_window\": \"7d\", \"view_window\": \"1d\"}"
  }
  print "}}"
}' > policy.json

awk -v rows="${ROWS:-500000}" 'function below(n) { return int(rand() * n) }
BEGIN {
  srand(1)
  split("view view click install session purchase", kinds)
  print "time,user,event,campaign,amount"
  print "2026-12-28T23:00:00Z,busy,install,,"
  for (i = 0; i < rows; i++) {
    user = i % 5 ? "u" below(rows / 10) : "busy"
    kind = user == "busy" ? "click" : kinds[1 + below(6)]
    campaign = kind == "view" || kind == "click" ? "c" below(500) : ""
    amount = kind == "purchase" ? sprintf("%d.%02d", below(100), below(100)) : ""
    printf "2026-%02d-%02dT%02d:00:00Z,", 1 + below(12), 1 + below(28), below(24)
    print user "," kind "," campaign "," amount
  }
}' > events.csv

for report in totals users claims turns purchases charges statement; do
  "$PROGRAM" $report policy.json events.csv --csv > quoted
  tr -d '"' < quoted > $report.out
done

cents() { awk -F, -v n="$2" 'NR > 1 { sub(/\./, "", $n); s += $n } END { printf "%.0f", s }' "$1"; }
rows() { tail -n +2 "$1" | wc -l; }
expect_same() { [ "$2" -eq "$3" ] || { echo "$1: expected $2, but got $3"; exit 1; }; }

expect_same "revenue in totals" "$(cents events.csv 5)" "$(cents totals.out 8)"
expect_same "revenue in purchases" "$(cents events.csv 5)" "$(cents purchases.out 3)"
expect_same claims "$(grep -Ec ',(view|click),' events.csv)" "$(rows claims.out)"
expect_same users "$(tail -n +2 events.csv | cut -d, -f2 | sort -u | wc -l)" "$(rows users.out)"
expect_same "users who are new twice" 0 "$(grep ',new,' turns.out | cut -d, -f1 | uniq -d | wc -l)"
expect_same "new users in the statement" "$(cents totals.out 3)" "$(cents statement.out 4)"
expect_same "win-backs in the statement" "$(cents totals.out 4)" "$(cents statement.out 5)"
expect_same "revenue in the statement" "$(cents events.csv 5)" "$(cents statement.out 6)"
expect_same "owed in the statement" "$(cents charges.out 7)" "$(cents statement.out 7)"
expect_same "the most owed under a cap" 4000 "$(awk -F, 'NR > 1 && substr($3, 2) % 2 {
  sub(/\./, "", $7)
  sum = owed[$3, substr($1, 1, 7)] += $7
  if (sum > most) most = sum
} END { print most }' charges.out)"

# A period that begins in the middle of a month lists the same rows from then on, and they add up.
from=2026-07-15
since() { awk -F, -v n="$2" -v from=$from 'NR == 1 || $n >= from' "$1"; }
for report in totals users claims turns purchases charges statement; do
  "$PROGRAM" $report policy.json events.csv --from $from --csv > quoted
  tr -d '"' < quoted > $report.part
done

for report in claims turns purchases; do since $report.out 2 | cmp - $report.part; done
since charges.out 1 | cmp - charges.part
since events.csv 1 > events.part
expect_same "a period's revenue" "$(cents events.part 5)" "$(cents totals.part 8)"
expect_same "a period's statement" "$(cents events.part 5)" "$(cents statement.part 6)"
expect_same "a period's debts" "$(cents charges.part 7)" "$(cents statement.part 7)"
expect_same "a period's users" "$(tail -n +2 events.part | cut -d, -f2 | sort -u | wc -l)" \
  "$(rows users.part)"

# A date for --at takes in its whole day, so two periods that meet have all the revenue.
"$PROGRAM" totals policy.json events.csv --at 2026-07-14 --csv | tr -d '"' > totals.early
expect_same "revenue in two periods" "$(cents events.csv 5)" \
  "$(($(cents totals.early 8) + $(cents totals.part 8)))"

# Here sessions and purchases have only dates, and there's a currency. Repeating every install and
# session changes no charge, and one purchase in another currency stops the run.
sed -E '/,(session|purchase),/s/T[0-9:]+Z//; 1s/$/,currency/; 2,$s/$/,USD/' events.csv > dated.csv
{ cat dated.csv; grep -E ',(install|session),' dated.csv; } > overlapping.csv
"$PROGRAM" charges policy.json dated.csv > dated.out
"$PROGRAM" charges policy.json overlapping.csv | cmp - dated.out
echo "2026-01-01,ann,purchase,,1500,JPY" >> dated.csv
code=0
"$PROGRAM" charges policy.json dated.csv 2> err || code=$?
expect_same "the exit code for two currencies" 1 $code
grep -q "line $(($(wc -l < dated.csv))): the currency" err

# One user is won back by a purchase 100,000 times, and each brings a fee and a share.
sed 's/"30d"/"1s"/' policy.json > restless.json
awk 'BEGIN {
  print "time,user,event,campaign,amount"
  print "1999-12-31,ann,install,,"
  for (i = 0; i < 100000; i++) {
    day = sprintf("%d-%02d-%02d", 2000 + int(i / 336), 1 + int(i / 28) % 12, 1 + i % 28)
    print day ",ann,click,c10,\n" day ",ann,purchase,,1.00"
  }
}' > restless.csv
"$PROGRAM" charges restless.json restless.csv --csv > restless.out
expect_same "charges for one user" 200000 "$(rows restless.out)"
expect_same "owed for one user" 1000000 "$(cents restless.out 7)"
