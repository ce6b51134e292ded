#!/bin/sh
# Runs the built program, $PROGRAM, on real files. It starts in an empty folder.
set -eu

cat > policy.json <<'END'
{"inactivity": "30d", "campaigns": {"a": {"network": "N", "click_window": "7d", "view_window": "1d"}}}
END
cat > events.csv <<'END'
time,user,event,campaign,amount
2026-03-01,ann,click,a,
2026-03-02,ann,install,,
2026-03-03,ann,purchase,,4.99
END

"$PROGRAM" totals policy.json events.csv > out
grep -Eq '^a +N +1 +0 +1 +0 +1 +4\.99$' out

code=0
"$PROGRAM" totals policy.json missing.csv 2> err || code=$?
test "$code" = 2
grep -q 'no such file or folder' err

# A report that can't be written in full mustn't look like a success.
if [ -w /dev/full ]; then
  code=0
  "$PROGRAM" totals policy.json events.csv > /dev/full 2> err || code=$?
  test "$code" = 3
  grep -q 'the output is incomplete' err
fi
