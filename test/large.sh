#!/bin/sh
# Replays large files through the built program, $PROGRAM, and counts what it proposes.
set -eu

expect_count() {
  count=$(grep -c -- "$2" out || true)
  [ "$count" = "$1" ] || { echo "expected $1 of '$2', but got $count"; exit 1; }
}

cat > rules <<'END'
events report, warning
rule warn: 3 independent reports in 7d unless warning propose warning
rule again: 3 independent reports then warning then report after 2d propose escalation
rule quiet: warning then no report for 14d propose closure
END

# 100,000 accounts are each reported three times and warned. Half are reported again, and the others
# only get a copy of an old report.
awk 'BEGIN {
  print "time,account,kind,id,source"
  for (a = 0; a < 100000; a++) {
    print "2020-01-09," a ",report," (a % 2 ? "r4" : "r1") ",s1"
    print "2020-01-04," a ",warning,,desk"
    for (r = 1; r <= 3; r++) print "2020-01-0" r "," a ",report,r" r ",s" r
  }
}' > many
sed '2,$s/,/T00:00:00Z,/' many > timed
for file in many timed; do
  "$PROGRAM" rules $file --until 2020-02-01 --duplicates > out
  expect_count 100000 'propose warning'
  expect_count 50000 'propose escalation'
  expect_count 50000 'propose closure'
  expect_count 50000 'is a duplicate'
done

# The first warnings were all sent, and nobody has escalated or closed anything.
sed -e '/^rule warn/s/$/ done by warning/' -e '/^rule again/s/$/ done by report due in 1d/' \
  -e '/^rule quiet/s/$/ done by warning/' rules > followed
"$PROGRAM" followed timed --until 2020-02-01 --todo > out 2>&1
expect_count 1 '100,000 tasks, 50,000 overdue'
expect_count 0 'to do warning'
expect_count 50000 'to do escalation (1 open .*overdue)'
expect_count 50000 'to do closure (1 open'

# One account gets a report every second, so that very many partial matches are open at once.
awk 'BEGIN {
  print "time,account,kind,source"
  for (s = 0; s < 300000; s++) {
    printf "2020-01-%02dT%02d:%02d:%02dZ,a,report,s%d\n",
      1 + s / 86400, s / 3600 % 24, s / 60 % 60, s % 60, s % 500
  }
}' > flood
cat > rules <<'END'
events report, warning
rule many: 100 independent reports in 1h propose warning
rule ignored: 20 independent reports then no warning for 7d propose escalation
rule later: 5 reports then 5 reports after 1d then report after 30d propose escalation
rule quiet: report then no report for 1d propose closure
END
"$PROGRAM" rules flood --until 2020-02-01 --json --pending > out
expect_count 3000 '"proposal".*"rule":"many"'
expect_count 1 '"proposal".*"rule":"ignored"'
expect_count 1 '"pending".*"rule":"later"'
expect_count 1 '"proposal".*"rule":"quiet"'

# Each of those reports is a proposal of each rule. Searching afresh for each one's event would take
# hours, whether that event is at the start, at the end or nowhere.
echo '2019-12-31T00:00:00Z,a,warning,desk' >> flood
echo '2020-01-31T00:00:00Z,a,fixed,customer' >> flood
cat > rules <<'END'
events report, warning, fixed, closed
rule covered: report propose warning done by warning for 2d due in 1h
rule overtaken: report propose escalation done by closed dropped by fixed
rule forgotten: report propose closure done by closed for 52w
END
"$PROGRAM" rules flood > out
expect_count 86401 '^  done: '
expect_count 300000 '^  dropped: '
"$PROGRAM" rules flood --todo > out
expect_count 2 'to do'
expect_count 1 'to do warning (213599 open since 2020-01-02T00:00:01Z, due 2020-01-02T01:00:01Z'
expect_count 1 'to do closure (300000 open'
expect_count 2 'propose'

# Each of 100,000 accounts is warned, and every other one has a report with a garbled time. Another
# 100,000 reports have no account, and come before the silences or after them. Trying each of those
# in each silence would take minutes.
awk 'BEGIN {
  print "time,account,kind,id"
  for (a = 0; a < 100000; a++) {
    print "2020-01-04T00:00:00Z," a ",warning,"
    if (a % 2) print "soon," a ",report,r1"
    printf "2020-01-%02dT00:00:00.%06dZ,,report,r1\n", a % 2 ? 1 : 30, a
  }
}' > garbled
echo 'events report, warning rule quiet: warning then no report for 14d propose closure' > rules
"$PROGRAM" rules garbled --skip-bad --until 2020-02-01 > out 2>&1
expect_count 150000 '^complaints: skipped garbled:'
expect_count 50000 '^complaints: withheld closure'
expect_count 50000 '[02468]: propose closure'
expect_count 1 '150,000 skipped rows: 50,000 proposals, 50,000 withheld\.$'

# It's the same if those reports have a mistyped year, and would cancel the rule.
sed 's/^soon,/9020-01-05T00:00:00Z,/' garbled > mistyped
cat > rules <<'END'
events report, warning, fixed
rule quiet: warning then no fixed for 14d unless report propose closure done by fixed
END
"$PROGRAM" rules mistyped --skip-bad --until 2020-02-01 > out 2>&1
expect_count 50000 '^complaints: skipped mistyped:.* is in the future'
expect_count 1 '150,000 skipped rows: 50,000 proposals, 50,000 withheld\.$'

# With bare dates, none of the first file's closures is a task until its last day is over.
"$PROGRAM" rules many --todo --until 2020-01-18T08:00:00Z > out 2>&1
expect_count 1 ': 0 proposals and 50,000 forecasts, 0 tasks'
