#!/bin/sh
# Runs full-size mornings through the built program, and checks the printed order without its help.
set -eu

# The rows of the report's table with this title, without its headings.
rows_under() { sed -n "/^$1\$/,/^\$/p" report | sed '1,2d;$d'; }
admissions() { rows_under 'Admission order'; }

# An awk function that reads a printed time as tenths of a second.
tenths='
  function tenths(time, parts) {
    split(time, parts, /[:.]/)
    return parts[1] * 600 + parts[2] * 10 + parts[3]
  }'

# The columns are turn, time, student, group and arrival. Turns count up at least 0.1s apart, no
# student or arrival number comes twice, and within a group only those marked as passed go in late.
check_order() {
  admissions | awk -v least="$1" "$tenths"'
    function refuse(why) { print why ": " $0; bad = 1 }
    {
      if ($1 != NR) refuse("a turn is out of sequence")
      if (NR > 1 && tenths($2) <= last) refuse("too soon")
      if (students[$3]++ || arrivals[$5]++) refuse("admitted twice")
      if ($5 < latest[$4] && !/passed/) refuse("out of order")
      if ($5 > latest[$4]) latest[$4] = $5
      last = tenths($2)
    }
    END { if (NR < least) refuse("only " NR " went in"); exit bad }'
}

# The default morning is just as it has been, down to the count of messages.
"$PROGRAM" | diff "$(dirname "$0")/../src/golden/default_morning.txt" -

# Ten thousand students all get in, and in order, through twenty server changes.
"$PROGRAM" --students 10000 --churn 20 --away 0 --quit 0 --all > report
check_order 10000
if admissions | grep passed; then exit 1; fi

# On a bad network, with students who wander off, the rules still hold.
"$PROGRAM" --loss 30 --repeats 50 --delay 2s --extra-tabs 100 --away 20 --quit 0 --all > report
check_order 5000
grep -q '^Audit: no receipt changed' report

# A server that drops out every 20 seconds for an hour doesn't keep the morning past ten minutes.
"$PROGRAM" $(seq -f 'cut:2@%gs+5s' 20 20 3600) --all > report
check_order 4950
grep -q "^At 9:.*everyone who stayed knows that they're in" report

# Lost messages move students again and again, but waiting out their grace isn't being stuck.
for seed in 2 6; do
  "$PROGRAM" --loss 50 --grace 10m --seed $seed --all > report
  check_order 4900
done

# A reader that goes away gets exit code 4. This report is longer than a pipe can hold.
{ "$PROGRAM" --all 2> complaint || echo $? > code; } | true
test "$(cat code)" = 4
grep -q 'the report was lost' complaint

# On a morning with openings, each later group starts on time, and its median estimate is within
# 10 seconds of its median wait. The columns are group, admitted, estimate and wait.
"$PROGRAM" --churn 0 --away 0 --quit 0 --all \
  open:junior@5m open:sophomore@10m open:first-year@15m > report
check_order 5000
test "$(admissions | awk '!seen[$4]++ && $4 !~ /priority|senior/ { printf "%s %s ", $4, $2 }')" \
  = 'junior 5:00.0 sophomore 10:00.0 first-year 15:00.0 '
rows_under Waits | awk "$tenths"'
  /^(junior|sophomore|first-year) / && (tenths($3) - tenths($4)) ^ 2 <= 100 ^ 2 { near++ }
  END { exit near != 3 }'

# After a change from 10s to 100ms, the line has its new pace within five seconds.
"$PROGRAM" --churn 0 --away 0 --quit 0 --interval 10s interval:100ms@2m --all > report
check_order 5000
test "$(admissions | awk '$2 ~ /^2:(0[5-9]|[1-5])/' | wc -l)" -eq 550

# Rounding changes nobody's place, turn or time, and no message. The sixth column is the estimate.
"$PROGRAM" --until 4m --all open:junior@3m open:first-year@10m > report
{ head -n 3 report; admissions | awk '{ $6 = ""; print }'; } > exact
"$PROGRAM" --until 4m --all open:junior@3m open:first-year@10m --round 1m > report
{ head -n 3 report; admissions | awk '{ $6 = ""; print }'; } | cmp - exact
check_order 1500

# Everyone who's still in line was shown whole minutes, and none that end before their group opens.
# The columns are student, group, arrival, last told, ahead and to wait.
rows_under 'Still in line' | awk "$tenths"'
  $6 == "-" { next }
  $6 !~ /:00\.0$/ || ($2 == "first-year" && tenths($4) + tenths($6) < 6000) { print; bad = 1 }
  { shown++ }
  END { exit bad || shown < 2000 }'

# One server keeps the pace on a slow network, and ends by 8:40.0.
"$PROGRAM" --servers 1 --delay 2s --churn 0 --away 0 --quit 0 --all > report
check_order 5000
grep -q "^At 8:[0-3].*everyone who stayed knows that they're in" report

# A server that flickers for an hour doesn't keep the morning past 9:30.0. The words are the loss,
# the length of each cut and the seconds from one to the next.
for rhythm in '5 500ms 1' '0 1500ms 2' '0 2400ms 3'; do
  set -- $rhythm
  "$PROGRAM" --away 0 --quit 0 --loss "$1" $(seq -f "cut:2@%gs+$2" 20 "$3" 3600) --all > report
  check_order 5000
  grep -Eq "^At (8:|9:[0-2]).*everyone who stayed knows that they're in" report
done
