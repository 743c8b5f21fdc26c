#!/bin/sh
# Runs a club of 100,000 on a perfect network and on bad ones, with a correction, and audits what's printed.
set -eu

awk 'BEGIN {
  srand(1)
  size = 100000
  print "secretary m0"
  for (i = 0; i < size; i++) {
    line = "member m" i (i % 4 == 3 ? " 12:00-20:00" : " 09:00-22:00") " limit " (i ? 6 + i % 9 : 40) " knows"
    for (k = 0; k < 5; k++) line = line " m" int(rand() * size)
    print line
  }
  print "notice 09:00 The picnic has moved."
  print "notice 09:30 The picnic has moved again."
}' > club

# Takes a name for the day, and its options. Writes what's printed to NAME.out, and the number who were told to NAME.told.
audit_day() {
  day=$1
  shift
  "$PROGRAM" club "$@" > "$day.out"
  awk -v told_file="$day.told" '
    function minutes(time) { return substr(time, 1, 2) * 60 + substr(time, 4, 2) }
    function fail(why) { print why ": " $0; has_failed = 1; exit 1 }
    function check_line(name, start, end) {
      if (start < free_at[name] || end > closes[name]) fail(name " is engaged, or outside their hours")
      free_at[name] = end
    }

    FILENAME == "club" {
      if ($1 == "member") { free_at[$2] = minutes($3); closes[$2] = minutes(substr($3, 7)); limit[$2] = $5 }
      next
    }
    /^[^ ]/ { section = $1; next }
    NF == 0 { next }
    section == "Call" && $3 == "->" {
      start = minutes($1)
      end = start + ($7 == "no" ? 1 : 3)
      check_line($2, start, end)
      check_line($4, start, end)
      if (++made[$2] > limit[$2]) fail("over the limit")
      if ($5 == "direct" && $4 != "m0") fail("a direct report to someone else")
      if ($7 == "confirmed," && $8 == "to") delete taken_back[$2, $4]
      if ($5 == "chase" && !(($2, $4) in taken_back)) fail("chased twice, or before it was taken back")
      if ($5 == "chase") delete taken_back[$2, $4]
      if ($6 == 2 && $7 ~ /^confirmed/) has_confirmed[$4] = 1
    }
    section == "Call" && $5 == "takes" { taken_back[$2, $NF] = 1 }
    section == "Told" { told++; if (!has_confirmed[$1]) fail("told without a confirmation") }
    section == "Told" || section == "m0" { listed++; if (seen[$1]++) fail("listed twice") }
    END {
      if (has_failed) exit 1
      print told " told, of " listed " listed"
      print told + 0 > told_file
      if (listed != 99999) exit 1
    }
  ' club "$day.out"
}

# The days run side by side, as they take over a minute in turn.
bad_luck="--no-answer 5 --cut-off 1 --go-silent 1"
audit_day perfect &
audits=$!
for seed in 1 2 3; do
  audit_day "bad$seed" $bad_luck --seed "$seed" &
  audits="$audits $!"
done
audit_day followed_up $bad_luck --follow-up &
audits="$audits $!"

failures=0
for audit in $audits; do wait "$audit" || failures=$((failures + 1)); done
[ "$failures" = 0 ]

[ "$(cat perfect.told)" -ge 90000 ]

# One lost report can cost half the club, so bad days are judged by their average. The first also
# has a floor of its own, so that the others can't hide its ruin.
[ "$(cat bad1.told)" -ge 50000 ]
total=$(($(cat bad1.told) + $(cat bad2.told) + $(cat bad3.told)))
[ $((total / 3)) -ge 50000 ]

[ "$(cat followed_up.told)" -ge 50000 ]
grep -q ' direct 2 *delivered' followed_up.out
grep -q ' chase 2 *collected' followed_up.out
