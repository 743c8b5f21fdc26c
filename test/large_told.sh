#!/bin/sh
# Runs a club of 100,000 with as many told lines, in no order, and checks the account against them.
set -eu

awk 'BEGIN {
  srand(1)
  size = 100000
  print "secretary m0"
  for (i = 0; i < size; i++) {
    line = "member m" i " 09:00-22:00 limit " (i ? 6 + i % 9 : 40) " knows"
    for (k = 0; k < 5; k++) line = line " m" int(rand() * size)
    print line
    time = 540 + int(rand() * 900)
    printf "told m%d %02d:%02d\n", 1 + int(rand() * (size - 1)), time / 60, time % 60
  }
  print "notice 09:00 The picnic has moved."
  print "notice 09:30 The picnic has moved again."
}' > club

"$PROGRAM" club --no-answer 5 --cut-off 1 --go-silent 1 --follow-up > out
awk '
  function fail(why) { print why; has_failed = 1; exit 1 }

  FILENAME == "club" {
    if ($1 == "told" && $3 >= "09:30") { met_at[$2, $3] = 1; was_met[$2] = 1 }
    next
  }
  /^[^ ]/ { section = $1; next }
  section == "Told" { is_told[$1] = 1 }
  section == "Told" && / in person at / {
    in_person++
    if ($4 != "m0" || !(($1, $NF) in met_at)) fail("no such meeting: " $0)
  }
  END {
    if (has_failed) exit 1
    for (name in was_met) if (!(name in is_told)) fail(name " was told in person, but is on her list")
    if (in_person == 0) fail("nobody was told in person")
    print in_person " told in person"
  }
' club out
