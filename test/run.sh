#!/bin/sh
# Tests the output and exit codes of the built program, $PROGRAM. It runs in an empty folder.
set -eu

# Runs a command, saves what it prints in the files out and err, and checks its exit code.
expect_exit() {
  expected_code=$1
  shift
  code=0
  "$@" > out 2> err || code=$?
  if [ "$code" != "$expected_code" ]; then
    echo "$*: expected exit code $expected_code, but got $code: $(cat err)"
    exit 1
  fi
}

expect_text() {
  grep -qF -- "$2" "$1" || { echo "expected '$2' in $1, but got: $(cat "$1")"; exit 1; }
}

cat > club <<END
secretary Ann
member Ann 17:00-21:00 limit 4 knows Bob
member Bob 17:00-21:00 limit 3 knows Cat
member Cat 17:00-21:00 limit 0
notice 18:00 The picnic has moved.
END
expect_exit 0 "$PROGRAM" club
expect_text out 'Told of notice 1: 2 of 2'

echo 'secretary Zed' > wrong
expect_exit 1 "$PROGRAM" wrong
expect_text err "line 1: Zed isn't a member"

expect_exit 2 "$PROGRAM" missing
expect_text err 'no such file or folder'

if [ -c /dev/full ]; then
  expect_exit 3 sh -c '"$PROGRAM" club > /dev/full'
  expect_text err 'the output is incomplete'
fi

# This prints more than a pipe can hold.
{ cat club; seq -f 'member m%g 17:00-21:00 limit 0' 50000; } > crowd
{ "$PROGRAM" crowd || echo $? > code; } | head -n 1 > out
expect_text code 141

expect_exit 0 "$PROGRAM" --help
expect_text out usage
