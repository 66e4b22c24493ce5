#!/bin/sh
# Points the built program, $PROGRAM, at the real /proc. It runs in an empty folder.
set -eu

expect_text() {
  grep -qF -- "$2" "$1" || { echo "expected '$2' in $1, but got: $(cat "$1")"; exit 1; }
}

# This shell is the parent, and two sleeps are its workers. The census is its child too.
sleep 60 &
first=$!
sleep 60 &
second=$!
trap 'kill $first $second' EXIT
sleep 1  # Lets them finish starting.

"$PROGRAM" watch $$ --budget 1G --for 1s --every 200ms --warm-up 0s > out
expect_text out '2 running workers'
expect_text out 'Room for'

"$PROGRAM" --help > out
expect_text out usage
