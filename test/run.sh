#!/bin/sh
# Tests the output and exit codes of the built program, $PROGRAM. It runs in an empty folder.
set -eu

# Runs a command, saves what it prints in the files out and err, and checks its exit code.
expect_exit() {
  expected_code=$1
  shift
  code=0
  "$@" > out 2> err || code=$?
  if [ "$code" != "$expected_code" ]; then
    echo "$*: expected exit code $expected_code, but got $code: $(cat err)"
    exit 1
  fi
}

expect_text() {
  grep -qF -- "$2" "$1" || { echo "expected '$2' in $1, but got: $(cat "$1")"; exit 1; }
}

examples=$(dirname "$0")/../examples

for recipe in "$examples"/*.recipe; do
  for kitchen in "$examples"/*.kitchen; do
    expect_exit 0 "$PROGRAM" "$recipe" --kitchen "$kitchen"
    expect_text out 'Method'
  done
done

expect_exit 0 "$PROGRAM" - --servings 6 < "$examples/mousse.recipe"
expect_text out '- 255 g dark chocolate, divided'

expect_exit 1 "$PROGRAM" "$examples/home.kitchen"
expect_text err 'home.kitchen:2: expected a line such as "title: Tomato soup"'

expect_exit 2 "$PROGRAM" missing
expect_text err 'no such file or folder'

expect_exit 0 "$PROGRAM" --help
expect_text out usage
