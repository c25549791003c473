#!/bin/sh
# Tests the output and exit codes of the built program, $PROGRAM. It runs in an empty folder.
set -eu

# Runs a command, saves what it prints in the files out and err, and checks its exit code.
expect_exit() {
  expected_code=$1
  shift
  code=0
  "$@" > out 2> err || code=$?
  if [ "$code" != "$expected_code" ]; then
    echo "$*: expected exit code $expected_code, but got $code: $(cat err)"
    exit 1
  fi
}

expect_text() {
  grep -qF -- "$2" "$1" || { echo "expected '$2' in $1, but got: $(cat "$1")"; exit 1; }
}

cat > league <<'END'
[standings]
Otters: 10
Red Kites: 10
Herons: 10
[games]
Red Kites vs Herons
END

expect_exit 0 "$PROGRAM" Otters league
expect_text out '21 / 2 = 10 1/2'

expect_exit 0 "$PROGRAM" 'red kites' < league
expect_text out 'Red Kites vs Herons  Red Kites (1)'

# The file is still the second operand, and so may be read, when an option comes before it.
expect_exit 0 "$PROGRAM" --trip Herons 'Red Kites' league
expect_text out 'Red Kites: the game against Herons can still matter.'

expect_exit 0 "$PROGRAM" --brief Otters league
expect_text out 'Red Kites and Herons must average at least 10 1/2.'

expect_exit 0 "$PROGRAM" 'Red Kites' --brief league --trip Herons
expect_text out 'Red Kites: the game against Herons can still matter.'

expect_exit 1 "$PROGRAM" Otters --trip Herons league
expect_text err 'race: no game is left between Otters and Herons'

expect_exit 1 "$PROGRAM" Moles league
expect_text err "isn't one of the teams"

expect_exit 2 "$PROGRAM" Otters missing
expect_text err 'no such file or folder'

if [ -c /dev/full ]; then
  expect_exit 3 sh -c '"$PROGRAM" Otters league > /dev/full'
  expect_text err 'the output is incomplete'
fi

expect_exit 0 "$PROGRAM" --help
expect_text out usage
