#!/bin/sh
# Tests the output and exit codes of the built program, $PROGRAM. It runs in an empty folder.
set -eu

# Runs a command, saves what it prints in the files out and err, and checks its exit code.
expect_exit() {
  expected_code=$1
  shift
  code=0
  "$@" > out 2> err || code=$?
  if [ "$code" != "$expected_code" ]; then
    echo "$*: expected exit code $expected_code, but got $code: $(cat err)"
    exit 1
  fi
}

expect_text() {
  grep -qF -- "$2" "$1" || { echo "expected '$2' in $1, but got: $(cat "$1")"; exit 1; }
}

expect_exit 0 "$PROGRAM" "$(dirname "$0")/../examples/oakfield.plan"
expect_text out '2027-03-17 changeover to three-shift'

expect_exit 0 "$PROGRAM" --who E --on 2027-03-09 "$(dirname "$0")/../examples/oakfield.plan"
expect_text out 'Cy Okafor, crew C'

echo 'zone Mars/Olympus' > wrong.plan
expect_exit 1 "$PROGRAM" wrong.plan
expect_text err 'line 1'

expect_exit 2 "$PROGRAM" missing
expect_text err 'no such file or folder'

expect_exit 0 "$PROGRAM" --help
expect_text out usage

# The files with sick days stay closed, and the umask takes nothing from one that was opened up.
umask 022
expect_exit 0 "$PROGRAM" "$(dirname "$0")/../examples/oakfield.plan" rota
chmod 600 rota/hours.csv rota/calendars/bo-lind.ics
chmod 664 rota/uncovered.csv
expect_exit 0 "$PROGRAM" "$(dirname "$0")/../examples/oakfield.plan" rota
ls -l rota/hours.csv rota/calendars/bo-lind.* rota/uncovered.csv | cut -c 2-10 | tr "\n" " " > modes
expect_text modes 'rw-r--r-- rw------- rw------- rw-rw-r--'
