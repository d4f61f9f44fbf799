#!/bin/sh
# Tests the output and exit codes of the built program, $PROGRAM. It runs in an empty folder.
set -eu

# Runs a command, saves what it prints in the files out and err, and checks its exit code.
expect_exit() {
  expected_code=$1
  shift
  code=0
  "$@" > out 2> err || code=$?
  if [ "$code" != "$expected_code" ]; then
    echo "$*: expected exit code $expected_code, but got $code: $(cat err)"
    exit 1
  fi
}

expect_text() {
  grep -qF -- "$2" "$1" || { echo "expected '$2' in $1, but got: $(cat "$1")"; exit 1; }
}

printf '1 16\n2 8\n4 8\n6 4\n' > readings
expect_exit 0 "$PROGRAM" readings aperture 1.5
echo f/10.667 | diff - out

expect_exit 0 "$PROGRAM" - distance f/4 < readings
echo 6 | diff - out

expect_exit 1 "$PROGRAM" readings distance 8
expect_text err 'flat from 2 to 4'

expect_exit 2 "$PROGRAM" missing aperture 1
expect_text err 'no such file or folder'

echo '7 5.6' >> readings
expect_exit 3 "$PROGRAM" readings aperture 1
expect_text err 'from f/4 at 6 (line 4) to f/5.6 at 7 (line 5)'
