#!/bin/sh
# Tests the output and exit codes of the built program, $PROGRAM. It runs in an empty folder.
set -eu

# Runs a command, saves what it prints in the files out and err, and checks its exit code.
expect_exit() {
  expected_code=$1
  shift
  code=0
  "$@" > out 2> err || code=$?
  if [ "$code" != "$expected_code" ]; then
    echo "$*: expected exit code $expected_code, but got $code: $(cat err)"
    exit 1
  fi
}

expect_text() {
  grep -qF -- "$2" "$1" || { echo "expected '$2' in $1, but got: $(cat "$1")"; exit 1; }
}

printf '§ 4 Duties\n(h) Insure.\n(i) Pay £5.\n(j) Repair.\n' > lease
cat > expected <<'END'
Checked 4 labeled paragraphs. 1 reference has changed. No reference is in doubt.
Line 3 is section four, paragraph i. The old aid said section four, paragraph h, item one. It begins: Pay £5.
END
expect_exit 0 "$PROGRAM" lease
diff expected out

expect_exit 2 "$PROGRAM" missing
expect_text err 'no such file or folder'

if [ -w /dev/full ]; then
  expect_exit 3 sh -c '"$PROGRAM" lease > /dev/full'
  expect_text err 'The output is incomplete'
fi

expect_exit 0 "$PROGRAM" --help
expect_text out usage
