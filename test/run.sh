#!/bin/sh
# Tests the output and exit codes of the built program, $PROGRAM. It runs in an empty folder.
# overwrite.sh tests that the scan is left alone.
set -eu

# Runs a command, saves what it prints in the files out and err, and checks its exit code.
expect_exit() {
  expected_code=$1
  shift
  code=0
  "$@" > out 2> err || code=$?
  if [ "$code" != "$expected_code" ]; then
    echo "$*: expected exit code $expected_code, but got $code: $(cat err)"
    exit 1
  fi
}

expect_text() {
  grep -qF -- "$2" "$1" || { echo "expected '$2' in $1, but got: $(cat "$1")"; exit 1; }
}

printf 'P1 8 3 11111111 11111111 11111111' > bar.pbm
printf 'P4\n8 3\n\000\174\000' > expected.pbm
expect_exit 0 "$PROGRAM" thin bar.pbm lines.pbm
cmp expected.pbm lines.pbm

cat bar.pbm | expect_exit 0 "$PROGRAM" thin - -
cmp expected.pbm out
expect_exit 0 "$PROGRAM" thin - - < bar.pbm
cmp expected.pbm out

# A raw scan's lines replace a file and keep its mode, and a link to the file stays a link.
printf 'P4\n8 3\n\377\377\377' > raw.pbm
ln -s kept.pbm to_kept.pbm
for name in kept.pbm to_kept.pbm; do
  echo earlier > kept.pbm
  chmod 640 kept.pbm
  expect_exit 0 "$PROGRAM" thin raw.pbm "$name"
  cmp expected.pbm kept.pbm
  ls -l kept.pbm | grep -q '^-rw-r-----'
  test -L to_kept.pbm
done
expect_exit 3 "$PROGRAM" thin raw.pbm folder/
test ! -e folder

# If a dot's warning can't be written, the earlier lines stay.
printf 'P4\n8 2\n\300\300' > dot.pbm
for command in thin 'thin --plain' 'trace --dpi 300'; do
  expect_exit 3 sh -c '"$PROGRAM" $1 dot.pbm lines.pbm 2> /dev/full' sh "$command"
  cmp expected.pbm lines.pbm
  if ls -A | grep '^\.'; then exit 1; fi  # No draft is left.
done

# A reader that stops early doesn't stop the lines. These dots have more warnings than a pipe holds.
{ printf 'P4\n8 30000\n'; yes 00 | tr '\n' '\000' | head -c 30000; } > dots.pbm
"$PROGRAM" thin dots.pbm blank.pbm 2>&1 | head -n 1 | grep -q 'erased completely'
{ printf 'P4\n8 30000\n'; head -c 30000 /dev/zero; } | cmp - blank.pbm

expect_exit 2 "$PROGRAM" thin missing.pbm lines.pbm
expect_text err 'no such file or folder'

expect_exit 0 "$PROGRAM" --help
expect_text out usage
