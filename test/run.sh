#!/bin/sh
# Tests the output and exit codes of the built program, $PROGRAM. It runs in an empty folder.
set -eu
bank=$(dirname "$0")/banks/small

# Runs a command, saves what it prints in the files out and err, and checks its exit code.
expect_exit() {
  expected_code=$1
  shift
  code=0
  "$@" > out 2> err || code=$?
  if [ "$code" != "$expected_code" ]; then
    echo "$*: expected exit code $expected_code, but got $code: $(cat err)"
    exit 1
  fi
}

expect_text() {
  grep -qF -- "$2" "$1" || { echo "expected '$2' in $1, but got: $(cat "$1")"; exit 1; }
}

cp "$bank/calls.csv" calls.csv
expect_exit 0 "$PROGRAM" "$bank/menu.json" calls.csv
diff "$bank/report.out" out

expect_exit 2 "$PROGRAM" missing.json calls.csv
expect_text err 'missing.json: no such file or folder'

# Nothing is saved unless the whole report was written.
cp "$bank/menu.json" menu.json
expect_exit 3 sh -c '"$@" > /dev/full' - "$PROGRAM" menu.json calls.csv --save menu.json
expect_text err 'the output is incomplete'

# The pipe's only reader is closed before the program starts.
mkfifo pipe
expect_exit 141 sh -c 'exec 3<> pipe 4> pipe 3<&-; "$@" >&4' - "$PROGRAM" menu.json calls.csv --save menu.json
cmp "$bank/menu.json" menu.json

for file in missing/next.json . calls.csv/next.json pipe; do
  expect_exit 3 "$PROGRAM" menu.json calls.csv --save "$file"
  diff "$bank/report.out" out
  expect_text err "the menu wasn't saved"
done

expect_exit 0 "$PROGRAM" menu.json calls.csv --save menu.json
expect_exit 0 "$PROGRAM" menu.json calls.csv
expect_text out "it's unchanged"

# The calls come through a pipe, which the program opens once it has read the menu. So the edit is
# made during the run.
cp "$bank/menu.json" menu.json
sed 's/For a new PIN/To change your PIN/' menu.json > edited.json
timeout 60 sh -c 'exec > pipe; cp edited.json menu.json; cat calls.csv' &
expect_exit 3 "$PROGRAM" menu.json pipe --save menu.json
wait
diff "$bank/report.out" out
expect_text err 'menu.json has changed'
cmp edited.json menu.json

# Runs that save one file at the same time all succeed, and leave one of their menus there, whole.
for percent in 0 100; do
  expect_exit 0 "$PROGRAM" "$bank/menu.json" calls.csv --relearn $percent --save "$percent.json"
done
runs=
for percent in 0 100 0 100; do
  "$PROGRAM" "$bank/menu.json" calls.csv --relearn $percent --save shared.json > /dev/null &
  runs="$runs $!"
done
for run in $runs; do wait "$run"; done
cmp -s shared.json 0.json || cmp shared.json 100.json

expect_exit 0 "$PROGRAM" --help
expect_text out usage
