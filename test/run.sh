#!/bin/sh
# Tests the output and exit codes of the built program, $PROGRAM. It runs in an empty folder.
set -eu

# Runs a command, saves what it prints in the files out and err, and checks its exit code.
expect_exit() {
  expected_code=$1
  shift
  code=0
  "$@" > out 2> err || code=$?
  if [ "$code" != "$expected_code" ]; then
    echo "$*: expected exit code $expected_code, but got $code: $(cat err)"
    exit 1
  fi
}

expect_text() {
  grep -qF -- "$2" "$1" || { echo "expected '$2' in $1, but got: $(cat "$1")"; exit 1; }
}

# The example was made from four stockings that grow 2.2 to 2.5 cm a month.
example="$(dirname "$0")/../examples/pond.csv"
expect_exit 0 "$PROGRAM" "$example" --mesh 13 --text
test "$(grep -c 'lately 2\.[0-9]* cm a month' out)" = 4
test "$(grep -c 'reach.* 40 cm about' out)" = 4

# The picture is well-formed XML, and its bars add up to the fish in the file.
expect_exit 0 "$PROGRAM" "$example" --mesh 13 -o pond.svg
python3 - "$example" <<'END'
import csv, sys, xml.etree.ElementTree as xml
tips = [title.text.split() for title in xml.parse("pond.svg").findall(".//{*}title")]
drawn = sum(int(tip[-2]) for tip in tips if tip[-1] == "measured")
assert drawn == sum(int(row["count"]) for row in csv.DictReader(open(sys.argv[1]))), drawn
END

# The measurements aren't overwritten when they come from standard input.
cp "$example" pond.csv
expect_exit 2 "$PROGRAM" -o pond.csv < pond.csv
expect_text err 'would overwrite a file that may hold measurements'
cmp "$example" pond.csv

# Pipes and devices can be written to, and a log that a stream leads to is added to.
"$PROGRAM" pond.csv --text > report
expect_exit 0 "$PROGRAM" pond.csv -o /dev/null
"$PROGRAM" pond.csv --text -o /dev/stdout | cmp - report
mkfifo pipe
timeout 60 cat pipe > piped &
expect_exit 0 "$PROGRAM" pond.csv --text -o pipe
wait
cmp piped report
echo June > log
"$PROGRAM" pond.csv --text -o /dev/stdout >> log
"$PROGRAM" pond.csv --text -o /dev/stderr 2>> log
echo June | cat - report report | cmp - log

# But a sheet isn't, and a link doesn't get around the check.
expect_exit 2 sh -c '"$0" pond.csv -o /dev/stdout >> pond.csv' "$PROGRAM"
ln -s pond.csv link
expect_exit 2 "$PROGRAM" pond.csv -o link
cmp "$example" pond.csv

expect_exit 2 "$PROGRAM" missing
expect_text err 'no such file or folder'

expect_exit 0 "$PROGRAM" --help
expect_text out usage
