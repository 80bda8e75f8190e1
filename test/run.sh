#!/bin/sh
# Tests the output and exit codes of the built program, $PROGRAM. It runs in an empty folder.
set -eu

# Runs a command, saves what it prints in the files out and err, and checks its exit code.
expect_exit() {
  expected_code=$1
  shift
  code=0
  "$@" > out 2> err || code=$?
  if [ "$code" != "$expected_code" ]; then
    echo "$*: expected exit code $expected_code, but got $code: $(cat err)"
    exit 1
  fi
}

expect_text() {
  grep -qF -- "$2" "$1" || { echo "expected '$2' in $1, but got: $(cat "$1")"; exit 1; }
}

printf 'time,host,le,count\n0,a,+Inf,5\n60,a,+Inf,12\n' > in
expect_exit 0 "$PROGRAM" in --buckets 1 --target p99=1 --out new
expect_text new/series.csv '1970-01-01T00:00:00Z,+Inf,7,7,7,7'

expect_exit 3 "$PROGRAM" in --buckets 1 --target p99=1 --out new
expect_text err --replace

mkdir empty
expect_exit 0 "$PROGRAM" - --buckets 1 --target p99=1 --out empty/ < in
diff -r new empty

# The list comes from a pipe, which has no place in any folder.
printf 'name,start,end\na,0,60\n' |
  expect_exit 0 "$PROGRAM" in --buckets 2 --target p99=1 --out empty/ --incidents /dev/fd/3 --replace 3<&0 < /dev/null
expect_text empty/incidents.csv a,1970
expect_exit 0 "$PROGRAM" in --buckets 1 --target p99=1 --out empty --replace
diff -r new empty

# Neither a link to a result nor a pipe in one is replaced.
ln -s new link
expect_exit 3 "$PROGRAM" in --buckets 2 --target p99=1 --out link --replace
diff -r link empty
rm empty/periods.csv
mkfifo empty/periods.csv
expect_exit 3 "$PROGRAM" in --buckets 1 --target p99=1 --out empty --replace
test -p empty/periods.csv

expect_exit 2 "$PROGRAM" missing --buckets 1 --target p99=1 --out other
expect_text err 'no such file or folder'

expect_exit 0 "$PROGRAM" --help
expect_text out usage
expect_text out --replace
