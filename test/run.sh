#!/bin/sh
# Tests the output and exit codes of the built program, $PROGRAM. It runs in an empty folder.
set -eu

# Runs a command, saves what it prints in the files out and err, and checks its exit code.
expect_exit() {
  expected_code=$1
  shift
  code=0
  "$@" > out 2> err || code=$?
  if [ "$code" != "$expected_code" ]; then
    echo "$*: expected exit code $expected_code, but got $code: $(cat err)"
    exit 1
  fi
}

expect_text() {
  grep -qF -- "$2" "$1" || { echo "expected '$2' in $1, but got: $(cat "$1")"; exit 1; }
}

examples=$(dirname "$0")/../examples
expect_exit 0 "$PROGRAM" "$examples/chain.json"
diff "$examples/chain.txt" out

expect_exit 0 "$PROGRAM" "$examples/yearly.json"
diff "$examples/yearly.txt" out

# README.md's first example prints just what it shows.
readme_block() {
  sed -n "/^\`\`\`$1\$/,/^\`\`\`\$/p" "$examples/../README.md" | sed '1d;$d'
}

mkdir tmp
ln -s "$PROGRAM" tmp/main
expect_exit 0 sh -c "$(readme_block sh)"
expect_text out 'Top up'
readme_block text | diff - out

expect_exit 0 "$PROGRAM" --json "$examples/chain.json"
expect_text out '"recover": 1713.17'

echo '{}' > empty.json
expect_exit 1 "$PROGRAM" empty.json
expect_text err 'is needed'

expect_exit 2 "$PROGRAM" missing
expect_text err 'no such file or folder'

expect_exit 2 "$PROGRAM" --jsno "$examples/chain.json"
expect_text err 'jsno'

if [ -w /dev/full ]; then
  expect_exit 3 sh -c '"$PROGRAM" "$1" > /dev/full' sh "$examples/chain.json"
  expect_text err 'the output is incomplete'
fi

expect_exit 0 "$PROGRAM" --help
expect_text out usage
