#!/bin/sh
# Tests the output and exit codes of the built program, $PROGRAM. It runs in an empty folder.
set -eu
examples=$(dirname "$0")/../examples

# Runs the program, saves what it prints in the files out and err, and checks its exit code.
expect_exit() {
  expected_code=$1
  shift
  code=0
  "$PROGRAM" "$@" > out 2> err || code=$?
  if [ "$code" != "$expected_code" ]; then
    echo "$*: expected exit code $expected_code, but got $code: $(cat err)"
    exit 1
  fi
}

expect_text() {
  grep -qF -- "$2" "$1" || { echo "expected '$2' in $1, but got: $(cat "$1")"; exit 1; }
}

expect_exit 1 "$examples/old.tasks" "$examples/new.tasks"
expect_text out 'new: load 54.0%, no deadline missed'
expect_text out 'chain drive: SLOWER'
expect_text out '  new     12.5ms     12.5ms          22.5ms'
expect_text out 'Swap the priorities of motor (50) and traction (45).'

expect_exit 0 "$examples/old.tasks" "$examples/old.tasks"
expect_text out 'Troubled chains: none'

# Saving over the new file, through a link, changes two numbers and keeps the link and the mode.
cp "$examples/new.tasks" new
chmod 640 new
ln -s new link
expect_exit 1 "$examples/old.tasks" new --save link
expect_text out 'Saved link: motor 50 -> 45, traction 45 -> 50.'
sed -e '/^task motor /s/=50/=45/' -e '/^task traction /s/=45/=50/' "$examples/new.tasks" | cmp - new
[ -L link ]
[ "$(ls -l new | cut -c 1-10)" = -rw-r----- ]

mkdir folder
for file in new/tuned missing/tuned folder; do
  expect_exit 3 new new --save "$file"
  expect_text err "couldn't save $file: "
  "$PROGRAM" new new | cmp - out
done

expect_exit 2 missing missing
expect_text err 'no such file or folder'

if [ -w /dev/full ]; then
  code=0
  "$PROGRAM" "$examples/old.tasks" "$examples/old.tasks" > /dev/full 2> err || code=$?
  [ "$code" = 3 ]
  expect_text err 'the report is incomplete'
fi

expect_exit 0 --help
expect_text out usage
