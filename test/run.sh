#!/bin/sh
# Tests the output and exit codes of the built program, $PROGRAM. It runs in an empty folder.
set -eu

# Runs a command, saves what it prints in the files out and err, and checks its exit code.
expect_exit() {
  expected_code=$1
  shift
  code=0
  "$@" > out 2> err || code=$?
  if [ "$code" != "$expected_code" ]; then
    echo "$*: expected exit code $expected_code, but got $code: $(cat err)"
    exit 1
  fi
}

expect_text() {
  grep -qF -- "$2" "$1" || { echo "expected '$2' in $1, but got: $(cat "$1")"; exit 1; }
}

expect_exit 0 "$PROGRAM" generate -o match.crk
mv out wickets.txt

expect_exit 0 "$PROGRAM" cut match.crk --clips wickets.txt --languages en,hi -o wickets.crk
expect_exit 0 "$PROGRAM" info wickets.crk
expect_text out 'plays for 0:03:20.000'

# Cutting the whole of a highlight gives the same file.
expect_exit 0 "$PROGRAM" cut wickets.crk 0-3:20 -o same.crk
cmp wickets.crk same.crk

ln -s match.crk link.crk
expect_exit 2 "$PROGRAM" cut match.crk 1-2 -o link.crk
expect_text err "the file that's being cut"

echo 1-2 > list.txt
expect_exit 2 "$PROGRAM" cut match.crk --clips - -o list.txt < list.txt
expect_text err '--out is the --clips file'

expect_exit 1 "$PROGRAM" generate -o missing/match.crk
expect_text err 'no such file or folder'

mkfifo pipe
for out in . new/ pipe /dev/stdout; do expect_exit 1 "$PROGRAM" generate -o "$out"; done
[ ! -e new ]

# A save goes through a symbolic link, and keeps the file's permissions.
ln -s same.crk same.link
chmod 640 same.crk
expect_exit 0 "$PROGRAM" cut match.crk 1-2 -o same.link
expect_exit 0 "$PROGRAM" info same.crk
expect_text out 'plays for 0:00:01.000'
[ -L same.link ] && [ -n "$(find same.crk -perm 640)" ] || { echo "the link or the mode is lost"; exit 1; }

if [ -e /dev/full ]; then
  for command in 'generate -o other.crk' 'info match.crk'; do
    expect_exit 1 sh -c "\"\$PROGRAM\" $command > /dev/full"
    expect_text err 'the disk is full'
  done
fi

expect_exit 0 "$PROGRAM" --help
expect_text out usage
