#!/bin/sh
# Tests the output and exit codes of the built program.
set -eu
. "$(dirname "$0")/helpers.sh"

expect_exit 0 "$PROGRAM" generate -o match.crk
mv out wickets.txt

expect_exit 0 "$PROGRAM" cut match.crk --clips wickets.txt --languages en,hi -o wickets.crk
expect_exit 0 "$PROGRAM" info wickets.crk
expect_text out 'plays for 0:03:20.000'

# Cutting the whole of a highlight gives the same file.
expect_exit 0 "$PROGRAM" cut wickets.crk 0-3:20 -o same.crk
cmp wickets.crk same.crk

ln -s match.crk link.crk
expect_refusal 2 "the file that's being cut" cut match.crk 1-2 -o link.crk

echo 1-2 > list.txt
expect_refusal 2 '--out is the --clips file' cut match.crk --clips - -o list.txt < list.txt

expect_refusal 1 'no such file or folder' generate -o missing/match.crk

mkfifo pipe
for out in . new/ pipe /dev/stdout; do expect_exit 1 "$PROGRAM" generate -o "$out"; done
[ ! -e new ]

# A save goes through a symbolic link, and keeps the file's permissions.
ln -s same.crk same.link
chmod 640 same.crk
expect_exit 0 "$PROGRAM" cut match.crk 1-2 -o same.link
expect_exit 0 "$PROGRAM" info same.crk
expect_text out 'plays for 0:00:01.000'
[ -L same.link ] && [ -n "$(find same.crk -perm 640)" ] || fail "the link or the mode is lost"

if [ -e /dev/full ]; then
  for command in 'generate -o other.crk' 'info match.crk'; do
    expect_exit 1 sh -c "\"\$PROGRAM\" $command > /dev/full"
    expect_text err 'the disk is full'
  done
fi

expect_exit 0 "$PROGRAM" --help
expect_text out usage
