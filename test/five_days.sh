#!/bin/sh
# Cuts a five-day Test match, which is 30 hours of play. It needs about 1 GB of disk.
set -eu
. "$(dirname "$0")/helpers.sh"

"$PROGRAM" generate -o match.crk --length 30:00:00 --languages en > wickets.txt

"$PROGRAM" cut match.crk --clips wickets.txt -o wickets.crk
"$PROGRAM" info wickets.crk > info.txt
grep -qx 'plays for 0:03:20.000' info.txt

# A clip of the last moments ends with the same bytes as the match's data section.
"$PROGRAM" cut match.crk 29:59:55-30:00:00 -o last.crk
data_size=$((0x$(od -An -tx1 -j12 -N8 match.crk | tr -d ' \n')))
tail -c 20000 last.crk > copied
tail -c +$((8 + data_size - 20000 + 1)) match.crk | head -c 20000 | cmp - copied

# 20,000 clips of 333 ms, which is never a whole number of frames, add up exactly.
seq 0 5 99995 | sed 's/.*/&.017-&.350/' | "$PROGRAM" cut match.crk --clips - -o many.crk
"$PROGRAM" info many.crk > info.txt
grep -qx 'plays for 1:51:00.000' info.txt

# So do they with extra play, of which only the first clip loses any, to the match's start.
seq 0 5 99995 | sed 's/.*/&.017-&.350/' |
  "$PROGRAM" cut match.crk --clips - --before 0.1 --after 0.067 -o many.crk
"$PROGRAM" info many.crk > info.txt
grep -qx 'plays for 2:46:39.917' info.txt

"$PROGRAM" cut match.crk 0-30:00:00 -o /dev/null

# A cut that's stopped as it copies takes away what it has written, and doesn't finish first.
mkdir stopped
"$PROGRAM" cut match.crk 0-30:00:00 0-30:00:00 -o stopped/twice.crk &
cutting=$!
wait_until "$cutting" '[ -n "$(find stopped -type f -size +0)" ]'
kill -TERM "$cutting"
expect_exit 143 wait "$cutting"
[ -z "$(ls -A stopped)" ] || fail "the stopped cut left $(ls -A stopped)"
