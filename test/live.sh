#!/bin/sh
# Cuts matches while they're really being recorded, and then one of 30 hours. It needs 2 GB of disk.
set -eu
. "$(dirname "$0")/helpers.sh"

now_ms() { echo $(($(date +%s%N) / 1000000)); }

# Each wicket is cut, with no wait, as soon as its line is printed.
"$PROGRAM" generate -o plain.crk --length 2:00 > wickets.txt
began=$(now_ms)
"$PROGRAM" generate -o live.crk --length 2:00 --live --speed 100 | while read -r range rest; do
  "$PROGRAM" cut live.crk "$range" -o from_live.crk
  "$PROGRAM" cut plain.crk "$range" -o from_plain.crk
  cmp from_live.crk from_plain.crk
  echo "$range  $rest"
done > printed.txt
cmp wickets.txt printed.txt
[ $(($(now_ms) - began)) -ge 1200 ] || fail "two minutes at --speed 100 took under 1.2 s"

# A cut waits for a range, and a recorder that's killed leaves a match that can be cut.
"$PROGRAM" generate -o plain.crk --length 10:00 > /dev/null
"$PROGRAM" generate -o killed.crk --length 10:00 --live --speed 10 > /dev/null &
recorder=$!
trap 'kill -KILL "$recorder" 2> /dev/null || true' EXIT
wait_until "$recorder" '[ -e killed.crk ]'
"$PROGRAM" cut killed.crk 3-8 --wait 30 -o waited.crk
kill_and_wait "$recorder"
trap - EXIT
"$PROGRAM" cut plain.crk 3-8 -o from_plain.crk
cmp waited.crk from_plain.crk
reached=$("$PROGRAM" info killed.crk | sed -n 's/^plays for \(.*\), still recording$/\1/p')
"$PROGRAM" cut killed.crk "0-$reached" -o from_live.crk
"$PROGRAM" cut plain.crk "0-$reached" -o from_plain.crk
cmp from_live.crk from_plain.crk

"$PROGRAM" generate -o plain.crk --length 30:00:00 > wickets.txt
"$PROGRAM" generate -o live.crk --length 30:00:00 --live > printed.txt
cmp wickets.txt printed.txt
[ $(($(wc -c < live.crk) * 10)) -le $(($(wc -c < plain.crk) * 11)) ] || fail "it's too large"
[ "$("$PROGRAM" info live.crk)" = "$("$PROGRAM" info plain.crk)" ] || fail "info differs"

began=$(now_ms)
"$PROGRAM" cut live.crk --clips wickets.txt -o from_live.crk
took=$(($(now_ms) - began))
"$PROGRAM" cut plain.crk --clips wickets.txt -o from_plain.crk
cmp from_live.crk from_plain.crk
[ "$took" -lt 2000 ] || fail "ten wickets took $took ms"
