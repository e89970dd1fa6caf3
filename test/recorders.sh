#!/bin/sh
# Real recorders and other commands contend for one --out.
set -eu
. "$(dirname "$0")/helpers.sh"

# Starts a recording that would last for a minute, and waits for its file.
start_recorder() {
  recording=$1
  "$PROGRAM" generate --live --length 10:00 --speed 10 -o "$recording" > printed 2> recorder.err &
  recorder=$!
  wait_until "$recorder" '[ -e "$recording" ]'
}

recorder=
trap 'kill -KILL $recorder 2> /dev/null || true' EXIT

"$PROGRAM" generate --length 3 -o plain > /dev/null

# A recording is refused by any name, until its recorder is killed.
start_recorder match
ln -s match soft
ln match hard
for out in match "$PWD/match" soft hard; do
  expect_refusal 1 'being recorded' generate -o "$out"
  expect_refusal 1 'being recorded' generate --live -o "$out"
  expect_refusal 1 'being recorded' cut plain 1-2 -o "$out"
done
[ match -ef hard ] || fail "the recording was replaced"
rm hard

# Nor is it cleared as a leftover, if it's given the name of one.
leftover=.k.af63e64c8601fd8a.saving~
mv match "$leftover"
"$PROGRAM" cut plain 1-2 -o k
mv "$leftover" match
kill_and_wait "$recorder"
"$PROGRAM" cut plain 1-2 -o match

# A recorder goes on if its file is moved, and stops with one plain line if it's removed or replaced.
for loss in 'rm moved' 'mv match moved'; do
  start_recorder recording
  mv recording moved
  size=$(wc -c < moved)
  wait_until "$recorder" '[ "$(wc -c < moved)" -gt $((size + 30000)) ]'

  $loss
  expect_exit 1 wait "$recorder"
  expect_text recorder.err 'removed or replaced'
  [ "$(wc -l < recorder.err)" = 1 ] || fail "after $loss: $(cat recorder.err)"
done

# A cut saves where its --out led when it began, so that's where it has to look.
"$PROGRAM" generate --live --length 3 -o whole > /dev/null
"$PROGRAM" generate --live --length 3 --until 1 -o growing > /dev/null
mkdir day
expect_refusal 1 'being recorded' cut growing 1-2 --wait 30 -o day/k &
cutting=$!
wait_until "$cutting" '[ -n "$(ls -A day)" ]'
sleep 0.5
mv day yesterday
start_recorder yesterday/k
tail -c +$(($(wc -c < growing) + 1)) whole >> growing
wait "$cutting"
kill_and_wait "$recorder"

# Of the recorders that start at once, one gets the name and the others are refused.
for round in $(seq 40); do
  rm -f match err.*
  if [ $((round % 2)) = 0 ]; then echo old > match; fi
  recorder=
  for seed in 1 2 3 4; do
    "$PROGRAM" generate --live --length 1:00 --speed 1 --seed "$seed" -o match 2> "err.$seed" &
    recorder="$recorder $!"
  done > /dev/null

  for _ in $(seq 3000); do
    [ "$(cat err.* 2> /dev/null | wc -l)" -lt 3 ] || break
    sleep 0.01
  done
  kill -KILL $recorder 2> /dev/null || true
  wait
  [ "$(cat err.* | grep -c 'being recorded')" = 3 ] || fail "a recording was replaced: $(cat err.*)"
done
