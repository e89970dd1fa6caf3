#!/bin/sh
# A cut never deletes an input that a killed save left behind, however the input and --out are named.
set -eu
. "$(dirname "$0")/helpers.sh"

hidden_files() { find saves -name '.*' | sort; }

"$PROGRAM" generate -o match --length 3 > /dev/null
"$PROGRAM" generate -o unfinished --length 3 --live --until 1 > /dev/null
echo 1-2 > list
mkdir saves
ln -s saves/k out.soft

# The names come from real saves: three at once to one name, and one to the longest name there is.
long=$(printf '%0255d' 0)
count=0
cuts=
for name in k k k "$long"; do
  "$PROGRAM" cut unfinished 1-2 --wait 30 -o "saves/$name" &
  cuts="$cuts $!"
  count=$((count + 1))
  wait_until $! '[ "$(hidden_files | wc -l)" = "$count" ]'
done
kill -KILL $cuts
wait
leftovers=$(hidden_files)

# Runs a cut, with the leftover as its standard input too. It has to be refused for every --out.
try_cut() {
  for out in saves/k out.soft "saves/$long" "$leftover" other absent/other; do
    expect_refusal 2 rename cut "$@" -o "$out" < "$leftover"
    cmp -s "$leftover" "$input" && [ "$(hidden_files)" = "$leftovers" ] ||
      fail "cut $* -o $out lost a file"
    [ ! -e saves/k ] && [ ! -e other ] || fail "cut $* -o $out saved a file"
  done
}

for leftover in $leftovers; do
  ln -sf "$leftover" soft
  ln -sf soft softer
  for name in "$leftover" "$PWD/$leftover" soft softer /dev/stdin; do
    input=match
    cp match "$leftover"
    for range in 1-2 1-9 2-1 ''; do try_cut "$name" $range; done

    input=list
    cp list "$leftover"
    try_cut match --clips "$name"
    try_cut absent 2-1 --clips "$name"
  done
  try_cut match --clips -
done

# Other names are cut, and the leftover that a save meets is still cleared.
mkdir .k.0123456789abcdef.saving~
for name in .match k.0123456789abcdef.saving~ .k.saving~ .partial-tree-of-k \
  .k.0123456789abcdef.saving~/match; do
  cp match "$name"
  "$PROGRAM" cut "$name" 1-2 -o saves/k
done
[ "$(hidden_files)" != "$leftovers" ] || fail "no leftover was cleared"

# A list that has no name at all is still read.
for name in - /dev/stdin; do echo 1-2 | "$PROGRAM" cut match --clips "$name" -o saves/k; done
{ rm list; "$PROGRAM" cut match --clips - -o saves/k; } < list
