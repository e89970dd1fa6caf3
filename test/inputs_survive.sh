#!/bin/sh
# A cut never replaces one of its inputs, however the input and --out are each named.
set -eu
. "$(dirname "$0")/helpers.sh"

"$PROGRAM" generate -o match --length 3 > /dev/null
echo 1-2 > list
mkdir folder
ln -s . here
for file in match list; do
  cp "$file" "$file.before"
  ln -s "$file" "$file.soft"
  ln "$file" "$file.hard"
done

names_of() { echo "$1 ./$1 folder/../$1 here/$1 $1.soft $1.hard"; }

# Runs a cut with standard input from a file. It has to be refused for each of that file's names as
# --out, and to succeed for an --out that's only a copy.
try_cut() {
  input=$1
  shift
  for out in $(names_of "$input"); do
    expect_refusal 2 '--out is the' cut "$@" -o "$out" < "$input"
    cmp -s "$out" "$input.before" || fail "cut $* -o $out < $input changed its input"
  done

  cp "$input" copy
  "$PROGRAM" cut "$@" -o copy < "$input"
  "$PROGRAM" info copy | grep -qx 'plays for 0:00:01.000'
}

for name in $(names_of match) /dev/stdin; do try_cut match "$name" 1-2; done
for name in $(names_of list) /dev/stdin -; do try_cut list match --clips "$name"; done
