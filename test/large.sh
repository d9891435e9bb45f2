#!/bin/sh
# Runs every command on a show of a million levels, whose page table takes several pages.
set -e

look=$(seq -f '%g=50' 1 32768)
"$PROGRAM" show init > /dev/null
for number in $(seq 1 32); do
  "$PROGRAM" show add "$number" $look > /dev/null
done

# An edit in the middle writes the table, a header and a few data pages, out of more than 1,000.
cp show before
"$PROGRAM" show add 16.5 1=1 > /dev/null
changed=$(cmp -l before show 2> /dev/null | awk '{ print int(($1 - 1) / 4096) }' | uniq | wc -l)
grown=$((($(wc -c < show) - $(wc -c < before)) / 4096))
test "$(wc -c < before)" -gt $((1000 * 4096))
test $((changed + (grown > 0 ? grown : 0))) -le 12

"$PROGRAM" show change 16.5 --fade 2 2=2 > /dev/null
"$PROGRAM" show delete 1 > /dev/null
"$PROGRAM" show delete 10-190 > /dev/null
"$PROGRAM" show undo > /dev/null
"$PROGRAM" show verify > /dev/null
"$PROGRAM" show list > listed

for number in $(seq 2 32); do
  echo "cue $number  fade 0s  $(echo $look)"
  if [ "$number" = 16 ]; then echo "cue 16.5  fade 2s  1=1 2=2"; fi
done > expected
cmp expected listed
