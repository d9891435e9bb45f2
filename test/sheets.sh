#!/bin/sh
# Loads large sheets through files and real pipes, and edits all of their cues at once.
set -e

# Prints the cues from $1 to $2, with $3 channels each, as `list` would. $4 is added to each number.
listing() {
  awk -v first="$1" -v last="$2" -v channels="$3" -v shift="${4:-0}" 'BEGIN {
    for (cue = first; cue <= last; cue++) {
      printf "cue %d  fade %ds ", cue + shift, cue % 7
      for (channel = 1; channel <= channels; channel++) printf " %d=%d", channel, 1 + (cue + channel) % 100
      print ""
    }
  }'
}

cues() { "$PROGRAM" show "$@"; }

# This is far more than an edit needs, and is there to catch a deadlock or quadratic work.
edit() { timeout 30 "$PROGRAM" show "$@" > /dev/null; }

try_size() {
  count=$1 channels=$2
  listing 1 $count $channels > sheet
  edit apply --replace sheet
  cues list | edit apply --replace -
  cues list | cmp sheet -

  sed 's/^cue/add/; s/fade \([0-9]*\)s/--fade \1/' sheet > commands
  edit apply - --replace < commands
  cues list | cmp sheet -

  edit move 1-$count $((count + 1))
  edit copy $((count + 1))-$((2 * count)) 1
  listing 1 $count $channels $count | cat sheet - > doubled
  cues list | cmp doubled -

  edit change 1-$((2 * count)) $channels=0
  edit delete $((count + 1))-$((2 * count))
  listing 1 $count $((channels - 1)) > expected
  cues list | cmp expected -

  edit delete 1-$count
  edit undo
  cues list | cmp expected -
  edit undo
  cues list | cmp /dev/null -
  cues undo | grep -q " with $((count / 1000)),000 cues "

  # A line for each cue takes it past all the others.
  seq 1 2000 | awk -v count=$count '{ print "move", $1, $1 + count }' | edit apply -
  { listing 2001 $count $((channels - 1)); listing 1 2000 $((channels - 1)) $count; } > expected
  cues list | cmp expected -
  cues verify > /dev/null
}

cues init > /dev/null
try_size 2000 512
try_size 50000 2

mkfifo pipe
listing 1 3 1 > expected
timeout 30 sh -c 'cat expected > pipe' &
edit apply --replace pipe
wait
cues list | edit apply --replace /dev/stdin
cues list | cmp expected -
