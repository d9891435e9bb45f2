#!/bin/sh
# Has the system fail the built program's calls, by strace.
set -e

if ! strace -o /dev/null true 2> /dev/null; then
  echo "strace can't run here" > "$SKIP_FILE"
  exit 0
fi

# Runs a command, and compares its exit code and all that it prints with standard input.
expect() {
  code=0
  "$@" > out 2> err < /dev/null || code=$?
  { cat err out; echo "exit $code"; } > printed
  diff - printed || { echo "from: $*"; exit 1; }
}

# Fails the given call on the show for the nth time, or with `n+` from then on.
failing() {
  call=$1 when=$2
  shift 2
  strace -f -o /dev/null -P "$PWD/show" -e "inject=$call:error=EIO:when=$when" "$@"
}

"$PROGRAM" show init > /dev/null
"$PROGRAM" show add 1 --fade 3 1=100 > /dev/null
"$PROGRAM" show add 2 2=50 > /dev/null
cp show before

# Pages are read one at a time, so the third read is page 2's. Builds differ in the call they use.
expect failing /^pread 3 "$PROGRAM" show list <<END
cues: warning: the disk can't read page 2; copy the show to a sound disk
cue 1  fade 3s  1=100
cue 2  fade 0s  2=50
exit 0
END

expect failing /^pread 3+4 "$PROGRAM" show add 3 <<END
cues: the edit wasn't saved: the disk can't read pages 2, 6
exit 1
END
cmp before show

expect failing /sync 1 "$PROGRAM" show add 3 <<END
cues: the edit wasn't saved: show: the system reported an error
exit 1
END

# Fails each of a command's calls of one kind in turn: once, and then from there on. Every time, the
# command has to fail with one line of its own. Any further arguments are for strace.
fail_each() {
  call=$1 command=$2
  shift 2
  for onward in '' +; do
    nth=1
    while :; do
      rm -f new
      cat before before > show  # The spare pages give an edit something to cut off.
      code=0
      strace -f -o trace -e "inject=$call:error=EIO:when=$nth$onward" "$@" "$PROGRAM" $command \
        > out 2> err || code=$?
      grep -v ' close(' trace | grep -q INJECTED || break
      if [ $code != 1 ] || [ -s out ] || [ "$(wc -l < err)" != 1 ] || ! grep -q '^cues: ' err; then
        echo "$command, with $call $nth$onward failing $*: exit $code: $(cat out err)"
        exit 1
      fi
      nth=$((nth + 1))
    done
    [ $nth -gt 1 ] || { echo "$command made no call of $call"; exit 1; }
  done
}

for call in /^pwrite /sync; do fail_each $call 'new init'; done
for call in /^pwrite /sync ftruncate; do
  fail_each $call 'show add 3'

  # A network disk may report the error again as the file is closed.
  fail_each $call 'show add 3' -P "$PWD/show" -e inject=close:error=EIO
done

# Stops an edit at its nth sync, runs the other arguments, and lets the edit go on.
interrupted() {
  nth=$1
  shift
  cp before show
  cp before backup
  : > trace
  timeout 60 strace -f -o trace -e "inject=/sync:signal=STOP:when=$nth" "$PROGRAM" show add 3 &
  while ! grep -q -e 'stopped by' -e 'exited with' trace; do sleep 0.01; done
  "$@"
  kill -CONT "$(awk '{ print $1; exit }' trace)"
  wait $!
}

# The fourth sync is the header's.
for action in 'mv backup show' 'rm show'; do
  for sync in 1 2 3 4; do
    outcome="wasn't saved"
    if [ $sync = 4 ]; then outcome='may or may not have been saved'; fi
    expect interrupted $sync $action <<END
cues: the edit $outcome: show: it was removed or replaced during the edit
exit 1
END
    if [ "$action" = 'rm show' ]; then test ! -e show; else cmp before show; fi
  done
done
