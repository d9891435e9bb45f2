# Reviews

## 2027-01-06, at 850ca04
One small bug, in what's printed. No lost data or wrong cues, outside the gaps listed for the owner.

### Tried, on the built program
- 30,000 random edits, sheets and undos against a separate model, with the largest numbers and fades.
  No edit changed a page that either header reached. 23,000 of the files were also cut short or damaged,
  and then listed, verified, edited and undone. Also forged cues under good checksums.
- Four signals and six kinds of system error at chosen points of an undo, and a kill on a file cut short.
- 200 adds at once, 100 undos at once, edits among 12 busy readers, and 13-second waits for a lock or a sheet.
- Odd numbers, ranges, options, line ends and names. Links, pipes, devices, closed or full output, a show
  as its own sheet, a listing piped back in, and a show replaced or removed during an edit.
- 10,000 cues of 512 channels, 200 of 32,768, and a million blackouts. Each loads in about a second or
  less. The slowest sheets took 15 s: 100,000 cues backward, and 200 moves of 20,000 cues each.

### Bug
**1. If the show is replaced or removed during an edit, a notice for programmers is printed.** Minor.

    cues show init && cp show backup
    strace -o /dev/null -e inject=fsync:delay_enter=1s:when=1 cues show add 1 &
    sleep 0.4; mv backup show; wait

strace only makes the timing sure. It also happens without it, on a show of 2,000 cues, and with `rm show`.

Right: only lines that begin with `cues:`. NOTES.md promises that after any failed write or sync of the
show, with one exception, for `init`. The program rightly exits with 1, but prints:

    a file that was synced has been removed or replaced, so anything written to it will be lost when it's closed. If that's intended, remove it with Disk.unlink. (said once)
    cues: the edit wasn't saved: show: no such file or folder

After the `mv`, the second line misleads too, since `show` is there. Under `flock`, as README.md advises,
all is well.

### Gaps, for the owner to decide
1. **After a header that never reached the disk, `undo` can bring back the wrong cues.** This is NOTES.md's
   open question. With a sheet of 310 cues of 100 channels: `init`, `apply`, `delete 2-310`, `apply` again,
   `change 1 1=3` and `delete 1`. Then put page 0 back as it was before the `change`, to stand for the disk
   error and the restart. `verify` passes generations 6 and 3, and exits with 0. `undo` says "restored
   generation 3 with 1 cue", where 310 were due. If the newest header is garbled too, the show can be refused.
2. **One damaged page can lock away the whole show.** After `change 1 1=3` on those 310 cues, zeros in page
   12 spoil both generations. SPEC.md asks for the refusal, but nothing gets at the cues on the sound pages.
3. **A comment can swallow the rest of a sheet whose lines end in a lone CR.**
   `printf 'add 1 # sunrise\radd 2\radd 3\r' | cues show apply --replace -` says "applied 1 edit", and leaves
   one cue. Without the comment it's refused. Such line ends were never promised, and no document names this.
4. **An undo can need free space,** though the cues are still in the file. Undoing `delete 10-190` grew the
   file from 152 to 224 KiB. With its size capped, the undo failed cleanly, and worked once there was room.
5. **A backup that's copied over the show during an edit, without `flock`, can be lost in silence,** as
   README.md's Limits says. The edit was confirmed and `verify` passed, but the backup's cues were gone.
6. **A file of another kind is read whole before it's refused.** Naming one of 2 GB took 2 GB of memory.

Already settled: a pipe that's cut short is taken for a whole sheet. It can alter a level as well as drop
cues, since `1=100` cut to `1=10` loads. `undo` brought the show back.

Not tried: real power cuts, and the two losses in Limits that need a sync to drop data pages.
