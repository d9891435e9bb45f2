# Reviews

## 2027-01-06, at 850ca04
One small bug, in what's printed. No lost data or wrong cues, outside the gaps listed for the owner.

### Tried, on the built program
- 30,000 random edits, sheets and undos against a separate model, with the largest numbers and fades.
  No edit changed a page that either header reached. 23,000 of the files were also cut short or damaged,
  and then listed, verified, edited and undone. Also forged cues under good checksums.
- Four signals and six kinds of system error at chosen points of an undo, and a kill on a file cut short.
- 200 adds at once, 100 undos at once, edits among 12 busy readers, and 13-second waits for a lock or a sheet.
- Odd numbers, ranges, options, line ends and names. Links, pipes, devices, closed or full output, a show
  as its own sheet, a listing piped back in, and a show replaced or removed during an edit.
- 10,000 cues of 512 channels, 200 of 32,768, and a million blackouts. Each loads in about a second or
  less. The slowest sheets took 15 s: 100,000 cues backward, and 200 moves of 20,000 cues each.

### Bug
**1. If the show is replaced or removed during an edit, a notice for programmers is printed.** Minor.

    cues show init && cp show backup
    strace -o /dev/null -e inject=fsync:delay_enter=1s:when=1 cues show add 1 &
    sleep 0.4; mv backup show; wait

strace only makes the timing sure. It also happens without it, on a show of 2,000 cues, and with `rm show`.

Right: only lines that begin with `cues:`. NOTES.md promises that after any failed write or sync of the
show, with one exception, for `init`. The program rightly exits with 1, but prints:

    a file that was synced has been removed or replaced, so anything written to it will be lost when it's closed. If that's intended, remove it with Disk.unlink. (said once)
    cues: the edit wasn't saved: show: no such file or folder

After the `mv`, the second line misleads too, since `show` is there. Under `flock`, as README.md advises,
all is well.

### Gaps, for the owner to decide
1. **After a header that never reached the disk, `undo` can bring back the wrong cues.** This is NOTES.md's
   open question. With a sheet of 310 cues of 100 channels: `init`, `apply`, `delete 2-310`, `apply` again,
   `change 1 1=3` and `delete 1`. Then put page 0 back as it was before the `change`, to stand for the disk
   error and the restart. `verify` passes generations 6 and 3, and exits with 0. `undo` says "restored
   generation 3 with 1 cue", where 310 were due. If the newest header is garbled too, the show can be refused.
2. **One damaged page can lock away the whole show.** After `change 1 1=3` on those 310 cues, zeros in page
   12 spoil both generations. SPEC.md asks for the refusal, but nothing gets at the cues on the sound pages.
3. **A comment can swallow the rest of a sheet whose lines end in a lone CR.**
   `printf 'add 1 # sunrise\radd 2\radd 3\r' | cues show apply --replace -` says "applied 1 edit", and leaves
   one cue. Without the comment it's refused. Such line ends were never promised, and no document names this.
4. **An undo can need free space,** though the cues are still in the file. Undoing `delete 10-190` grew the
   file from 152 to 224 KiB. With its size capped, the undo failed cleanly, and worked once there was room.
5. **A backup that's copied over the show during an edit, without `flock`, can be lost in silence,** as
   README.md's Limits says. The edit was confirmed and `verify` passed, but the backup's cues were gone.
6. **A file of another kind is read whole before it's refused.** Naming one of 2 GB took 2 GB of memory.

Already settled: a pipe that's cut short is taken for a whole sheet. It can alter a level as well as drop
cues, since `1=100` cut to `1=10` loads. `undo` brought the show back.

Not tried: real power cuts, and the two losses in Limits that need a sync to drop data pages.

## 2027-01-06, second review, at a2e4be5
One rare bug, in which an edit that "wasn't saved" is there. The code is as the first review found it,
so its findings stand.

### Tried, on the built program
- 5,100 runs with a kill or an error at each system call in turn, of `init`, `add`, `move`, `copy`, `apply`,
  `undo`, `list` and `verify`. Some were on a show that was cut short, had fallen back or was behind a link.
- 3,900 imitated power cuts, made by replaying an edit's real writes with sectors lost or garbled. Each
  left the cues from before or after the edit.
- 400 edits and 80 undos against a model, as the table grew and shrank past 255 and 510 entries. No edit
  there wrote more than three data pages.
- 60 `init`s at once, a killed one, and names of 255 bytes. Links that were repointed, and folders that
  were renamed, during a wait for the lock or the sheet.
- Sheets from a terminal that hangs up, a socket that's reset, a non-blocking pipe, and in UTF-16.
- A sheet of a million `change` lines took 5 s. Renumbering with a `move` for each cue took 0.3 s for
  5,000 cues, and 40 s for 50,000, which is the kind of sheet that Limits warns of.

### Bug
**1. On a show that was cut short, an edit can say that it wasn't saved, and yet be there.** Trying it
again then makes it twice. It's rare: it took a cut within the last page, and then a disk error while the
lost edit was being made again. I saw it only where that edit was the first after `init` or after a fallback.

    cues show init && cues show add 1 1=100
    truncate -s -1 show
    cues show list      # warns, and has no cues
    strace -o /dev/null -e inject=fsync:error=EIO:when=3 cues show add 1 1=100
    cues show list

Right: the second `add` says "the edit wasn't saved" and exits with 1, so `list` should be as it was.
README.md says that if an edit stops before its header is whole, the generation before opens, and calls
that tested for a file that was cut short. But `list` prints cue 1, with no warning, and `verify` passes.

Here it leaves every cue with the wrong number:

    cues tour init && seq -f 'add %g 1=100' 2000 | cues tour apply -
    printf x | dd of=tour conv=notrunc status=none   # damages the older header
    cues tour move 1-9999 2
    truncate -s -2048 tour                           # loses the move, so the first cue is 1 again
    strace -o /dev/null -e inject=fsync:error=EIO:when=3 cues tour move 1-9999 2   # "wasn't saved"
    cues tour move 1-9999 2

Right: the first cue is 2. It's 3.

### Gaps, for the owner to decide
1. **README.md's advice to copy or move a show under `flock` can destroy the only copy.** If the show isn't
   there, `flock` creates an empty file of that name. So running `flock show mv show safe/` twice leaves
   safe/show with 0 bytes, and exits with 0, where a plain `mv` refuses. Once the show is gone,
   `flock show cp show backup` and README.md's `dd` line empty the copy too. `cues` plays no part in it.
2. **An edit after a fallback discards the damaged generation without asking,** as NOTES.md says. It does so
   even if the warning can't be written: with `2>/dev/full`, `add` exits with 0, and `verify` then passes.
3. **A `change` that names no fade or level uses up the undo.** After `delete 3` and a half-typed `change 2`,
   which is confirmed, `undo` can't bring cue 3 back.
4. **The two losses in Limits that the first review left are as bad as it says,** with zeros standing for the
   dropped pages. `verify` passed in both until then. The fresh copy was then refused, and the file that had
   been cut short lost a confirmed sheet, with a warning.
5. **`--fade` can be given twice,** and the last wins: `add 5 --fade 1 --fade 20` fades in 20 s. A channel
   that's named twice is refused as a likely slip.
6. **If closing a file that was only read fails, a notice says that "its last writes may be lost",** and to
   call `Disk.close`. With `strace -e inject=close:error=EIO`, `list`, `verify` and `apply` print it, and succeed.
7. **If `init` can't sync the folder, it exits with 1 but leaves the show,** so a second `init` is refused.

Not tried: real power cuts, network or FAT disks, and file permissions, since everything ran as root.
