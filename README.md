# cues

`cues` keeps a theater's lighting cues in a file that survives a crash. A cue is one lighting look, with
a number, a fade time and the brightness of each channel. A show's file holds its cues in playing order,
and you edit, list and verify them from the command line. If the program is killed at any moment, the
edit is either complete or absent. Once it has confirmed an edit, that edit is on the disk.

## Getting started
Run `stet build`, which writes the program to tmp/main, and put that on your path as `cues`. The examples
on this page follow on from each other, starting in an empty folder.

    $ cues hamlet.cues init
    created an empty cue stack
    $ cues hamlet.cues add 1 --fade 3 1=100 2=50
    added cue 1 (generation 2)
    $ cues hamlet.cues add 2
    added cue 2 (generation 3)
    $ cues hamlet.cues add 1.5 --fade 0.25 12=75
    added cue 1.5 (generation 4)
    $ cues hamlet.cues change 1 2=0 3=20
    changed cue 1 (generation 5)
    $ cues hamlet.cues list
    cue 1  fade 3s  1=100 3=20
    cue 1.5  fade 0.25s  12=75
    cue 2  fade 0s  blackout
    $ cues hamlet.cues delete 2
    deleted cue 2 (generation 6)
    $ cues hamlet.cues verify
    current: generation 6 (header B) passes, with 2 cues
    other:   generation 5 (header A) passes

A cue's number and its fade, in seconds, are 0 or more, with up to three decimal places. A level is
`CHANNEL=PERCENT`, and a channel that isn't listed is dark. `add` refuses a number that's taken, and
`change` and `delete` refuse one that isn't there. `change` alters only what you name, and needs a fade
or a level. `cues --help` lists all the commands.

Each edit makes a new *generation* of the show. The file keeps the current generation and the one before
it, each under its own header, and `verify` checks every page of both.

## Many cues at once
CUES is a cue's number, or a range `A-B`: every cue from A to B, both included. A and B needn't be
cues. Each of these commands is one edit and one generation.

| Command | What it does |
|-|-|
| `change CUES …`, `delete CUES` | The same to each cue |
| `move CUES TO` | Adds TO minus A to each number, so `move 10-19 30` makes cue 10.5 cue 30.5 |
| `copy CUES TO` | The same, and keeps the originals |
| `apply SHEET` | Every edit in a text file, in order, or in standard input if SHEET is `-` |
| `apply --replace SHEET` | The same, starting from an empty stack |

An empty range is refused. So is a move or a copy that would land on a cue that's staying, or on a
number that's too large to hold, which is one above 9223372036854775.807.

A *sheet* is a text file of edits. Each line is an `add`, `change`, `delete`, `move` or `copy` as you'd type
it after the file's name, or a cue as `list` prints it. That cue becomes exactly what the line says,
whether or not it existed.

    $ cat > act1 <<'END'
    # Act one
    cue 1  fade 3s  1=100 2=50
    add 2 --fade 1.5 3=80  # sunrise
    copy 1-2 11
    END
    $ cues tour.cues init
    created an empty cue stack
    $ cues tour.cues apply act1
    applied 3 edits (generation 2)
    $ cues tour.cues list
    cue 1  fade 3s  1=100 2=50
    cue 2  fade 1.5s  3=80
    cue 11  fade 3s  1=100 2=50
    cue 12  fade 1.5s  3=80

A line ends at a line feed, a carriage return and line feed, or a lone carriage return, in any mix.
Spaces or tabs separate words. Blank lines are ignored, as is the rest of a line from `#` on. If a line is
malformed or refused, it's named and nothing is written. Nor is anything if the sheet can't be read or
has no edits. The sheet is read before the show is opened, so a slow one holds nobody up, and
you can pipe a show's own listing back into it:

    $ cues tour.cues list | sed 's/3=80/3=60/' | cues tour.cues apply --replace -
    applied 4 edits (generation 3)

Loading 2,000 cues of 512 channels takes about 0.2 s.

## Undo
`undo` brings back the cues of the other generation, the one on `verify`'s second line. A range or a
whole sheet is undone as a whole.

    $ cues tour.cues delete 10-19
    deleted 2 cues (generation 4)
    $ cues tour.cues undo
    restored generation 3 with 4 cues (generation 5)

An undo is an edit itself, and makes a new generation even if it alters nothing. So a second `undo`
takes back the first, and there's no deeper history. A refused command doesn't use up the undo.

It's refused, and writes nothing, if there has been no edit since `init`, or if the other generation is
damaged. A power cut that garbles an edit's header damages it so, since that's the header it overwrites.
An undo of 2,000 cues of 512 channels takes about 0.1 s and 80 MB.

## When something goes wrong
If the newest generation or either header is damaged, each command warns on standard error
and *falls back* to the generation that passes. The two generations share their unchanged pages, so
damage to one of those spoils both. Keep a backup too.

If the disk can't read a page, `list` and `verify` name it in a warning, count it as damaged, and go
on. An edit names it, and stops without writing anything. Copy the show past its bad sectors, as below.

| Exit code | Meaning |
|-|-|
| 0 | Done, even if it had to fall back or met a bad sector |
| 1 | The edit was refused or met a bad sector, the sheet was unreadable, malformed or empty, or the file couldn't be opened or written |
| 2 | The command line is wrong |
| 3 | `verify` found damage, but one generation passes |
| 4 | Neither generation passes, or it isn't a cue file |
| 101 | Standard output couldn't be written, as on a full device, or the program met a bug |
| 102 | Memory ran out |
| 141 | Standard output was a pipe that had been closed |

An edit is saved before it's confirmed, so after 101, 102 or 141 it may be there. `list` tells.

## Copying a show
These are shell commands for Linux. They need `flock` from util-linux, GNU coreutils' `cp`, `dd`, `mv`, `rm`
and `sync`, and a shell whose `test` has `-ef`, as bash and dash do.

Each of them waits for an edit that's under way, and prints a last line if it has worked. If its source
is missing, it fails, and creates or alters nothing. Use the files' own names, since a link would be
replaced or removed, and not followed. `safe` stands for a folder on a sound disk:

    $ mkdir safe

**Back up** the show. The old backup stays until the new one is whole, or if the show doesn't open:

    cues hamlet.cues list > /dev/null &&
      ( flock 9 && test hamlet.cues -ef /dev/fd/9 &&
        cp hamlet.cues backup.cues.part && sync backup.cues.part &&
        mv backup.cues.part backup.cues && sync . && echo backed up ) 9< hamlet.cues

**Restore** it, even if it's gone. The show stays until the copy is whole, or if the backup doesn't open:

    cues backup.cues list > /dev/null &&
      ( flock 9 && if test -e hamlet.cues; then exec 8< hamlet.cues && flock 8; fi &&
        cp backup.cues hamlet.cues.part && sync hamlet.cues.part &&
        mv hamlet.cues.part hamlet.cues && sync . && echo restored ) 9< backup.cues

**Copy past bad sectors,** where `cp` would stop. This puts zeros in place of each page that it can't
read, and never replaces a file:

    ( flock 9 && test hamlet.cues -ef /dev/fd/9 &&
      dd if=hamlet.cues of=safe/rescued.cues bs=4096 conv=excl,noerror,sync,fsync &&
      sync safe && echo copied ) 9< hamlet.cues

Then `verify` the copy. If it falls back, keep the original too, since the error may pass.

**Move** it. This fails if `safe` already has a file of that name:

    ( flock 9 && test hamlet.cues -ef /dev/fd/9 && test ! -e safe/hamlet.cues &&
      cp -p hamlet.cues safe/hamlet.cues.part && sync safe/hamlet.cues.part &&
      mv safe/hamlet.cues.part safe/hamlet.cues && sync safe && rm hamlet.cues &&
      echo moved ) 9< hamlet.cues

The `-ef` test stops a command whose show was replaced while it waited, so run it again. One that fails
partway may leave a `.part` file, which you can remove. Never give `flock` a show's name, since it makes
an empty file if there's none.

## What's proved
Stet's prover has shown that the promises in bold hold for every show and every edit, under the
assumptions that follow them. The proofs cover what the program decides and what it writes to the show.
Reading what you type and showing you the answer are only tested.

**An edit does what you asked, and nothing else.** It acts on each cue that you named and leaves every
other as it was, so your cues stay in order, one to a number. A move or a copy loses and overwrites no
cue, and alters no fade or level. An edit is refused exactly when it finds no cue to act on, or needs a
number that's taken or too large. A `change` with no fade and no level is never taken for an edit.

**A sheet is made whole or not at all.** It's read to its end before the show is opened. Each of its edits
acts on what the last one left, and the first that's refused refuses them all. With `--replace` it starts
from no cues, and a show's listed cues then give exactly those cues. Printing the listing and reading it
back are only tested.

**A confirmed edit is saved.** A command saves at most one generation, which has the whole edit, and
confirms it only once it's synced. The show then opens with exactly those cues, and no warning. The
generation before still passes, with the cues that it had.

**An edit that stops leaves the show as it was.** If it stops before its header is whole, or puts back
the header that it replaced, the generation before opens with the cues that it had. That's so whatever has
become of the new pages, even in a file that was damaged or cut short. You're only told that an edit
wasn't saved if its header was never written, or has been put back.

**An edit spares both generations' pages.** It writes only to the header that isn't current and to pages
that neither header reaches, and never cuts a reached page off the file. It writes to no other file, and its
generation is higher than either header's. It syncs what earlier runs left before it writes anything, and
then writes only what "The file" below says, each part once the one before it is synced.

**You get the newest generation that passes.** A generation passes if its header, its table and all its
pages can be read, are all there and match their checksums. Any one changed byte fails a table or data
page. One that passes still opens, unless a newer one does, whatever becomes of the pages that aren't its
own. The file is refused for damage exactly when neither passes, and whatever it holds, that choice ends
without a panic. `list` then prints a line for each cue of the generation that was opened, in order.

**Damage isn't passed over in silence.** Each edit that's saved, and each `list` or `verify` that
finishes, warns of a fallback exactly when a header is damaged or a newer generation was passed over. A
`verify` that finishes finds the show sound exactly when both generations pass. A page counts as
unreadable exactly when a read of it failed. `list` and `verify` warn of such pages exactly when there
are some, even if they then refuse the file, and an edit that meets one can't be saved.

**An undo brings back the cues from before the last edit.** That holds after any finished edit, even one
that followed a fallback, and two finished undos in a row leave the cues as they were. An undo only ever
uses a generation that passes. A new file passes under both headers, and has nothing to undo.

**A command locks the show before it reads it,** and checks that it wasn't replaced meanwhile. An edit
shares its lock with nobody, and keeps it until it has finished writing.

### What the proofs assume
- The promises about what's found after an edit, an undo or `init` assume that the disk really holds, and
  keeps, what each command read and wrote. After a disk error it may not, and then an edit can be lost or
  an undo can bring back older cues (see Limits).
- They also assume that a half-written header fails its checksum. No proof covers what a real disk does in
  a crash, or damage that happens to match a checksum.
- A command sees just what the file holds as long as nothing changes the file while it's being read.
- Apart from the choice of generation, the proofs don't rule out a panic or running out of memory.

## What's checked at run time
The ranges of numbers, fades and levels are checked on the command line and in the file, and so is the
order of the cues in the file.

## What's only tested
**Surviving a real crash.** On a simulated disk, commands meet a kill, a power cut and a disk error at
each file operation, and commits meet runs of disk errors and of power cuts that garble torn pages.
test/kill.py sends the built program 500 real kills, during single edits and undos, and reads the file
for itself.

**Reading what you type.** Command lines and sheets are compared with plain models and examples, to see
that they become the right edits or are refused in the right way. test/sheets.sh also loads large listings
again, through files and real pipes.

**Showing the answer.** Tests check the number, fade and levels on each line of `list`, the words, counts
and line numbers of each message, and that a warning reaches you. They check the exit codes too, except
102 and 141, which are the runtime's, and that a command isn't stopped for a reason that isn't given here.

**What's said when the disk fails or the show goes.** Commands meet bad sectors in every set of a small
show's pages, with errors that last and errors that pass, and the show is removed or replaced at each file
operation. test/faults.sh gives the built program read errors, fails each write and sync in turn, and takes
the show away at each sync. It's skipped where strace can't run.

**Taking turns.** Tests show that the lock makes commands take turns, so that a reader never sees an edit
that's then taken back, and no edit is lost when the show is moved under its lock. They also cover the
notice after a 10-second wait.

**The commands on this page.** test/readme.py runs every example as it's shown. test/copying.py also runs
those for copying on missing, empty and spoiled files, during an edit, with no room to write and past a
bad sector. It cuts no power.

These are only tested too:
- `init` puts an empty stack in the new file.
- A refused command, or an edit that couldn't be saved, doesn't use up the undo.
- An edit in one place writes only the pages near it, and free pages are reused. Pages that a failed
  sync added to the file are cut off again.
- An edit through a link syncs the folder that the file is really in.
- A file from the first version still opens, and its last edit can be undone.

## Limits
**After a disk error, copy the show to a sound disk at once, and use the copy.** When a sync has
failed, the system may go on showing bytes that the disk never got, until it restarts or needs the
memory. No command can tell, not even `verify`, and nothing stops further edits. There are three known
ways in which confirmed edits are then lost. Each ends in a warning or a refusal, and each can cost the
whole show.
- **A header never reaches the disk,** and a power cut then garbles the next edit's header. A header
  is left like that if its sync fails and putting the old one back fails or is killed, or if an edit
  is killed before that sync and the next edit's first sync fails.
- **The file was once cut short,** which leaves a gap when it grows again, and a sync fails as the gap
  is first filled. This needs no power cut.
- **The file has just been copied into place,** and the first edit's first sync fails. This needs no
  power cut either. The commands in "Copying a show" sync their copies, which rules it out.

A failed sync can drop what an earlier program left unsynced, as in the first and last of those cases.
The edit then says that it wasn't saved, but `list` prints the cues that it did before only until the
system restarts or needs the memory.

A header that never reaches the disk can also mislead `undo`. After one more edit and a restart, the
other generation is the one that this header should have replaced. If that still passes, `undo` brings
it back, though it's older than what the edit found. The confirmation names it, and a second `undo`
takes it back.

If `init` meets a disk error and its new file then fails to close too, the runtime adds a line of its
own about `Disk.close`. It can be ignored.

An edit writes through one handle to the show, and syncs through another that only reads, which keeps out
the runtime's line about `Disk.unlink`. So a sync has to save the whole file, whichever handle wrote to
it. A local disk's does. Network and FUSE disks haven't been tried.

A pipe whose writer was killed looks like one that ended, so `apply` takes what arrived for the whole
sheet. With `--replace`, that drops the cues that hadn't arrived. To rule it out, go through a file, as
in `cues tour.cues list > sheet && cues tour.cues apply --replace sheet`. Either way these are two
commands, so `--replace` also discards any edit that's made between them.

A sheet's line that adds or removes a cue shifts those after it, and a move or a copy sorts the stack.
That only shows in huge shows: 50,000 cues load in 0.1 s in playing order, but 100,000 take 35 s backward.

A program that writes over the show without taking its lock, during an edit, can undo that edit or
have its own bytes spoiled.

There are some smaller things to know:
- An undo can need free space, since it writes the old cues again.
- An edit after a fallback goes ahead even if its warning can't be written.
- If `--fade` is given twice, the last one counts.
- A file of another kind is read whole before it's refused, so a huge one takes as much memory.
- If closing a file that was only read fails, the runtime adds a notice about lost writes. It can be ignored.
- An `init` that can't sync its folder fails, but leaves the show, so a second `init` is refused.

## The file
Pages are 4,096 bytes, numbers are little-endian, and the checksum is CRC-64/XZ.

| Part | Layout |
|-|-|
| Pointer | page number (4 bytes), bytes used in that page (4), checksum of that whole page (8) |
| Header, in pages 0 (A) and 1 (B) | checksum of the rest of the page (8), `CUESTAK1` (8), generation (8), pointer to the table |
| Table page | pointer to the next table page, or zeros, then up to 255 pointers to data pages |
| Data page | the next piece of the encoded cue stack |

Each command reads and verifies the whole file, which takes under 0.1 s and 60 MB for 2,000 cues of 512
channels. An edit then takes these steps:
1. It syncs whatever earlier runs left, and cuts any unused pages off the end of the file.
2. If the file lacks a page that a header reaches, it writes a tombstone, and syncs.
3. It writes its changed data pages and a new table to pages that neither header reaches, and syncs.
4. It overwrites the header that isn't current, syncs again, and confirms. If that write or sync fails, it
   tries to put back the header that it replaced.

If the file was cut short, making it longer could make a lost generation pass again. A *tombstone* prevents
that by replacing that generation's header. It's a header with the same number, whose pointer uses 0 bytes
of the damaged page, so that it can never pass.

## The code
| To find | Look in src/ at |
|-|-|
| The commands, from what's typed to what's printed | main, command, sheet, request, undo and wording |
| The cue stack and its edits | cues, selection and levels |
| The engine's interface, which stores any bytes | store |
| How the file is locked, read and written | locking, waiting, reading, writer and commit |
| Which generation opens, and what a commit will write | recovery, plan, split and shadow |
| The file's format | pages, header and page_table |
| The proofs of what's found after a commit | guarantees |

A module's tests are beside it. Those in src/scenes/ run whole commands on a simulated machine, with the
helpers in src/main.tests, and the scripts in test/ run the built program. `stet prove --thorough` and
`stet test --thorough --scripts` check it all. NOTES.md has the rules that a change has to keep.
