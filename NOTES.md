# Notes

## Open questions
- **Should rule 14 name an exception, as rule 11 does?** A failed sync can drop what an earlier program
  left unsynced, such as a fresh copy or a killed edit's header. `list` then prints the same cues only until
  the system restarts or needs the memory. No command can tell, and README.md's Limits has these cases.

## Rules that must always hold
1. Whatever is refused or killed, my edit is either all there or not there at all. A range or a
   whole sheet is one edit, and one generation.
2. An edit that was confirmed is never lost to a kill.
3. I get the newest generation whose header, table and every page can be read and pass their
   checksums, whatever has become of the file's other pages, or a refusal if there's none. I'm never
   shown damaged cues.
4. If I might be looking at an older generation, I'm told.
5. An edit never writes over a page that either header reaches, nor over the current header, and
   its generation is higher than either header's.
6. My cues stay in order, one to a number, and an edit changes only what I named.
7. Two commands at once act as if one ran after the other.
8. I'm always told of a page that couldn't be read, and no edit writes anything after meeting one.
9. Applying a show's listed cues with `--replace` gives exactly those cues.
10. A move or a copy never loses or overwrites a cue, or alters a fade or a level.
11. After a confirmed undo, `list` prints exactly the cues that it did before the edit that was undone.
    The one exception is after a disk error that kept a header from reaching the disk (README.md, Limits).
12. Two confirmed undos in a row leave my cues as they were.
13. Following README.md's commands for copying never empties a show or a backup.
14. If I'm told that an edit wasn't saved, and nothing else has touched the show, `list` prints the cues
    that it did before, even on a show that was damaged or cut short.
15. A sheet gives the same answer whichever line ends it has.

## Other rules
- Only `init` creates a file, and it never replaces one. A new file has generations 1 and 0, both empty.
- `add` refuses a number that's taken, and `change` and `delete` refuse one that isn't there. Naming
  a channel twice in one command is refused too. A refused edit writes nothing.
- A `change` that names no fade and no level is a wrong command line, or a sheet's malformed line, whether
  or not the cue exists. Any other `change`, a `move` or a sheet that alters nothing still commits a generation.
- `5-5` is a range, so it's confirmed with a count, and refused with "there's no cue from 5 to 5".
  Whatever reads as one number is one, such as `1e-2`.
- A count from 1,000 up has commas, as `verify`'s does: "applied 2,000 edits". A line's number has none.
- A move may take the old number of any cue that's moving. Any other taken number refuses it, and any
  at all refuses a copy. The lowest is named, even if a later cue's number would be too large to hold.
- A sheet is read to its end, and then its form is checked, before the show is opened. So an unreadable
  sheet is reported first, then a malformed line or a lack of edits, then any trouble with the show,
  and then a refused line.
- In a sheet, a listed cue needs its `fade`, the `s`, and either levels or `blackout`. Any command that
  isn't `add`, `change`, `delete`, `move` or `copy` is malformed, such as `undo` or `--help`. A
  byte-order mark at the start is ignored, and a comment needn't be UTF-8.
- An empty show's listing has no edits, so it's refused like any such sheet, and `--replace` with it
  doesn't empty another show.
- `undo` is refused, with exit code 1, if the other generation or its header is damaged, or it doesn't
  hold a cue stack. It says "can't undo:" and which. So it's always refused during a fallback, after
  the warning. Undoing an edit that followed a fallback brings back the cues that were fallen back to.
- "There's nothing to undo" is only for a show whose two headers lead to the same table, as `init`
  leaves them. If a new show falls back to generation 0, its first edit is generation 1, and can be undone.
- Opening never repairs. A fallback's warning repeats until the next edit replaces the bad header.
- An edit may follow a fallback. It warns, builds on the generation that verified, and overwrites the
  damaged one's header, so whatever only the damaged generation held is then gone for good.
  If the show was cut short, that's so even if the edit then isn't saved, though the warning stays.
- A header that's damaged or unreadable always brings the fallback warning, since it may have been the
  newer one. Damage to just the older generation's pages doesn't, and only `verify` reports it.
- Any error in reading a page makes it unreadable for that command, which doesn't try it again. An
  edit then says only that, even if the file would have fallen back or been refused.
- If both headers pass with the same generation, A is current.
- If the newest generation's pages pass but don't hold a cue stack, the file is refused, with no fallback.
- A command waits for the file's lock for as long as another's edit takes, and `init` waits for
  another save of the same name. After 10 seconds in all, it says once on standard error that it's
  "still waiting for another program to finish with" the name as given, and goes on waiting.
- If the file is replaced during that wait, the command uses the one that now has the name. After
  100 replacements in a row it gives up.
- If the show is removed or replaced during an edit, the edit exits with 1, and gives the reason "it was
  removed or replaced during the edit". It "may or may not have been saved" if its header had been written.
  If the old file still has a name, as after a rename, the edit is saved there and confirmed.
- After a failed write or sync of the show, every line that's printed begins with `cues:`. README.md's
  Limits has one exception, for `init`. Lost standard output isn't a failed write.
- Edits may go on after a failed sync, at the risks in README.md's Limits.
- If writing or syncing the new header fails, the old one is put back. If that fails too, the message
  says that the edit may or may not have been saved. `list` tells which for now, but the disk may
  hold the other answer, so copy the show (README.md, Limits).
- An unchanged page is rewritten only near an edit, to keep pages half full. The first data page
  holds the count of cues, so `add` and `delete` rewrite it too. On the rare edit that changes that
  count's length in bytes, every page before the edit is rewritten. A range, a move, a sheet or an
  undo may rewrite every page between the first and the last place that it alters.
