# Notes

## Rules that must always hold
1. Whatever is refused or killed, my edit is either all there or not there at all, and once it's confirmed
   it's never lost to a kill. A range or a whole sheet is one edit, and one generation.
2. If I'm told that an edit wasn't saved, and nothing else has touched the show, `list` prints the cues
   that it did before, even on a show that was damaged or cut short. The one exception is after a disk
   error that dropped what an earlier program had left unsynced (README.md, Limits).
3. I get the newest generation whose header, table and every page can be read and pass their
   checksums, whatever has become of the file's other pages, or a refusal if there's none. I'm never
   shown damaged cues, and if I might be looking at an older generation, I'm told.
4. I'm always told of a page that couldn't be read, and no edit writes anything after meeting one.
5. An edit never writes over a page that either header reaches, nor over the current header, and
   its generation is higher than either header's.
6. Two commands at once act as if one ran after the other.
7. My cues stay in order, one to a number, and an edit changes only what I named. A move or a copy
   never loses or overwrites a cue, or alters a fade or a level.
8. Applying a show's listed cues with `--replace` gives exactly those cues.
9. A sheet gives the same answer whichever line ends it has.
10. After a confirmed undo, `list` prints exactly the cues that it did before the edit that was undone.
    The one exception is after a disk error that kept a header from reaching the disk (README.md, Limits).
    Even then, two confirmed undos in a row leave my cues as they were.
11. Following README.md's commands for copying never empties a show or a backup.

## Other rules
### Edits
- Only `init` creates a file, and it never replaces one. A new file has generations 1 and 0, both empty.
- A refused edit writes nothing. Any other commits a generation, even if it alters nothing.
- Naming a channel twice, or a `change` that names no fade and no level, is a wrong command line or a
  sheet's malformed line, whether or not the cue exists.
- `5-5` is a range, so it's confirmed with a count, and refused with "there's no cue from 5 to 5".
  Whatever reads as one number is one, such as `1e-2`.
- A count from 1,000 up has commas, as in "applied 2,000 edits". A line's number has none.
- A move or a copy that's refused for a taken number names the lowest, even if a later cue's number
  would be too large to hold.
- An unchanged page is rewritten only near an edit, to keep pages half full. The first data page
  holds the count of cues, so `add` and `delete` rewrite it too. On the rare edit that changes that
  count's length in bytes, every page before the edit is rewritten. A range, a move, a sheet or an
  undo may rewrite every page between the first and the last place that it alters.

### Sheets
- An unreadable sheet is reported first, then a malformed line or a lack of edits, then any trouble with
  the show, and then a refused line.
- A listed cue needs its `fade`, the `s`, and either levels or `blackout`. Any command that isn't one of
  a sheet's edits is malformed, such as `undo` or `--help`.
- A byte-order mark at the start is ignored, and a comment needn't be UTF-8.
- An empty show's listing has no edits, so it's refused, and `--replace` with it doesn't empty another show.

### Undo
- If the other generation or its header is damaged, or it doesn't hold a cue stack, `undo` says
  "can't undo:" and which. So it's always refused during a fallback, after the warning.
- "There's nothing to undo" is only for a show whose two headers lead to the same table, as `init`
  leaves them. If a new show falls back to generation 0, its first edit is generation 1, and can be undone.

### Damage
- Opening never repairs, so a fallback's warning repeats until an edit is saved. That edit warns, builds
  on the generation that passed, and overwrites the damaged one's header, so whatever only the damaged
  generation held is gone for good. If the show was cut short, that's so even if the edit isn't saved.
- A header that's damaged or unreadable always brings the fallback warning, since it may have been the
  newer one. Damage to just the older generation's pages doesn't, and only `verify` reports it.
- Any error in reading a page makes it unreadable for that command, which doesn't try it again. An
  edit then says only that, even if the file would have fallen back or been refused.
- If both headers pass with the same generation, A is current.
- If the newest generation's pages pass but don't hold a cue stack, the file is refused, with no fallback.

### Other programs and failing disks
- A command waits for the file's lock for as long as another's edit takes, and `init` waits for
  another save of the same name. After 10 seconds in all, it says once on standard error that it's
  "still waiting for another program to finish with" the name as given, and goes on waiting.
- If the file is replaced during that wait, the command uses the one that now has the name. After
  100 replacements in a row it gives up.
- If the show is removed or replaced during an edit, the edit exits with 1, and gives the reason "it was
  removed or replaced during the edit". If the old file still has a name, as after a rename, the edit is
  saved there and confirmed.
- If writing or syncing the new header fails, the old one is put back. If that fails too, or the show
  has gone by then, the edit "may or may not have been saved". `list` tells which for now, but the disk
  may hold the other answer, so copy the show (README.md, Limits).
- After a failed write or sync of the show, every line that's printed begins with `cues:`. README.md's
  Limits has one exception, for `init`.
