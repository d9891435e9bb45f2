# Notes

## Open questions
- **May an edit follow a fallback?** The spec doesn't say. Here it may, since the show has to go on.
  It warns, builds on the generation that verified, and overwrites the damaged one's header, so
  whatever only the damaged generation held is then gone for good.
- **Is a read error damage?** Here it isn't. The command stops and doesn't fall back, because the
  error may pass, and an edit after a needless fallback would discard a confirmed one.

## Rules that must always hold
1. Whenever the program is killed, my edit is either all there or not there at all.
2. An edit that was confirmed is never lost to a kill.
3. I get the newest generation whose table and every page pass their checksums, or a refusal if
   there's none. I'm never shown damaged cues.
4. If I might be looking at an older generation, I'm told.
5. An edit never writes over a page that either header reaches, nor over the current header, and
   its generation is higher than either header's.
6. My cues stay in order, one to a number, and an edit changes only what I named.
7. Two commands at once act as if one ran after the other.
