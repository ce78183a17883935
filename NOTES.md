# Notes

## Open questions about the spec
None.

## Rules that must always hold
1. Tile corners are exact, so the pattern never drifts.
2. No tile overlaps another, and tiles that share an edge have matching marks on it.
3. A tile is called forced only when every other tile for that gap breaks the matching rules.
4. When the garden stops growing, no gap with only one legal filling is left, unless it has met a
   gap that nothing fits.
5. Undoing a choice removes precisely the tiles that it brought with it.
6. A saved patch opens as it was. No patch is replaced without my yes, and that question tells me truly
   what the file held.
7. A challenge is won only when all of its target is covered, and its par can be reached.
8. I'm asked before I quit or leave a patch that its file doesn't hold.
9. Opening pauses at each million tiles, and giving up changes nothing.
10. Ten choices in a row have ten different colors.
11. A finished preview shows exactly the tiles that Enter then brings.
12. Looking ahead, by preview or hint, never changes my patch.
13. Following the hints always wins at par, and they never have me undo more than I must.
14. Nothing but a win is ever saved without my asking. "Saved." shows only for a win that has been
    written to its file, and "Not saved." never stays once I've saved that win.
15. An uncovered flower is never drawn on anything but the soil's color.

## Other rules
These are the ones that neither SPEC.md nor README.md gives.

### Growing
- The spec's "local" means legal, as README.md defines it, and the program looks no further. So a legal
  choice can, rarely, force a dead end. It's allowed, even if the preview has foreseen that.
- A patch has no size limit: twelve choices can make 791,437 tiles, or just 149. A pause comes at each
  million tiles that one choice forces. Enter or `u` ends it, and `f` doesn't.
- A garden starts empty. No tile can be chosen while tiles are growing, but undo and save work.
- A flower on a tile's outline is covered. A dead end wins nothing, whatever it covers.

### The screen
- The status line has a hint's words first, or else a win's verdict, or else the preview's line.
- The colors repeat after ten choices. No two of ten share one in the legend, the outlines, a distant
  view's blocks or the fills. Behind outlines, a thin tile's fill is darker than a thick one's, but with
  256 colors they're the same.
- A legend row such as "13 thin  +1,000,000" gives a choice, its shape and how many tiles it forced.
- Only the offered tile or a ✗ is drawn over an uncovered flower, in both pictures and at any zoom. So
  where it shares a cell with a covered flower, the uncovered one shows.

### Previews
- The preview starts off, stays as set through new gardens and openings, and isn't saved. It shows in
  both pictures, once the tiles have settled. The heading, the legend, the flowers, wins, undo, saves
  and the question about an unsaved patch all ignore its tiles.
- Its line counts the forced tiles, without the offered one. In a challenge it says how many flowers
  would be covered in all, or "and win", even over par. Past 20,000 tiles it promises neither. For a
  dead end it says only that, and the tiles up to the dead end show, with a gray ✗.
- Keys never wait for it. Until it's ready the line says "Looking ahead…", and no gray tiles show.
- The whole view widens to hold each preview. It narrows again only when the patch changes, or on `0`
  or `p`, and then still holds the present preview.

### Hints
- If par is in reach, counting the choices already made, a hint says how many are to go, with the one
  that it offers. It keeps the present offer if that will do. Otherwise it takes the first edge, from
  the cursor's and going as → does, and thick before thin.
- If par is out of reach, a hint moves nothing. Undoing back to a win at par counts as reaching it.
- In a free garden, `h` always says "Hints are for challenges." Otherwise it does nothing after a win at
  par, or while growth is running or paused.
- A hint comes within five seconds. Meanwhile the line says "Thinking…", and any key but `h` abandons
  it and does its usual job. Its words stay until the next key, even one that has no job.

### Saving, opening and leaving
- A win, at par or over it, is saved with no notice, and a preview of one isn't. It counts as saved if
  the title's file holds that very win as the tiles settle, or failing that, if any file does that this
  garden was saved to or opened from. The title's file, or else the latest of the others that holds it,
  is then the one that `s` offers and leaving checks. The verdict on the winning choice ends "Saved.
  Press c for another." or "Not saved. Press s to save." Any other ends "Press c for another.", even
  after `s`.
- A save is the file NAME.json, which holds the challenge and the choices. Saves are listed by their
  files' names, with capitals first. One that's a link can't be replaced, or opened if it leads out of
  the folder.
- A name is refused if it has a slash or a pasted null character, or is too long: over 250 characters,
  or over 250 bytes on a disk that counts those. The dialog says which, and keeps what was typed.
  Nothing is written, but a missing folder is made, empty, before its disk can count a name's bytes.
- The question about a name that's taken calls a patch with no challenge "Free garden". It says "can't
  be read as a patch" of anything else, such as a pipe, a folder or a file that may not be read. The
  file is read only once, so a yes replaces whatever another window has put there since.
- Opening grows the tiles again, and refuses a file with an illegal choice. Its pauses show the count of
  tiles, and Esc gives up. The last choice's tiles aren't counted: they grow and pause in the garden, so
  a patch that was saved in mid-growth carries on growing.
- Leaving checks the file that the patch was last saved to or opened from. If that's missing, unreadable
  or different from what it was, the question says so. If the question comes at the end of an opening,
  a yes starts that opening again.
- With an unsaved patch, Ctrl-C closes any dialog, gives up any opening and asks "Quit anyway?". `y`
  then quits with status 0, as it does after `q`. When Ctrl-C itself ends the program, the status is 130.
