# Notes

## Open questions about the spec
None.

## Rules that must always hold
1. Tile corners are exact, so the pattern never drifts.
2. No tile overlaps another, and tiles that share an edge have matching marks on it.
3. A tile is called forced only when every other tile for that gap breaks the matching rules.
4. When the garden stops growing, no gap with only one legal filling is left, unless it has met a
   gap that nothing fits.
5. Undoing a choice removes precisely the tiles that it brought with it.
6. A saved patch opens as it was, and no patch is replaced without asking me.
7. A challenge is won only when all of its target is covered, and its par can be reached.
8. I'm asked before I quit or leave a patch that its file doesn't hold.
9. Opening pauses at each million tiles, and giving up changes nothing.
10. Ten choices in a row have ten different colors.

## Other rules
- A garden starts empty, and its first tile counts as a choice.
- "Local" means that a tile is legal if it overlaps nothing and the marks still allow each of its four
  corners to be closed, as one of the eight corners of a Penrose floor. The program looks no further.
- So a legal choice can, rarely, force a gap that nothing fits. That choice is allowed. Growth stops
  at the gap, which is marked, and it's left to the player to undo the choice.
- A patch has no size limit, but it about triples with each choice. So growth pauses after each
  million tiles that a choice forces, until Enter carries on or `u` undoes the choice.
- No tile can be chosen while tiles are growing, but undo and save still work.
- A flower on a tile's outline is covered. A win waits for the tiles to settle, and a dead end wins
  nothing, whatever it covers.
- A choice that's undone doesn't count against par. Wins aren't kept, except in a saved patch.
- The colors repeat after ten choices. With full color or 256 colors, no two of ten share one in the
  legend, the outlines, a distant view's blocks or a thick tile's fill, and none of those is gray. A
  thin tile's fill, behind its outline, may be.
- A legend row such as "13 thin  +1,000,000" gives a choice, its shape and how many tiles it forced.
  At 80 by 24, every count below a billion is shown whole.
- A save is the file NAME.json, which holds the challenge and the choices. Opening grows the tiles
  again, so a patch that was saved in mid-growth carries on growing. A file with an illegal choice is
  refused, and the present patch stays.
- A name is refused if it has a slash or a pasted null character, or is too long: over 250 characters,
  or over 250 bytes on a disk that counts those. The dialog says which, and keeps what was typed.
  Nothing is written, but a missing folder is made, empty, before its disk can count a name's bytes.
- Opening pauses each time another million tiles have grown back, and shows the count. Enter carries
  on, and Esc gives up. The last choice's tiles aren't counted: they grow and pause in the garden.
- Saves are listed by their files' names, with capitals first. One that's a link can't be replaced,
  or opened if it leads out of the folder.
- Quitting, starting a challenge or opening a patch asks first if the present one isn't saved. It's
  saved only if the file that it was last saved to or opened from holds its challenge and choices at
  that moment. If that file is missing, unreadable or different from what it was, the question says so.
- An opening that needed no question checks that file again at its end, and asks if the present patch
  is no longer saved. A yes starts the opening again.
- Signals end the program without asking or saving.
- With an unsaved patch, Ctrl-C closes any dialog, gives up any opening and asks "Quit anyway?". `y`
  then quits with status 0, as it does after `q`. While that question is showing, or with an empty or
  a saved patch, Ctrl-C ends the program at once with status 130.
