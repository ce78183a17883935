# Notes

## Open questions about the spec
None.

## Rules that must always hold
1. Tile corners are exact, so the pattern never drifts.
2. No tile overlaps another, and tiles that share an edge have matching marks on it.
3. A tile is called forced only when every other tile for that gap breaks the matching rules.
4. When the garden stops growing, no gap with only one legal filling is left, unless it has met a
   gap that nothing fits.
5. Undoing a choice removes precisely the tiles that it brought with it.
6. A saved patch opens as it was. No patch is replaced without my yes, and that question tells me truly
   what the file held.
7. A challenge is won only when all of its target is covered, and its par can be reached.
8. I'm asked before I quit or leave a patch that its file doesn't hold.
9. Opening pauses at each million tiles, and giving up changes nothing.
10. Ten choices in a row have ten different colors.
11. A finished preview shows exactly the tiles that Enter then brings.
12. Looking ahead, by preview or hint, never changes my patch.
13. Following the hints always wins at par, and they never have me undo more than I must.
14. "Saved." shows only for a win that has been written to its file, and "Not saved." never stays once
    I've saved that win.
15. Nothing but a win is ever saved without my asking.
16. An uncovered flower is never drawn on anything but the soil's color.

## Other rules
- A garden starts empty, and its first tile counts as a choice.
- "Local" means that a tile is legal if it overlaps nothing and the marks still allow each of its four
  corners to be closed, as one of the eight corners of a Penrose floor. The program looks no further.
- So a legal choice can, rarely, force a gap that nothing fits. That choice is allowed. Growth stops
  at the gap, which is marked, and it's left to the player to undo the choice.
- A patch has no size limit, and how fast it grows depends on the choices: twelve can make 791,437
  tiles, or just 149. So growth pauses after each million tiles that a choice forces, until Enter
  carries on or `u` undoes the choice.
- No tile can be chosen while tiles are growing, but undo and save still work.
- `f` only hurries tiles that are growing. It lays nothing, and doesn't end a pause.
- A flower on a tile's outline is covered. A win waits for the tiles to settle, and a dead end wins
  nothing, whatever it covers.
- A choice that's undone doesn't count against par.
- A choice that the player lays, and that wins a challenge at par or over it, is saved under the
  challenge's title as soon as its tiles settle. No notice shows, and an open dialog stays open. It's
  an ordinary save: `s` then offers that name, and a file of the patch under another name stays as it was.
- Nothing is written for a choice on top of a win, an undo back to one, a preview, a dead end or a free
  garden, or for an opened patch whose last choice grows into a win.
- If the title's file already holds that very win, the win counts as saved. If it holds anything else,
  even a worse win, it's never replaced unasked.
- If the title is taken or can't be written, the win still counts as saved if any file that this garden
  was saved to or opened from holds it as the tiles settle. That covers a save in mid-growth, and a saved
  win that's undone and laid again. The latest such file is then the one that `s` offers and leaving
  checks. If there's none, the patch is left as unsaved as it was, and `s` offers the name that it did before.
- The verdict on that choice ends "Saved. Press c for another." or "Not saved. Press s to save.", until
  the patch next changes. A save by `s`, under any name, turns the second into the first, and one that
  fails or is backed out of doesn't. Any other verdict ends "Press c for another.", even after `s`.
- The colors repeat after ten choices. With full color or 256 colors, no two of ten share one in the
  legend, the outlines, a distant view's blocks or the fills, and none of those is gray. Behind
  outlines, a thin tile's fill is darker than a thick one's, but with 256 colors they're the same.
- A legend row such as "13 thin  +1,000,000" gives a choice, its shape and how many tiles it forced.
  At 80 by 24, every count below a billion is shown whole.
- At 80 by 24, the two key lines and the help each name every key of the garden.
- The preview starts off, stays as set through new gardens and openings, and isn't saved. Once the
  tiles have settled, both pictures show in gray what the offered tile would force. The heading, the
  legend, the flowers, wins, undo, saves and the question about an unsaved patch all ignore those tiles.
- An uncovered flower is pink, in both pictures and at any zoom. Only the offered tile or a ✗ is drawn
  over it, so where it shares a cell with a covered flower, the uncovered one shows.
- The preview's line counts the forced tiles, without the offered one. In a challenge it says how many
  flowers would be covered in all, or "and win", even over par. For a dead end it says only that, and
  the tiles up to the dead end show, with a gray ✗. That choice may still be laid.
- The preview looks as far as 20,000 forced tiles. If there's one more, it shows those, and promises no
  flowers or win. Keys never wait for it. Until it's ready the line says "Looking ahead…", and no gray
  tiles show.
- The whole view widens to hold each preview. It narrows again only when the patch changes, or on `0`
  or `p`, and then still holds the present preview.
- If par is in reach, counting the choices already made, a hint offers a choice that keeps it so, and
  says how many are to go, with that one. It keeps the present offer if that will do. Otherwise it takes
  the first edge, from the cursor's and going as → does, and thick before thin.
- If par is out of reach, a hint moves nothing, and gives the fewest undos that will do. Going back to
  a win at par counts as reaching it.
- In a free garden, `h` always says "Hints are for challenges." Otherwise it does nothing after a win at
  par, or while growth is running or paused. Hints don't count against par.
- A hint comes within five seconds. Meanwhile the line says "Thinking…", and any key but `h` abandons
  it and does its usual job. Its words stay until the next key, even one that has no job.
- The status line has a hint's words first, or else a win's verdict, or else the preview's line.
- A save is the file NAME.json, which holds the challenge and the choices. Opening grows the tiles
  again, so a patch that was saved in mid-growth carries on growing. A file with an illegal choice is
  refused, and the present patch stays.
- The question about a name that's taken has the lines "That one: The border, 3 choices" and "This one:
  Free garden, 1 choice". The first says "can't be read as a patch" for anything else, such as a pipe, a
  folder or a file that may not be read. The file is read once, as the question comes up, so a yes
  replaces whatever another window has put there since.
- A name is refused if it has a slash or a pasted null character, or is too long: over 250 characters,
  or over 250 bytes on a disk that counts those. The dialog says which, and keeps what was typed.
  Nothing is written, but a missing folder is made, empty, before its disk can count a name's bytes.
- Opening pauses each time another million tiles have grown back, and shows the count. Enter carries
  on, and Esc gives up. The last choice's tiles aren't counted: they grow and pause in the garden.
- Saves are listed by their files' names, with capitals first. One that's a link can't be replaced,
  or opened if it leads out of the folder.
- Quitting, starting a challenge or opening a patch asks first if the present one isn't saved. It's
  saved only if the file that it was last saved to or opened from holds its challenge and choices at
  that moment. If that file is missing, unreadable or different from what it was, the question says so.
- An opening that needed no question checks that file again at its end, and asks if the present patch
  is no longer saved. A yes starts the opening again.
- Closing the terminal, like any signal, ends the program without asking or saving.
- With an unsaved patch, Ctrl-C closes any dialog, gives up any opening and asks "Quit anyway?". `y`
  then quits with status 0, as it does after `q`. While that question is showing, or with an empty or
  a saved patch, Ctrl-C ends the program at once with status 130.
