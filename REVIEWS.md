# Reviews

## 2027-01-09, after "Keep my wins" (a9210f3)
**No bug found.** I played the built program in a terminal, and tried these:
- Wins: all seven challenges by their hints. A win that settles behind the help, the menu, the save
  dialog, a notice or a question. Undoing, quitting, saving and starting afresh while a win grows.
  Opening a win that was saved in mid-growth, and a second window that replaces a win's file.
- Files: empty, cut short, doubled, deeply nested, with huge numbers, or with a BOM and CR LF. A folder,
  a pipe or a link in a save's place, and a name that isn't UTF-8. A folder that's nested or a link.
  The present patch's file going during a long opening.
- Names: dots, spaces, Japanese and emoji, and both sides of the limit of 250.
- Size: 2.8 million tiles, with a save, an undo, a hint, previews and an opening on the way. A million
  tiles took 20 to 26 seconds, undoing them under one, and the whole patch held 470 MB. No hint took
  over 1.5 seconds, in windows of up to 320 by 90.
- The screen: a dead end that's previewed, laid, saved and opened, the flowers on a preview's blocks,
  Ctrl-Z, and 5,400 random keys in windows from 1 by 1 to 150 by 50.
- Through a caller of my own, 5,538 random choices in 600 gardens. Each growth ended, each rim was in
  walking order, and each finished preview had as many tiles as its choice brought. 18 met a dead end.

### For the owner to decide
NOTES.md gives each of these as a rule, and each could hurt a player.
1. **The first win is kept, and a better one isn't.** Win The border in 4 by the walk, undo it all, and
   win in 3 by the hints. The verdict ends "Not saved. Press s to save.", and the file keeps the 4
   choices. `s`, Enter and `y` replace it, but that question doesn't say which win is the better.
2. **"Not saved." stays after that save.** The line still says "Press s to save." though the file has
   the win, and `q` rightly quits with no question. A player can't tell from it that her win is safe.
3. **Closing the terminal loses an unsaved patch.** Lay a tile and close the window: there's no
   question, and nothing is written.

## 2027-01-09, a second look (4ed44e8)
**One bug, in the picture.** I found no lost patch, wrong verdict or panic.

### Bug: an uncovered flower can be invisible on the player's own tiles
- **Input.** At 80 by 24, with 256 colors (`TERM=xterm-256color` and no `COLORTERM`), start Heart. Make
  these eight choices, and let the tiles settle after each:
  1. Enter
  2. →, Enter
  3. →, Enter
  4. ← 3 times, Enter
  5. ← 5 times, Space, Enter
  6. ← 13 times, Enter
  7. → 9 times, Enter
  8. ← 3 times, Space, Enter
- **The right answer.** The heading says "Heart: 9 of 10 covered", so the tenth flower should be easy
  to see. It's the one thing that the player has to find. "Keep my wins" had the same trouble mended on
  a preview's blocks, where the flower was only hard to find.
- **What it did.** The tenth flower, at the patch's right edge in row 12, is drawn in color 212 on color
  212. It's a plain pink cell beside the eighth choice's pink tiles, and no uncovered flower shows
  anywhere. With full color it's (255, 135, 215) on (240, 135, 195), which is nearly the same. Look at
  the colors, since a copy of the screen's text does have the ❀.
- **How often.** I picked 59 patches whose eighth choice ends near an uncovered flower. Ten had an
  invisible one, in Fairy ring, Heart and The whole lawn. Others had it on orange, violet or darker pink.

### What else I tried
I played the built program in a terminal, where the first review hadn't looked:
- Hints off the best path: 218 random games over all seven challenges, to two choices past par, with
  2,095 hints. Undoing as told and then following the hints always won at par. Each first win in the
  random part was saved with the right number of choices. A hint took about a second at most.
- Folders: `.`, `..`, trailing and doubled slashes, a leading dash, an empty name and one that isn't
  UTF-8. The folder deleted, renamed, made again or swapped for a link during play. 20,000 saves.
- Failed writes: with no room for the file, or too many files open, the win is called not saved, the
  old file is whole, and `q` asks.
- Names: pasted line breaks, tabs, escape codes, blank and invisible characters, and such names given to
  files from outside. Replacing and opening a save with the longest name.
- Keys: many at once across dialogs and openings, the keypad's Enter, and a paste during a hint.
- Terminals: no color, `TERM` as dumb, vt100, linux or empty, redirected input and output, and dialogs
  in windows down to 30 by 8.
- Long games: opening 20 choices, and undoing them one by one. They made just 1,604 tiles, so NOTES.md's
  "about triples with each choice" doesn't hold for a player who picks the choices that force little.
- Through a caller of my own, every choice along 240 games of mostly such choices, 278,012 in all, each
  grown for up to 120 tiles. 563 met a dead end, and the other shape on that edge always settled.

The first review's three questions for the owner still stand, and I have none to add.
