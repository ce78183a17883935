# Reviews

## 2027-01-09, after "Keep my wins" (a9210f3)
**No bug found.** I played the built program in a terminal, and tried these:
- Wins: all seven challenges by their hints. A win that settles behind the help, the menu, the save
  dialog, a notice or a question. Undoing, quitting, saving and starting afresh while a win grows.
  Opening a win that was saved in mid-growth, and a second window that replaces a win's file.
- Files: empty, cut short, doubled, deeply nested, with huge numbers, or with a BOM and CR LF. A folder,
  a pipe or a link in a save's place, and a name that isn't UTF-8. A folder that's nested or a link.
  The present patch's file going during a long opening.
- Names: dots, spaces, Japanese and emoji, and both sides of the limit of 250.
- Size: 2.8 million tiles, with a save, an undo, a hint, previews and an opening on the way. A million
  tiles took 20 to 26 seconds, undoing them under one, and the whole patch held 470 MB. No hint took
  over 1.5 seconds, in windows of up to 320 by 90.
- The screen: a dead end that's previewed, laid, saved and opened, the flowers on a preview's blocks,
  Ctrl-Z, and 5,400 random keys in windows from 1 by 1 to 150 by 50.
- Through a caller of my own, 5,538 random choices in 600 gardens. Each growth ended, each rim was in
  walking order, and each finished preview had as many tiles as its choice brought. 18 met a dead end.

### For the owner to decide
NOTES.md gives each of these as a rule, and each could hurt a player.
1. **The first win is kept, and a better one isn't.** Win The border in 4 by the walk, undo it all, and
   win in 3 by the hints. The verdict ends "Not saved. Press s to save.", and the file keeps the 4
   choices. `s`, Enter and `y` replace it, but that question doesn't say which win is the better.
2. **"Not saved." stays after that save.** The line still says "Press s to save." though the file has
   the win, and `q` rightly quits with no question. A player can't tell from it that her win is safe.
3. **Closing the terminal loses an unsaved patch.** Lay a tile and close the window: there's no
   question, and nothing is written.
