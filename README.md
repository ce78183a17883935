# Never Repeating Tile Garden

This is a full-screen terminal game about Penrose's two diamonds, a thick one and a thin one, which
cover a floor in a pattern that never repeats. It lets you see how far one small choice can reach. You
lay a tile at the edge of a patch, and the game fills every gap that then has only one legal filling.
Those forced tiles can run on far from where you laid yours.

You can grow a free garden as you please, or take one of seven challenges. A challenge asks you to cover
a bed of flowers with tiles. Its *par* is the fewest choices that can do it.

## How to play
Build the game, and run it:

    stet build
    tmp/main

It saves patches in the folder gardens. To use another, name it, as in `tmp/main my-beds`. It looks best
in a terminal with full color or 256 colors, of 80 by 24 or larger.

### Your first win
Start the game with nothing saved, and press these keys. Let the tiles stop growing before the next one.

| Press | What happens | The status line, under the picture, then says |
|-|-|-|
| `c`, Enter | The challenge First flower starts. | Cover every ❀ with few choices. Enter lays a thick tile. Space changes it. |
| Space | You're offered the thin tile. | Cover every ❀ with few choices. Enter lays a thin tile. Space changes it. |
| Enter | You lay it, and two more follow. | Choice 1 forced 2 tiles. Enter lays a thin tile. |
| Enter | You lay another, and win at par. | Covered in 2 choices. Nobody could do it in fewer! Saved. Press c for another. |

The heading now says "First flower: 1 of 1 covered, par 2" and "2 choices, 13 tiles".

### The keys
| Key | What it does |
|-|-|
| ← → | These walk the cursor around the patch, and ↑ and ↓ run. |
| Space | This offers the other shape, thick or thin. |
| Enter | This lays the offered tile, or hurries the ones that it forces. |
| f | This hurries those tiles, and never lays one. |
| u | This undoes the last choice, and all that it forced. |
| p | This turns the preview on or off. |
| h | In a challenge, this gives a hint. |
| + - 0 | These zoom in, zoom out and show the whole patch. `=` zooms in too. |
| c | This starts a challenge, or a new free garden. |
| s, o | These save the patch, and open a saved one. |
| ?, q | These show the help, and quit. |
| Ctrl-C | This quits from any screen. It asks about an unsaved patch, and a second Ctrl-C doesn't. |

### Tiles and choices
Two tiles can share an edge only if their arrows on it match. Both must be single (→) or both double
(⇒), and they must point the same way.

Each tile that you lay is a *choice*, even the first, and the tiles that it forces take its color. When
you're close enough to see outlines, chosen tiles are numbered, and the rest were forced. Growth pauses
after each million tiles, and so does opening a saved patch. Enter carries on.

Now and then a choice forces a *dead end*, which is a gap that neither shape fits. Growth stops there,
the gap is marked with a ✗, and it's up to you to undo the choice.

### Previews and hints
With the preview on, the tiles that the offered one would force show in gray, up to 20,000 of them.
The status line counts them, and says if they'd win or meet a dead end.

A hint offers a tile that keeps par in reach, or says how many choices to undo. Hints don't count against
par, and nor does a choice that you've undone.

### Saving
The choice that wins a challenge is saved for you, under the challenge's title, and the status line says
"Saved." If another patch has that name, or the file can't be written, it says "Not saved.", and `s`
lets you pick a name or replace the other patch. Once you have, it says "Saved." So does a win that
you saved while its tiles were growing, if that file still holds it when they settle.

Before a save replaces a patch, you're asked, and told the challenge and the number of choices of each:

    That one: The border, 3 choices
    This one: The border, 4 choices

The first is what the file holds as the question comes up. That patch isn't grown, so the question comes
at once however large it is, but it doesn't say whether those choices win, or are even legal.

You're also asked before you leave a patch that isn't saved. But closing the terminal, like any other
signal, ends the game without asking or saving.

## What's proved
`stet prove` proves all that's in this section, for every input. The proofs stop short of the keys and
the screen, and they rest on some geometry. Those are under [What's only tested](#whats-only-tested),
with the other limits of each group below.

A tile is *legal* if it overlaps no other, and each of its corners can still be closed as one of the
eight corners of a Penrose floor. src/rules.stet says that on a plain list of tiles. A *gap* is an edge
with a tile on just one side, and the *rim* is the edges that the cursor walks.

### Tiles
- Corners are exact. A tile's sides join up, and a tile that's laid across an edge has exactly that
  edge's corners and its arrow.
- No two tiles overlap, and tiles that share an edge have the same arrow on it, after any choices,
  growth and undos.
- The game finds that a tile fits just when it's legal.
- Each shape can lie along an edge in just one way. A tile is forced only in a gap where it's legal and
  the other shape isn't.
- Once the tiles settle, the rim has every gap and nothing else, and both shapes are legal in each.
  So no forced gap is left, and you're never offered an illegal tile. A dead end is a gap where neither
  shape is legal.
- A choice adds its one tile, and growth only adds more. Undo leaves precisely the tiles that were
  there before that choice. Each tile is traced to the choice that brought it.
- A challenge is won just when the tiles have settled and each flower is on one of them.

### Saving, leaving and opening
- You're asked before you quit, start a challenge or open a patch, unless the garden is empty or its
  file has just been read, and holds this very challenge and these choices. Ctrl-C asks too, unless
  "Quit anyway?" is already showing.
- An opening checks that again at its end, unless it has noted that you said yes.
- A new garden starts unsaved. Saving makes it count as saved only once its challenge and choices have
  been written, and what was written reads back unchanged.
- Only the question about a name that's taken can replace a file. It's given the challenge and the
  number of choices that have just been read from that file, or nothing if that read failed.
- Nothing but a win is saved without your asking, and it's saved under its challenge's title. The game
  tries that for each choice that you lay and that wins, once its tiles settle, and any dialog stays
  open. It never tries for a choice on top of a win, after an undo, or for an opened patch's last choice.
- A win is called saved only if it has just been written to a file, or found in one. It's called not
  saved only after a look for it in each file that the game remembers for this garden.
- Any save that succeeds turns "not saved" into "saved". Otherwise a win is called the same until your
  next choice or undo, whatever happens to its file meanwhile.
- Opening makes the saved choices in order, and no others. It refuses a choice only if that isn't on
  the rim, and takes the present patch's place only once it has made them all.
- An opening never grows past its next pause, and carrying on takes it only as far as the one after.
  Giving up changes nothing else.

### Looking ahead
- A finished preview has exactly the tiles that its choice then brings, in the same order. It foresees
  a dead end just when there is one, at the same gap. If it stops at its limit, it has the first of
  those tiles, and there are more.
- The preview is always of the present patch, cursor and shape.
- Previews and hints never change your patch or its choices, and hurrying changes only the pace of growth.
- The search for a hint answers only once it has played out a win within par. That win starts with the
  choices that it was given and then the hinted one, or with those that would be left after the undos.

## What's checked as it runs
- Each tile is on the floor, which ends some 10¹⁰ edges away. No patch that fits in memory gets there.
- Each tile is checked once more as it's laid, though it's proved to be legal.

## What's only tested
Nothing in this section is proved. `stet test --scripts` tries it on examples and on generated input.
The proofs also don't show that growth always ends, or rule out a crash.

### Tiles
- The proofs start from geometry that's only tested: the sides' lengths and angles, whether two given
  tiles overlap, whether a tile covers a point, and the list of the eight corners. Overlap is compared
  with the area that two tiles share, and covering, lengths and angles with trigonometry. The eight
  corners are worked out again from the arrows, and forced tiles are compared with real Penrose floors
  that are made by another method.
- The rim is in walking order, and a long growth pauses.
- Each par can be reached, and no shorter sequence of choices wins. Every one of those is tried.

### Saving, leaving and opening
- A name leads to the right file. Every proof about files takes that for granted.
- A name saves just when the disk allows it, and a bad one is explained and left to correct.
- A question waits for your answer, so no patch is discarded or replaced without a yes. An opening
  remembers rightly whether you gave one.
- The question about a name that's taken has the right two lines, and comes at once.
- The game remembers every file that this garden was saved to or opened from.
- A saved patch grows back tile for tile, and the pauses on the way are a million tiles apart.
- A crash while saving leaves the old file or the new one, and a win that's called saved outlasts a
  power cut.
- When several windows win at once, one file is written, and each is told truly whether it has their win.

### Looking ahead
- The preview counts flowers rightly, says "and win" when it should, and has a limit of 20,000 tiles.
- The search for a hint is given your present choices, always finds a win, and never has you undo more
  than you must. The cursor moves to the hinted choice.
- Hints are compared with a search that takes no shortcuts, at every patch that's short of par, with
  the cursor at a sample of places. That covers which choice is offered, how many are to go or to be
  undone, and how long it takes. `stet test --scripts` does this for all but The whole lawn. Hints at par
  and beyond it are tested by examples.

### The keys and the screen
- Each key does its job, and the words, such as "Saved.", are right. At 80 by 24, the key lines and the
  help name every key of the garden, and the legend has room for every count below a billion.
- The picture is read back for each tile's fill, outline, arrows and number, and for the preview's gray
  tiles. The heading is read back for its count of flowers.
- An uncovered flower is pink on the soil's color, whatever is under it. That's tried on random patches,
  previews and beds, at five zooms.
- Ten choices in a row have different colors, and none is gray, in full color and with 256. Every
  pair is tried.

### Two slow tests
slow/millions.stet grows and opens millions of tiles in the built program. It takes over a minute, so
`stet test --scripts` leaves it out. This runs it in an empty folder:

    stet build && stet build slow/millions.stet -o tmp/millions
    (top=$PWD; cd "$(mktemp -d)" && PROGRAM=$top/tmp/main $top/tmp/millions)

slow/hints.stet checks the hints of all seven challenges, at more places of the cursor. It takes a few
minutes:

    stet build slow/hints.stet -o tmp/hints && tmp/hints
