# Never Repeating Tile Garden

A full-screen terminal game about Penrose's two diamonds. Walk a cursor around the edge of a patch
and lay one tile. Every gap that then has only one legal filling is filled, in that choice's color,
and the tiles can run on far from where you laid yours. Seven challenges ask you to cover a bed of
flowers with few choices.

    stet build
    tmp/main            # saves patches in the folder gardens
    tmp/main my-beds    # or in another

It looks best in a terminal with full color or 256 colors, of 80 by 24 or larger.

| Key | What it does |
|-|-|
| ← → | Walk the cursor around the patch. ↑ and ↓ run |
| Space | Offer the other shape, thick or thin |
| Enter | Lay the offered tile, or hurry the ones that it forces |
| f | Hurry those tiles, and never lay one |
| u | Undo the last choice, and all that it forced |
| p | Turn the preview on or off. It shows what the offered tile would force |
| h | In a challenge, offer a tile that keeps par in reach, or say how many choices to undo |
| + - 0 | Zoom in, zoom out, show the whole patch |
| c | Start a challenge, or a new free garden |
| s, o | Save the patch, open a saved one |
| ?, q | Help, quit |
| Ctrl-C | Quit from any screen. It asks about an unsaved patch, and a second Ctrl-C doesn't |

Two tiles can share an edge only if their arrows on it match: single (→) or double (⇒), and the same
way round. When you're close enough to see outlines, chosen tiles are numbered, and the rest were
forced. For a first win, press `c`, Enter, Space and Enter, let the tiles settle, and press Enter
again.

With the preview on, the tiles that the offered one would force show in gray, up to 20,000 of them.
The status line counts them, and says if they'd win or meet a dead end. Hints don't count against par.

The choice that wins a challenge is saved for you, under the challenge's title, and the verdict says
"Saved." If another patch has that name, or the file can't be written, it says "Not saved.", and `s`
lets you pick a name or replace the other patch. Once you have, it says "Saved." So does a win that
you saved while its tiles were growing, if that file still holds it when they settle.

Before a save replaces a patch, you're asked, and told the challenge and the number of choices of each:

    That one: The border, 3 choices
    This one: The border, 4 choices

The first is what the file holds as the question comes up. That patch isn't grown, so the question comes
at once however large it is, but it doesn't say whether those choices win, or are even legal.

Growth pauses after each million tiles, and so does opening a saved patch. Enter carries on.

## What's proved
A tile is *legal* if it overlaps no other, and each of its corners can still be closed as one of the
eight corners of a Penrose floor. src/rules.stet says that on a plain list of tiles. A *gap* is an edge
with a tile on just one side, and the *rim* is the edges that the cursor walks.

The proofs stop short of the keys and the screen. So it's only tested that each key does its job,
that a question waits for your yes, and that the pictures and the words, such as "Saved.", are right.
Nor do the proofs rule out a crash.

### Tiles
- Corners are exact. A tile's sides join up, and a tile that's laid across an edge has exactly that
  edge's corners and its arrow.
- No two tiles overlap, and tiles that share an edge have the same arrow on it, after any choices,
  growth and undos.
- The game finds that a tile fits just when it's legal.
- Each shape can lie along an edge in just one way. A tile is forced only in a gap where it's legal and
  the other shape isn't.
- Once the tiles settle, the rim has every gap and nothing else, and both shapes are legal in each.
  So no forced gap is left, and you're never offered an illegal tile. A dead end is a gap where neither
  shape is legal. It isn't proved that growth ends, and its pauses are only tested.
- A choice adds its one tile, and growth only adds more. Undo leaves precisely the tiles that were
  there before that choice. Each tile is traced to the choice that brought it.
- A challenge is won just when the tiles have settled and each flower is on one of them.

These rest on geometry that's only tested: the sides' lengths and angles, whether two given tiles
overlap, whether a tile covers a point, and the list of the eight corners.

### Saving, leaving and opening
- You're asked before you quit, start a challenge or open a patch, unless the garden is empty or its
  file has just been read, and holds this very challenge and these choices. Ctrl-C asks too, unless
  "Quit anyway?" is already showing. Closing the terminal, or any other signal, never asks.
- An opening checks that again at its end, unless you had said yes. That it remembers rightly whether
  you had is only tested.
- A new garden starts unsaved. Saving makes it count as saved only once its challenge and choices have
  been written, and what was written reads back unchanged.
- Only the question about a name that's taken can replace a file. It's given the challenge and the
  number of choices that have just been read from that file, or nothing if that read failed. Its two
  lines, and that it comes at once, are only tested.
- Nothing but a win is saved without your asking, and it's saved under its challenge's title. The game
  tries that for each choice that you lay and that wins, once its tiles settle, and any dialog stays
  open. It never tries for a choice on top of a win, after an undo, or for an opened patch's last choice.
- A win is called saved only if it has just been written to a file, or found in one. It's called not
  saved only after a look for it in each file that the game remembers for this garden. That it remembers
  them all is only tested.
- Any save that succeeds turns "not saved" into "saved". Otherwise a win is called the same until your
  next choice or undo, whatever happens to its file meanwhile.
- Opening makes the saved choices in order, and no others. It refuses a choice only if that isn't on
  the rim, and takes the present patch's place only once it has made them all.
- An opening never grows past its next pause, and carrying on takes it only as far as the one after.
  Giving up changes nothing else. That the pauses are a million tiles apart is only tested.

In all of these, it's only tested that a name leads to the right file.

### Previews and hints
- A finished preview has exactly the tiles that its choice then brings, in the same order. It foresees
  a dead end just when there is one, at the same gap. If it stops at its limit, it has the first of
  those tiles, and there are more.
- The preview is always of the present patch, cursor and shape. Its count of flowers, whether it says
  "and win", and that its limit is 20,000 are only tested.
- Previews and hints never change your patch or its choices, and hurrying changes only the pace of growth.
- The search for a hint answers only once it has played out a win within par. That win starts with the
  choices that it was given and then the hinted one, or with those that would be left after the undos.
  The rest is only tested: that it's given your present choices, always finds a win, and never has you
  undo more than you must, and that the cursor moves to the hinted choice.

## What's checked as it runs
- Each tile is on the floor, which ends some 10¹⁰ edges away. No patch that fits in memory gets there.
- Each tile is checked once more as it's laid, though it's proved to be legal.

## What's only tested
- The geometry that the proofs start from. Overlap is compared with the area that two tiles share,
  and covering a point and the sides' lengths and angles with trigonometry. The eight corners are
  worked out again from the arrows, and forced tiles are compared with real Penrose floors that are
  made by another method.
- The rim is in walking order.
- A saved patch grows back tile for tile, a crash while saving leaves the old file or the new one,
  and no patch is discarded or replaced without a yes.
- A win that's called saved outlasts a power cut. When several windows win at once, one file is
  written, and each is told truly whether it has their win.
- Each par can be reached, and no shorter sequence of choices wins. Every one of those is tried.
- Hints are compared with a search that takes no shortcuts, at every patch that's short of par, with
  the cursor at a sample of places. That covers which choice is offered, how many are to go or to be
  undone, and how long it takes. The gate does this for all but The whole lawn. Hints at par and beyond
  it are tested by examples.
- The screen and the keys. The picture is read back for each tile's fill, outline, arrows and number,
  and for the preview's gray tiles, and the heading for its count of flowers. At 80 by 24, the key
  lines and the help name every key of the garden.
- An uncovered flower is pink on the soil's color, whatever is under it. That's tried on random patches,
  previews and beds, at five zooms.
- Ten choices in a row have different colors, and none is gray, in full color and with 256. Every
  pair is tried.
- The legend has room for every count below a billion, at 80 by 24.
- A name saves just when the disk allows it, and a bad one is explained and left to correct.

slow/millions.stet grows and opens millions of tiles in the built program. It takes over a minute, so
the gate leaves it out. To run it in an empty folder:

    stet build && stet build slow/millions.stet -o tmp/millions
    (top=$PWD; cd "$(mktemp -d)" && PROGRAM=$top/tmp/main $top/tmp/millions)

slow/hints.stet checks the hints of all seven challenges, at more places of the cursor. It takes a few
minutes:

    stet build slow/hints.stet -o tmp/hints && tmp/hints
