# Never Repeating Tile Garden

A full-screen terminal game about Penrose's two diamonds. Walk a cursor around the edge of a patch
and lay one tile. Every gap that then has only one legal filling is filled, in that choice's color,
and the tiles can run on far from where you laid yours. Seven challenges ask you to cover a bed of
flowers with few choices.

    stet build
    tmp/main            # saves patches in the folder gardens
    tmp/main my-beds    # or in another

It looks best in a terminal with full color, of 80 by 24 or larger.

| Key | What it does |
|-|-|
| ← → | Walk the cursor around the patch. ↑ and ↓ run |
| Space | Offer the other shape, thick or thin |
| Enter | Lay the offered tile, or hurry the ones that it forces |
| u | Undo the last choice, and all that it forced |
| + - 0 | Zoom in, zoom out, show the whole patch |
| c | Start a challenge, or a new free garden |
| s, o | Save the patch, open a saved one |
| ?, q | Help, quit |

Two tiles can share an edge only if their arrows on it match: single (→) or double (⇒), and the same
way round. Chosen tiles are numbered, and the rest were forced. For a first win, press `c`, Enter,
Space and Enter, let the tiles settle, and press Enter again.

## What's proved
- Corners are exact. A tile's sides join up, and a tile that's laid across an edge has exactly that
  edge's corners and its arrow. (This leaves out corners some 10¹⁸ edges away, which overflow.)
- An edge has just one possible tile of each shape, and growth lays a tile only when it passes the
  check of the matching rules and the other shape fails it. That check itself is only tested.
- A choice adds its one tile, growth only adds tiles after it, and undo cuts the list of tiles back to
  precisely what it was before that choice.
- A challenge is won only if each flower is on some tile, by a test of position that's only tested.
- The saved choices read back unchanged, and a patch that's growing back from them makes them in
  order, and no others.

## What's only tested
- The check of the rules. Its eight ways to close a corner are worked out again from the arrows, and
  forced tiles are compared with real Penrose floors that are made by another method.
- No tiles overlap, and all arrows match. Each tile has to pass the check as it's laid, and tests
  compare every pair of tiles in generated gardens.
- Growth leaves no gap with one legal filling, and undo also restores the indexes that find tiles.
- A saved patch grows back tile for tile, a crash while saving leaves the old file or the new one,
  and a file is replaced only after a yes.
- Each par can be reached, and no shorter sequence of choices wins. Every one of those is tried.
- The screen, the colors and the keys.
