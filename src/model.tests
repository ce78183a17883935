// Checks the patch and the garden against a slow model of the rules. The model has only a list of
// tiles, with no rings or squares kept beside it.
import random
import ./garden { Garden }
import ./helpers { Move, choice_for, dead_end }
import ./patch { Patch }
import ./plane { Point, origin, turned }
import ./ring { Ring, Wedge }
import ./tile { Corner, Edge, Shape, Tile }

fn ring_at(tiles: [Tile], point: Point) -> Ring {
  var ring = Ring.new()
  for laid in tiles {
    for corner in Corner.all {
      side = laid.side(corner)
      if side.start == point {
        ring.add(side.direction, Wedge { shape: laid.shape, corner })
      }
    }
  }

  ring
}

fn corners_allow(tiles: [Tile], offered: Tile) -> Bool {
  Corner.all.all(corner => {
    side = offered.side(corner)
    ring_at(tiles, side.start).accepts(side.direction, Wedge { shape: offered.shape, corner })
  })
}

fn allows(tiles: [Tile], offered: Tile) -> Bool {
  corners_allow(tiles, offered) and not tiles.any(laid => laid.overlaps(offered))
}

fn legal_fillings(tiles: [Tile], edge: Edge) -> List<Tile> {
  Shape.all.map(shape => edge.tile(shape)).filter(offered => allows(tiles, offered))
}

fn open_edges(tiles: [Tile]) -> List<Edge> {
  sides = Set.of(tiles.flat_map(laid => copy laid.sides()[..]))
  sides.map(side => side.reversed()).filter(edge => not sides.has(edge))
}

fn random_point(edit rng: random.Rng, from: Point) -> Point {
  var walker = from
  for _ in 0..6 { walker = walker.step(turned(0, rng.below(10))) }
  walker
}

// In a garden the corners nearly always refuse a tile before it could overlap. Scattered tiles
// seldom share a corner, so they test the search for an overlap, in every direction.
test "scattered tiles fit just when the model allows, also after some are lifted" (seed: u16) {
  var rng = random.new(seed), patch = Patch.new(), center = origin, overlaps = 0
  direction = turned(0, rng.below(10))
  for _ in 0..rng.below(1000) { center = center.step(direction) }

  for attempt in 0..150 {
    if attempt % 50 == 0 { patch.truncate(patch.tiles.size / 2) }
    offered = Tile {
      shape: Shape.all[rng.below(2)],
      head: random_point(edit rng, center),
      facing: turned(0, rng.below(10)),
    }

    is_allowed = allows(patch.tiles, offered)
    expect patch.fits(offered) == is_allowed
    expect patch.covers(offered.head) == patch.tiles.any(laid => laid.covers(offered.head))
    if not is_allowed and corners_allow(patch.tiles, offered) { overlaps += 1 }
    if is_allowed { patch.lay(offered) }
  }

  expect overlaps > 10
}

test "a gap's fillings are the same, however the tiles are split between a patch and its extra ones" (
  seed: u16,
) {
  var rng = random.new(seed), whole = Patch.new(), halves = [Patch.new(), Patch.new()]
  for _ in 0..60 {
    edge = Edge {
      start: random_point(edit rng, origin),
      direction: turned(0, rng.below(10)),
      mark: tile.Mark.all[rng.below(4)],
    }

    expect halves[0].fillings_at(edge, extra: halves[1]) == whole.fillings_at(edge)
    offered = edge.tile(Shape.all[rng.below(2)])
    if whole.fits(offered) {
      whole.lay(offered)
      halves[rng.below(2)].lay(offered)
    }
  }
}

// Makes the choice, and checks each tile that grows against the tiles that were there before it.
fn play_and_check(edit garden: Garden, move: Move) {
  garden.choose(choice_for(garden, move))
  while garden.state is :growing(_) {
    before = copy garden.patch.tiles
    garden.grow()
    if garden.state is :growing(_) {
      grown = garden.patch.tiles[before.size]
      open = open_edges(before)
      expect grown.sides().any(side => open.has(side) and legal_fillings(before, side) == [grown])
    }
  }

  tiles = garden.patch.tiles
  if garden.state is :stuck(edge) {
    expect open_edges(tiles).has(edge) and legal_fillings(tiles, edge).is_empty()
  } else {
    for edge in open_edges(tiles) { expect legal_fillings(tiles, edge).size == 2 }
  }
}

test "a tile grows only where it's the one legal filling, until no such gap is left" (
  moves: List<Move>,
) {
  set_time_limit(120s)
  var garden = Garden.new()
  for move in moves {
    if garden.state is :stuck(_) or garden.patch.tiles.size >= 15 { break }
    play_and_check(edit garden, move)
  }
}

test "the model agrees all the way to a dead end" {
  set_time_limit(120s)
  var garden = Garden.new()
  for move in dead_end { play_and_check(edit garden, move) }
  expect garden.state is :stuck(_)
}
