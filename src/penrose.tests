// Checks the garden against a whole Penrose floor that's made in another way, by de Bruijn's
// pentagrid. That method knows nothing of marks, rings or forcing.
import math { tau }
import random
import ./garden { Choice, Garden }
import ./helpers { Move, garden_after, grow_fully }
import ./plane { Point, origin, turned }
import ./tile { Edge, Tile }

// A corner of the floor, as a count of steps in each of five directions, 72° apart.
type Counts = [Int; 5]

fn point_of(counts: Counts, from: Counts) -> Point {
  var walker = origin
  for axis in 0..5 {
    steps = counts[axis] - from[axis]
    for _ in 0..steps.abs() {
      walker = walker.step(turned(0, 2 * axis + if steps < 0 { 5 } else { 0 }))
    }
  }

  walker
}

data Diamond { shape: tile.Shape, head: Counts, facing: plane.Direction }

// The tile where two lines of the grid cross. `second` is one or two axes after `first`.
fn diamond_at(
  offsets: [F64],
  first: Int,
  apart: Int,
  first_line: Int,
  second_line: Int,
) -> Diamond {
  second = (first + apart) % 5
  (a, b) = (F64(first) * tau / 5.0, F64(second) * tau / 5.0)
  (p, q) = (F64(first_line) - offsets[first], F64(second_line) - offsets[second])
  x = (p * b.sin() - q * a.sin()) / (b - a).sin()
  y = (q * a.cos() - p * b.cos()) / (b - a).sin()

  var counts: Counts = [0; 5]
  for axis in 0..5 {
    angle = F64(axis) * tau / 5.0
    counts[axis] = (x * angle.cos() + y * angle.sin() + offsets[axis]).ceil().to_int()
      else panic("the lines cross")
  }

  counts[first] = first_line
  counts[second] = second_line

  // The counts at a head add up to 1 or 4.
  shape: tile.Shape = if apart == 1 { :thick } else { :thin }
  if counts.sum() == 1 {
    return Diamond { shape, head: counts, facing: turned(0, 2 * first) }
  }

  counts[first] += 1
  counts[second] += 1
  Diamond { shape, head: counts, facing: turned(5, 2 * first) }
}

// A floor that reaches some 50 edges each way, and has a tile on the garden's first edge.
fn floor(edit rng: random.Rng) -> List<Tile> {
  var offsets = List.filled_by(4, _ => rng.float())
  offsets.push(-offsets.sum())

  var diamonds = List<Diamond>()
  for first in 0..5 {
    for apart in 1..=2 {
      for first_line in -22..=22 {
        for second_line in -22..=22 {
          diamonds.push(diamond_at(offsets, first, apart, first_line, second_line))
        }
      }
    }
  }

  start = diamonds
      .filter(diamond => diamond.facing == 0)
      .min_by(diamond => diamond.head.sum(count => count.abs()))
    else panic("some tile faces east")
  diamonds.map(diamond => Tile {
    shape: diamond.shape,
    head: point_of(diamond.head, start.head),
    facing: diamond.facing,
  })
}

test "when the choices follow a real floor, every forced tile is on that floor" (seed: u16) {
  set_time_limit(120s)
  var rng = random.new(seed), tile_beside = Map<Edge, Tile>(), garden = Garden.new()
  for laid in floor(edit rng) {
    for side in laid.sides() { tile_beside[side] = laid }
  }

  while garden.patch.tiles.size < 100 {
    edge = rng.choice(garden.rim()) else panic("a real floor has no dead ends")
    garden.choose(Choice { edge, shape: tile_beside[edge].shape })
    grow_fully(edit garden)
  }

  expect garden.state is :settled(_)
  for laid in garden.patch.tiles { expect tile_beside.get(laid.side(:head)) == laid }
}

// This compares every pair of tiles, without the patch's indexes.
fn expect_sound(tiles: [Tile]) {
  for index, first in tiles {
    for second in tiles[..index] { expect not first.overlaps(second) }
  }

  var marks = Map<(Point, Point), tile.Mark>()
  for laid in tiles {
    for side in laid.sides() {
      if marks.get((side.end(), side.start)) is some(across) {
        expect across.is_double == side.mark.is_double and across.is_forward != side.mark.is_forward
      }

      marks[(side.start, side.end())] = side.mark
    }
  }
}

test "whatever is chosen, no tiles overlap and all marks match" (moves: List<Move>) {
  set_time_limit(120s)
  expect_sound(garden_after(moves, enough_tiles: 50).patch.tiles)
}

test "even at a dead end, no tiles overlap and all marks match" {
  expect_sound(garden_after(helpers.dead_end).patch.tiles)
}
