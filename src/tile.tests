import math { pi }
import ./plane { Golden, origin }

fn end_of(walk: [Direction]) -> Point {
  var walker = origin
  for step in walk.first_items(4) { walker = walker.step(step) }
  walker
}

test "a tile's sides join up" {
  sides = Tile { shape: each(Shape.all), head: origin, facing: each(0..10) }.sides()
  for index, side in sides { expect side.end() == sides[(index + 1) % 4].start }
}

test "a tile that's laid along an edge has that edge, with its mark" {
  edge = Edge { start: origin.step(3), direction: each(0..10), mark: each(Mark.all) }
  expect edge.tile(each(Shape.all)).sides().has(edge)
  expect edge.reversed().reversed() == edge
}

test "each side of a tile leads back to it, and its neighbors only touch it" {
  laid = Tile { shape: each(Shape.all), head: origin, facing: each(0..10) }
  expect laid.overlaps(laid)
  for side in laid.sides() {
    expect side.tile(laid.shape) == laid
    for shape in Shape.all {
      expect side.tile(shape).overlaps(laid)
      expect not side.reversed().tile(shape).overlaps(laid)
    }
  }
}

test "a tile covers its inside and its outline, and nothing else" {
  thick = Tile { shape: :thick, head: origin, facing: 0 }
  expect thick.sides().all(side => thick.covers(side.start))
  expect thick.covers(origin.step(1))
  expect not thick.covers(origin.step(3)) and not thick.covers(origin.step(1).step(1))
}

test "a tile covers a point just when trigonometry puts the point on it" {
  laid = Tile { shape: each(Shape.all), head: origin, facing: each(0..10) }
  first = F64(laid.facing) * pi / 5.0
  second = first + if laid.shape is :thick { 0.4 * pi } else { 0.8 * pi }
  var covered = 0
  for code in 0..7 * 7 * 7 * 7 {
    point = Point {
      x: Golden { whole: code % 7 - 3, phi: code / 7 % 7 - 3 },
      y: Golden { whole: code / 49 % 7 - 3, phi: code / 343 - 3 },
    }

    // How far the point is along each of the two sides that leave the head.
    spot = point.spot()
    along_first = (spot.x * second.sin() - spot.y * second.cos()) / (second - first).sin()
    along_second = (spot.y * first.cos() - spot.x * first.sin()) / (second - first).sin()
    is_on_tile = -1e-9 < along_first < 1.0 + 1e-9 and -1e-9 < along_second < 1.0 + 1e-9
    expect laid.covers(point) == is_on_tile
    if is_on_tile { covered += 1 }
  }

  expect covered > 20
}

fn corner_spots(laid: Tile) -> List<Spot> { laid.sides().map(side => side.start.spot()) }

// Clips one outline by the other, in floats, and returns the area that's left.
fn shared_area(first: Tile, second: Tile) -> F64 {
  var outline = corner_spots(first)
  clip = corner_spots(second)
  for index, from in clip {
    to = clip[(index + 1) % 4]
    depths =
      outline.map(at => (to.x - from.x) * (at.y - from.y) - (to.y - from.y) * (at.x - from.x))
    var kept = List<Spot>()
    for at, here in outline {
      next = (at + 1) % outline.size
      if depths[at] >= 0.0 { kept.push(here) }
      if (depths[at] >= 0.0) != (depths[next] >= 0.0) {
        part = depths[at] / (depths[at] - depths[next])
        there = outline[next]
        kept.push(Spot {
          x: here.x + part * (there.x - here.x),
          y: here.y + part * (there.y - here.y),
        })
      }
    }

    outline = kept
  }

  var area = 0.0
  for at, here in outline {
    there = outline[(at + 1) % outline.size]
    area += (here.x * there.y - there.x * here.y) / 2.0
  }

  area
}

test "tiles overlap just when they share some area" (walk: List<Direction>, facing: Direction) {
  for first_shape in Shape.all {
    first = Tile { shape: first_shape, head: origin, facing }
    for shape in Shape.all {
      for turn in 0..10 {
        second = Tile { shape, head: end_of(walk), facing: turn }
        expect first.overlaps(second) == (shared_area(first, second) > 1e-9)
      }
    }
  }
}
