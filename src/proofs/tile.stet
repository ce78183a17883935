// Tiles that overlap have centers that are close, and so has a tile from any point that it covers.
// That's why a patch only has to search a few squares.
//
// Offsets between centers are doubled here, to keep them whole.
part of tile

import ../plane { Offset, across, leftward, rough_one, slack, step_along }

spec fn Tile.first_axis(self) -> Int { @facing % 5 }
spec fn Tile.second_axis(self) -> Int { (@facing + @shape.head_angle) % 5 }

spec fn step_toward(direction: Int) -> Offset {
  if direction < 5 {
    step_along(direction)
  } else {
    Offset { x: 0, y: 0 }.minus(step_along(direction - 5))
  }
}

pub spec fn Tile.doubled_center(self) -> Offset {
  @head.offset()
    .plus(@head.offset())
    .plus(step_toward(@facing))
    .plus(step_toward((@facing + @shape.head_angle) % 10))
}

// Shorter, each way, than a square of the patch.
pub spec fn is_short(offset: Offset) -> Bool {
  offset.x.abs() < 8 * rough_one and offset.y.abs() < 7 * rough_one
}

// The width across an axis of a diamond whose sides lie along `a` and `b`.
spec fn width(axis: Int, a: Int, b: Int) -> Int {
  across(axis, step_along(a)).abs() + across(axis, step_along(b)).abs()
}

// No line along the axis parts a diamond with sides along `a` and `b` from one with `c` and `d`.
spec fn meet(axis: Int, a: Int, b: Int, c: Int, d: Int, apart: Offset) -> Bool {
  across(axis, apart).abs() < width(axis, a, b) + width(axis, c, d) + 2 * slack
}

proof fn meeting_diamonds_are_close(a: Int, b: Int, c: Int, d: Int, apart: Offset) {
  require 0 <= a < b < 5, 0 <= c < d < 5
  require meet(a, a, b, c, d, apart), meet(b, a, b, c, d, apart)
  require meet(c, a, b, c, d, apart), meet(d, a, b, c, d, apart)
  claim is_short(apart) by { cases a, b, c, d }
}

spec fn Tile.width(self, axis: Int) -> Int { width(axis, @first_axis(), @second_axis()) }

// From the center to a corner, doubled.
spec fn Tile.spoke(self, corner: Corner) -> Offset {
  first = step_toward(@facing)
  second = step_toward((@facing + @shape.head_angle) % 10)
  match corner {
    :head => Offset { x: 0, y: 0 }.minus(first).minus(second)
    :right => first.minus(second)
    :tail => first.plus(second)
    :left => second.minus(first)
  }
}

proof fn corner_from_center(tile: Tile, corner: Corner) {
  require tile.head.is_on_floor()
  claim tile.corner(corner).is_near_floor()
  claim tile.corner(corner).offset().plus(tile.corner(corner).offset())
    == tile.doubled_center().plus(tile.spoke(corner))
}

proof fn spoke_is_within_width(tile: Tile, corner: Corner, direction: Direction) {
  claim leftward(direction, tile.spoke(corner)).abs() <= tile.width(direction % 5)
}

// The second tile comes, give or take the slack, to the left of the first one's side in this
// direction.
spec fn reaches_past(second: Tile, first: Tile, direction: Int) -> Bool {
  opaque
  leftward(direction, second.doubled_center().minus(first.doubled_center()))
    > -(first.width(direction % 5) + second.width(direction % 5) + 2 * slack)
}

proof fn corner_past_side(
  first: Tile,
  side: Corner,
  second: Tile,
  corner: Corner,
  direction: Direction,
) {
  require first.head.is_on_floor(), second.head.is_on_floor()
  claim if second.corner(corner).is_left_of(first.corner(side), direction) {
    reaches_past(second, first, direction)
  } by {
    cases direction
  }

  corner_from_center(first, side)
  corner_from_center(second, corner)
  spoke_is_within_width(first, side, direction)
  spoke_is_within_width(second, corner, direction)
  plane.left_in_parts(second.corner(corner), first.corner(side), direction)
}

proof fn some_corner_is_left(first: Tile, side: Corner, second: Tile) {
  require first.head.is_on_floor(), second.head.is_on_floor()
  require not has_parting_side(first.sides(), second.sides())
  claim any corner in Corner.all {
    second.corner(corner).is_left_of(first.corner(side), first.side(side).direction)
  }

  prove first.sides()[Int(side)] == first.side(side)
  prove has_corner_left_of(second.sides(), first.side(side))
  prove every index in 0..4 {
    second.sides()[index].start == second.corner(Corner.all[index])
  }
}

proof fn side_doesnt_part(first: Tile, side: Corner, second: Tile) {
  require first.head.is_on_floor(), second.head.is_on_floor()
  require not has_parting_side(first.sides(), second.sides())
  claim reaches_past(second, first, first.side(side).direction)

  direction = first.side(side).direction
  some_corner_is_left(first, side, second)
  prove every corner: Corner {
    if second.corner(corner).is_left_of(first.corner(side), direction) {
      reaches_past(second, first, direction)
    }
  } by {
    corner_past_side(first, side, second, corner, direction)
  }
}

spec fn Tile.meets(self, other: Tile, axis: Int) -> Bool {
  across(axis, other.doubled_center().minus(@doubled_center())).abs()
    < @width(axis) + other.width(axis) + 2 * slack
}

proof fn no_side_parts(first: Tile, second: Tile) {
  require first.head.is_on_floor(), second.head.is_on_floor()
  require not has_parting_side(first.sides(), second.sides())
  claim first.meets(second, first.first_axis()) and first.meets(second, first.second_axis())

  side_doesnt_part(first, :head, second)
  side_doesnt_part(first, :right, second)
  side_doesnt_part(first, :tail, second)
  side_doesnt_part(first, :left, second)
}

pub proof fn overlapping_tiles_are_close(first: Tile, second: Tile) {
  require first.head.is_on_floor(), second.head.is_on_floor(), first.overlaps(second)
  claim is_short(second.doubled_center().minus(first.doubled_center()))

  no_side_parts(first, second)
  no_side_parts(second, first)
  (a, b) = (first.first_axis(), first.second_axis())
  (c, d) = (second.first_axis(), second.second_axis())
  meeting_diamonds_are_close(
    min(a, b),
    max(a, b),
    min(c, d),
    max(c, d),
    second.doubled_center().minus(first.doubled_center()),
  )
}

pub spec fn Tile.doubled_offset_to(self, point: Point) -> Offset {
  point.offset().plus(point.offset()).minus(@doubled_center())
}

// The point is no farther to the left of this direction than the tile is, give or take the slack.
spec fn Tile.extends_to(self, point: Point, direction: Int) -> Bool {
  opaque
  leftward(direction, @doubled_offset_to(point)) < @width(direction % 5) + 2 * slack
}

proof fn point_within_side(tile: Tile, side: Corner, point: Point, direction: Direction) {
  require tile.head.is_on_floor(), point.is_on_floor()
  claim if not point.is_left_of(tile.corner(side), direction) { tile.extends_to(point, direction) }

  corner_from_center(tile, side)
  spoke_is_within_width(tile, side, direction)
  plane.left_in_parts(point, tile.corner(side), direction)
}

proof fn covered_point_within_side(tile: Tile, side: Corner, point: Point) {
  require tile.head.is_on_floor(), point.is_on_floor(), tile.covers(point)
  claim tile.extends_to(point, (tile.facing + tile.shape.turn_to(side) + 5) % 10)

  direction = turned(tile.side(side).direction, 5)
  prove direction == (tile.facing + tile.shape.turn_to(side) + 5) % 10
  prove tile.sides()[Int(side)] == tile.side(side)
  prove not point.is_left_of(tile.corner(side), direction)
  point_within_side(tile, side, point, direction)
}

proof fn point_within_sides(tile: Tile, point: Point, axis: Int) {
  require tile.head.is_on_floor(), point.is_on_floor(), tile.covers(point)
  require axis == tile.first_axis() or axis == tile.second_axis()
  claim tile.extends_to(point, axis) and tile.extends_to(point, axis + 5)

  covered_point_within_side(tile, :head, point)
  covered_point_within_side(tile, :right, point)
  covered_point_within_side(tile, :tail, point)
  covered_point_within_side(tile, :left, point)
}

proof fn point_within_width(tile: Tile, point: Point, axis: Int) {
  require 0 <= axis < 5, tile.extends_to(point, axis), tile.extends_to(point, axis + 5)
  claim across(axis, tile.doubled_offset_to(point)).abs() < tile.width(axis) + 2 * slack
}

pub proof fn covered_points_are_close(tile: Tile, point: Point) {
  require tile.head.is_on_floor(), point.is_on_floor(), tile.covers(point)
  claim is_short(tile.doubled_offset_to(point))

  (a, b) = (min(tile.first_axis(), tile.second_axis()), max(tile.first_axis(), tile.second_axis()))
  point_within_sides(tile, point, a)
  point_within_sides(tile, point, b)
  point_within_width(tile, point, a)
  point_within_width(tile, point, b)
  meeting_diamonds_are_close(a, b, a, b, tile.doubled_offset_to(point))
}

pub proof fn sides_never_overflow(tile: Tile) {
  require tile.head.is_on_floor()
  claim tile.sides() returns _
  claim every side in tile.sides() { side.start.is_near_floor() }
}

proof fn parting_never_overflows(sides: [Edge; 4], others: [Edge; 4]) {
  require every side in sides { side.start.is_near_floor() }
  require every other in others { other.start.is_near_floor() }
  claim has_parting_side(sides, others) returns _

  prove every side in sides {
    every other in others { other.start.is_left_of(side.start, side.direction) returns _ }
  } by {
    plane.left_never_overflows(other.start, side.start, side.direction)
  }
}

pub proof fn overlaps_never_overflows(first: Tile, second: Tile) {
  require first.head.is_on_floor(), second.head.is_on_floor()
  claim first.overlaps(second) returns _

  parting_never_overflows(first.sides(), second.sides())
  parting_never_overflows(second.sides(), first.sides())
}

pub proof fn covers_never_overflows(tile: Tile, point: Point) {
  require tile.head.is_on_floor(), point.is_on_floor()
  claim tile.covers(point) returns _

  prove every side in tile.sides() {
    point.is_left_of(side.start, turned(side.direction, 5)) returns _
  } by {
    plane.left_never_overflows(point, side.start, turned(side.direction, 5))
  }
}
