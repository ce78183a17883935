// Carries the exact test of left and right over to rough positions, where it's linear.
part of plane

// What `rough` works out, but with no overflow.
pub spec fn Golden.in_parts(self) -> Int { @whole * rough_one + @phi * rough_phi }

proof fn squares_keep_order(small: Int, large: Int) {
  require 0 <= large, small * small <= large * large
  claim small <= large
}

// The rough value has the same sign as the exact one, unless it's very near 0.
proof fn sign_in_parts(number: Golden) {
  require number.whole.abs() <= 1 << 39, number.phi.abs() <= 1 << 39
  claim if number.is_positive() { number.in_parts() > -30_000 } else { number.in_parts() < 30_000 }

  rational = (2 * number.whole + number.phi).abs()
  root = number.phi.abs()
  if rational * rational > 5 * root * root {
    // √5 is over 20,633,239 parts.
    squares_keep_order(20_633_239 * root, rough_one * rational)
  } else {
    // It's under 20,633,239.0000001 parts.
    squares_keep_order(10_000_000 * rough_one * rational, 206_332_390_000_001 * root)
  }
}

// A distance in parts, east and north.
pub spec data Offset { x: Int, y: Int }

pub spec fn Point.offset(self) -> Offset { Offset { x: @x.in_parts(), y: @y.in_parts() } }

pub spec fn Offset.plus(self, other: Offset) -> Offset {
  Offset { x: @x + other.x, y: @y + other.y }
}

pub spec fn Offset.minus(self, other: Offset) -> Offset {
  Offset { x: @x - other.x, y: @y - other.y }
}

// An axis is a direction from 0 to 4, which also stands for its opposite.
pub spec fn step_along(axis: Int) -> Offset {
  match axis {
    0 => Offset { x: 2 * rough_one, y: 0 }
    1 => Offset { x: rough_phi, y: rough_one }
    2 => Offset { x: rough_phi - rough_one, y: rough_phi }
    3 => Offset { x: rough_one - rough_phi, y: rough_phi }
    else => Offset { x: -rough_phi, y: rough_one }
  }
}

// How far the offset leads to the left of an axis: its cross product with `step_along`.
pub spec fn across(axis: Int, offset: Offset) -> Int {
  match axis {
    0 => 2 * rough_one * offset.y
    1 => rough_phi * offset.y - rough_one * offset.x
    2 => (rough_phi - rough_one) * offset.y - rough_phi * offset.x
    3 => (rough_one - rough_phi) * offset.y - rough_phi * offset.x
    else => -rough_phi * offset.y - rough_one * offset.x
  }
}

pub spec fn leftward(direction: Int, offset: Offset) -> Int {
  if direction < 5 { across(direction, offset) } else { -across(direction - 5, offset) }
}

// A tile whose head is on the floor has all of its corners near it.
pub spec fn Point.is_near_floor(self) -> Bool {
  max(max(@x.whole.abs(), @x.phi.abs()), max(@y.whole.abs(), @y.phi.abs())) <= floor_limit + 4
}

// More than `across` can be off by, on the floor.
pub const slack = rough_one * rough_one / 100

pub proof fn left_in_parts(point: Point, start: Point, direction: Direction) {
  require point.is_near_floor(), start.is_near_floor()
  claim if point.is_left_of(start, direction) {
    leftward(direction, point.offset().minus(start.offset())) > -slack
  } else {
    leftward(direction, point.offset().minus(start.offset())) < slack
  }

  unit = unit_step(direction)
  sign_in_parts(unit.x.times(point.y.minus(start.y)).minus(unit.y.times(point.x.minus(start.x))))
}

proof fn sign_never_overflows(number: Golden) {
  require number.whole.abs() <= 1 << 39, number.phi.abs() <= 1 << 39
  claim number.is_positive() returns _
}

pub proof fn left_never_overflows(point: Point, start: Point, direction: Direction) {
  require point.is_near_floor(), start.is_near_floor()
  claim point.is_left_of(start, direction) returns _

  unit = unit_step(direction)
  sign_never_overflows(
    unit.x.times(point.y.minus(start.y)).minus(unit.y.times(point.x.minus(start.x)))
  )
}
