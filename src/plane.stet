// Exact positions on the floor.
//
// Every tile edge is one unit long and points in one of ten directions, 36° apart. The sines and
// cosines of those angles are made of whole numbers and the golden ratio φ, so four integers name a
// corner exactly, however far it is from the origin.
import math { pi }

part proofs/plane

const golden_ratio = (1.0 + (5.0).sqrt()) / 2.0
const sin_36 = (pi / 5.0).sin()

// The number `whole + phi × φ`. Since φ is irrational, no number can be written in two ways.
pub data Golden { whole: Int = 0, phi: Int = 0 }

fn Golden.plus(self, other: Golden) -> Golden {
  Golden { whole: @whole + other.whole, phi: @phi + other.phi }
}

fn Golden.minus(self, other: Golden) -> Golden {
  Golden { whole: @whole - other.whole, phi: @phi - other.phi }
}

// This uses φ² = φ + 1.
fn Golden.times(self, other: Golden) -> Golden {
  Golden {
    whole: @whole * other.whole + @phi * other.phi,
    phi: @whole * other.phi + @phi * other.whole + @phi * other.phi,
  }
}

// Twice the number is `rational + phi × √5`. If those terms differ in sign, the one with the larger
// square decides.
fn Golden.is_positive(self) -> Bool {
  rational = 2 * i128(@whole) + @phi
  root = i128(@phi)
  if rational >= 0 and root >= 0 { return rational > 0 or root > 0 }
  if rational <= 0 and root <= 0 { return false }
  (rational * rational > 5 * root * root) == (rational > 0)
}

fn Golden.approximate(self) -> F64 { F64(@whole) + F64(@phi) * golden_ratio }

// The ratio of these two Fibonacci numbers is within 10⁻¹⁴ of φ.
pub const rough_one = 9_227_465
const rough_phi = 14_930_352

// The number in parts of `rough_one`. Unlike a float, this adds up with no rounding, so a proof can
// follow it.
pub fn Golden.rough(self) -> Int { @whole * rough_one + @phi * rough_phi }

// An angle counterclockwise from east, in tenths of a full turn.
pub type Direction = Int where 0 <= it < 10

pub fn turned(direction: Direction, tenths: Int) -> Direction { (direction + tenths).floor_mod(10) }

// `x` counts halves of an edge eastward, and `y` counts lengths of sin 36° northward.
pub data Point { x: Golden = Golden {}, y: Golden = Golden {} }

pub const origin = Point {}

// The floor ends some 10¹⁰ edges from the origin, far beyond any patch that fits in memory. On it,
// no arithmetic overflows, and `rough` is good to a thousandth of an edge.
const floor_limit: Int = 1 << 35

pub fn Point.is_on_floor(self) -> Bool { @x.is_within(floor_limit) and @y.is_within(floor_limit) }

fn Golden.is_within(self, limit: Size) -> Bool {
  -limit <= @whole <= limit and -limit <= @phi <= limit
}

fn point(x_whole: Int, x_phi: Int, y_whole: Int, y_phi: Int) -> Point {
  Point { x: Golden { whole: x_whole, phi: x_phi }, y: Golden { whole: y_whole, phi: y_phi } }
}

// cos 36° is φ / 2, cos 72° is (φ - 1) / 2, and sin 72° is φ × sin 36°.
table unit_step(direction: Direction) -> Point {
  0 => point(2, 0, 0, 0)
  1 => point(0, 1, 1, 0)
  2 => point(-1, 1, 0, 1)
  3 => point(1, -1, 0, 1)
  4 => point(0, -1, 1, 0)
  5 => point(-2, 0, 0, 0)
  6 => point(0, -1, -1, 0)
  7 => point(1, -1, 0, -1)
  8 => point(-1, 1, 0, -1)
  9 => point(0, 1, -1, 0)
}

// Returns the point one edge away.
pub fn Point.step(self, direction: Direction) -> Point {
  unit = unit_step(direction)
  Point { x: @x.plus(unit.x), y: @y.plus(unit.y) }
}

// Returns false for a point that's on the line itself.
pub fn Point.is_left_of(self, line_start: Point, direction: Direction) -> Bool {
  unit = unit_step(direction)
  east = @x.minus(line_start.x)
  north = @y.minus(line_start.y)
  unit.x.times(north).minus(unit.y.times(east)).is_positive()
}

// A position in edge lengths, for drawing. No rule is decided with one.
pub data Spot { x: F64, y: F64 }

pub fn Point.spot(self) -> Spot {
  Spot { x: @x.approximate() / 2.0, y: @y.approximate() * sin_36 }
}

pub fn Spot.halfway_to(self, other: Spot) -> Spot {
  Spot { x: (@x + other.x) / 2.0, y: (@y + other.y) / 2.0 }
}

pub fn Spot.distance_to(self, other: Spot) -> F64 { (@x - other.x).hypot(@y - other.y) }
