// The two diamonds of Penrose's tiling, and the marks on their edges.
//
// Each edge has a single or a double arrow, and two tiles may share an edge only if they draw the
// same arrow on it. Both diamonds have two double arrows, which point at the corner called the
// head. The single arrows point away from the tail of a thick diamond, and at the tail of a thin
// one.
import ./plane { Direction, Point, Spot, turned }

part proofs/tile

// Angles are in tenths of a full turn.
pub table Shape | head_angle: Int {
  thick         | 2
  thin          | 4
}

// In counterclockwise order. Each side of a tile is named for the corner that it starts from.
pub type Corner = head | right | tail | left

pub fn Shape.angle_at(self, corner: Corner) -> Int {
  if corner is :head | :tail { @head_angle } else { 5 - @head_angle }
}

// The angle from the side that starts at the head to the side that starts at this corner.
fn Shape.turn_to(self, corner: Corner) -> Int {
  match corner {
    :head => 0
    :right => @head_angle
    :tail => 5
    :left => 5 + @head_angle
  }
}

// The arrow on an edge, which points forward if it agrees with the edge's direction.
pub table Mark    | is_double: Bool | is_forward: Bool {
  single_forward  | false           | true
  single_backward | false           | false
  double_forward  | true            | true
  double_backward | true            | false
}

// The same arrow, as seen from the other side of the edge.
pub table opposite(mark: Mark) -> Mark {
  :single_forward  => :single_backward
  :single_backward => :single_forward
  :double_forward  => :double_backward
  :double_backward => :double_forward
}

pub table mark_on(shape: Shape, side: Corner) -> Mark {
  _      | :head  => :double_backward
  :thick | :right => :single_backward
  :thick | :tail  => :single_forward
  :thin  | :right => :single_forward
  :thin  | :tail  => :single_backward
  _      | :left  => :double_forward
}

// A marked edge, facing so that the tile or the gap that it belongs to is on its left.
pub data Edge { start: Point, direction: Direction, mark: Mark }

pub fn Edge.end(self) -> Point { @start.step(@direction) }

// The edge that a neighbor across this one has to have.
pub fn Edge.reversed(self) -> Edge {
  Edge { start: @end(), direction: turned(@direction, 5), mark: opposite(@mark) }
}

pub fn Edge.middle(self) -> Spot { @start.spot().halfway_to(@end().spot()) }

// Each shape has each mark once, so there's just one way to lay it along an edge.
pub fn Edge.tile(self, shape: Shape) -> Tile {
  claim result.shape == shape

  side = Corner.all.first_where(side => mark_on(shape, side) == @mark)
    else panic("each shape has every mark")
  facing = turned(@direction, -shape.turn_to(side))
  head = match side {
    :head => @start
    :right => @start.step(turned(facing, 5))
    :tail => @end().step(turned(facing, 5 + shape.head_angle))
    :left => @end()
  }

  Tile { shape, head, facing }
}

// `facing` is the direction from the head to the right corner.
pub data Tile { shape: Shape, head: Point, facing: Direction }

// This and `side` are inline for speed, since the search for an overlap keeps calling them.
pub inline fn Tile.corner(self, corner: Corner) -> Point {
  match corner {
    :head => @head
    :right => @head.step(@facing)
    :tail => @head.step(@facing).step(turned(@facing, @shape.head_angle))
    :left => @head.step(turned(@facing, @shape.head_angle))
  }
}

pub inline fn Tile.side(self, from: Corner) -> Edge {
  Edge {
    start: @corner(from),
    direction: turned(@facing, @shape.turn_to(from)),
    mark: mark_on(@shape, from),
  }
}

pub fn Tile.sides(self) -> [Edge; 4] { [@side(:head), @side(:right), @side(:tail), @side(:left)] }

pub fn Tile.center(self) -> Spot { @head.spot().halfway_to(@corner(:tail).spot()) }

// A point on the tile's outline is covered too.
pub fn Tile.covers(self, point: Point) -> Bool {
  for side in @sides() {
    if point.is_left_of(side.start, turned(side.direction, 5)) { return false }
  }

  true
}

// Two convex shapes are apart just when one of them has a side with all of the other beyond it.
// Tiles that only touch don't overlap.
pub fn Tile.overlaps(self, other: Tile) -> Bool {
  (ours, theirs) = (@sides(), other.sides())
  not has_parting_side(ours, theirs) and not has_parting_side(theirs, ours)
}

fn has_parting_side(sides: [Edge; 4], others: [Edge; 4]) -> Bool {
  for side in sides {
    if not has_corner_left_of(others, side) { return true }
  }

  false
}

fn has_corner_left_of(others: [Edge; 4], side: Edge) -> Bool {
  for other in others {
    if other.start.is_left_of(side.start, side.direction) { return true }
  }

  false
}

// A neighbor that's laid across an edge has exactly the same two corners.
pub proof fn neighbors_share_corners(edge: Edge, shape: Shape) {
  claim edge.reversed().start == edge.end() and edge.reversed().end() == edge.start
  claim edge.tile(shape).sides().has(edge)
}

pub proof fn sides_join_up(tile: Tile) {
  claim tile.side(:head).end() == tile.side(:right).start
  claim tile.side(:right).end() == tile.side(:tail).start
  claim tile.side(:tail).end() == tile.side(:left).start
  claim tile.side(:left).end() == tile.side(:head).start
}

// No other tile has this marked edge, so trying both shapes tries every alternative.
pub proof fn one_tile_of_each_shape(tile: Tile, from: Corner) {
  claim tile.side(from).tile(tile.shape) == tile
}
