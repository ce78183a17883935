// The tiles that have been laid, and the rule for what may join them.
import ./plane { Golden, Point, Spot, origin }
import ./ring { Ring, Wedge }
import ./tile { Corner, Edge, Shape, Tile }

// The floor is divided into squares, about two edges each way, and each tile is listed under the
// one that holds its center. Tiles that overlap are in the same square or in neighboring ones.
data Square { column: Int, row: Int }

// Twice a square's width and height, in the units of a Point.
const doubled_square = Point { x: Golden { whole: 8 }, y: Golden { whole: 7 } }

// The square that's halfway between two points.
fn square_between(first: Point, second: Point) -> Square {
  Square {
    column: (first.x.rough() + second.x.rough()).floor_div(doubled_square.x.rough()),
    row: (first.y.rough() + second.y.rough()).floor_div(doubled_square.y.rough()),
  }
}

fn square_of(tile: Tile) -> Square { square_between(tile.head, tile.corner(:tail)) }

// These two are only for drawing. No part of a tile is as far as `tile_reach` from its center.
const square_size = origin.spot().halfway_to(doubled_square.spot())
const tile_reach = 0.96

fn square_at(spot: Spot) -> Square {
  Square {
    column: (spot.x / square_size.x).floor().to_int() else panic("the spot is on the floor"),
    row: (spot.y / square_size.y).floor().to_int() else panic("the spot is on the floor"),
  }
}

// What could be laid along an edge.
pub type Gap = covered | free | forced(Tile) | impossible

pub type Patch {
  // In the order that they were laid.
  pub readonly tiles: List<Tile> = [],
  rings: Map<Point, Ring> = Map(),
  squares: Map<Square, List<Size>> = Map(),
}

pub fn Patch.new() -> Patch { Patch {} }

// Returns whether some tile already lies on the left of this edge.
pub fn Patch.is_covered(self, edge: Edge) -> Bool {
  @rings.get(edge.start) is some(ring) and ring.has_wedge_at(edge.direction)
}

// The matching rules. A closed ring's marks all match, so checking the corners checks the edges.
pub fn Patch.fits(self, tile: Tile) -> Bool { @corners_accept(tile) and @has_room_for(tile) }

fn Patch.corners_accept(self, tile: Tile) -> Bool {
  Corner.all.all(corner => {
    side = tile.side(corner)
    ring = @rings.get(side.start) else return true
    ring.accepts(side.direction, Wedge { shape: tile.shape, corner })
  })
}

fn Patch.has_room_for(self, tile: Tile) -> Bool {
  not @any_tile_around(square_of(tile), laid => laid.overlaps(tile))
}

// Tests the tiles in a square and in its eight neighbors.
fn Patch.any_tile_around(self, home: Square, is_wanted: fn(Tile) -> Bool) -> Bool {
  for column in home.column - 1..home.column + 2 {
    for row in home.row - 1..home.row + 2 {
      listed = @squares.get(Square { column, row }) else continue
      if listed.any(index => is_wanted(@tiles[index])) { return true }
    }
  }

  false
}

// The tile fits along this edge, and the other shape doesn't.
pub spec fn Patch.forces(self, edge: Edge, tile: Tile) -> Bool {
  other: Shape = if tile.shape is :thick { :thin } else { :thick }
  tile == edge.tile(tile.shape) and @fits(tile) and not @fits(edge.tile(other))
}

pub fn Patch.gap_at(self, edge: Edge) -> Gap {
  claim (result is :covered) == @is_covered(edge)
  claim if result is :forced(tile) { @forces(edge, tile) }
  claim if result is :free { @fits(edge.tile(:thick)) and @fits(edge.tile(:thin)) }
  claim if result is :impossible { not @fits(edge.tile(:thick)) and not @fits(edge.tile(:thin)) }

  if @is_covered(edge) { return :covered }
  (thick, thin) = (edge.tile(:thick), edge.tile(:thin))
  match (@fits(thick), @fits(thin)) {
    (true, true) => :free
    (true, false) => :forced(thick)
    (false, true) => :forced(thin)
    (false, false) => :impossible
  }
}

pub fn Patch.lay(edit self, tile: Tile) {
  require @fits(tile)
  claim @tiles == old @tiles + [tile]

  for corner in Corner.all {
    side = tile.side(corner)
    edit ring = @rings.get_or_insert(side.start, Ring.new())
    ring.add(side.direction, Wedge { shape: tile.shape, corner })
  }

  @squares.get_or_insert(square_of(tile), []).push(@tiles.size)
  @tiles.push(tile)
}

// Lifts the latest tiles, until this many are left.
pub fn Patch.truncate(edit self, count: Size) {
  require count <= @tiles.size
  claim @tiles == (old @tiles)[..count]

  while @tiles.size > count { @lift_last() }
}

fn Patch.lift_last(edit self) {
  require @tiles.size > 0
  claim @tiles == (old @tiles)[..(old @tiles).size - 1]

  tile = @tiles.pop() else panic("there's a tile to lift")
  for side in tile.sides() {
    edit ring = @rings.get(side.start) else panic("a laid tile's corners have rings")
    ring.remove(side.direction)
    if ring.is_empty() { @rings.swap_remove(side.start) }
  }

  square = square_of(tile)
  edit listed = @squares.get(square) else panic("a laid tile is listed")
  listed.pop()
  if listed.is_empty() { @squares.swap_remove(square) }
}

// Lists every tile that comes within this distance of the spot, and some that don't.
pub fn Patch.tiles_near(self, spot: Spot, distance: F64) -> List<Size> {
  reach = distance + tile_reach
  low = square_at(Spot { x: spot.x - reach, y: spot.y - reach })
  high = square_at(Spot { x: spot.x + reach, y: spot.y + reach })
  var found = List<Size>()
  for column in low.column..=high.column {
    for row in low.row..=high.row {
      if @squares.get(Square { column, row }) is some(listed) { found.extend(listed) }
    }
  }

  found
}

pub fn Patch.covers(self, point: Point) -> Bool {
  claim if result {
    any tile in @tiles { tile.covers(point) }
  }

  @any_tile_around(square_between(point, point), tile => tile.covers(point))
}
