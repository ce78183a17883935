// The tiles that have been laid, and the rule for what may join them.
import ./plane { Point, Spot }
import ./ring { Ring, Wedge }
import ./tile { Corner, Edge, Shape, Tile }

// The floor is divided into squares, and each tile is listed under the one that holds its center.
// No part of a tile is as much as 0.96 from its center, so tiles that overlap are in the same
// square or in neighboring ones, with plenty to spare for rounding.
const square_size = 2.0
const tile_reach = 0.96

data Square { column: Int, row: Int }

fn square_at(spot: Spot) -> Square {
  Square {
    column: (spot.x / square_size).floor().to_int() else panic("the spot is on the floor"),
    row: (spot.y / square_size).floor().to_int() else panic("the spot is on the floor"),
  }
}

// What could be laid along an edge.
pub type Gap = covered | free | forced(Tile) | impossible

pub type Patch {
  // In the order that they were laid.
  pub readonly tiles: List<Tile> = [],
  rings: Map<Point, Ring> = Map(),
  squares: Map<Square, List<Size>> = Map(),
}

pub fn Patch.new() -> Patch { Patch {} }

// Returns whether some tile already lies on the left of this edge.
pub fn Patch.is_covered(self, edge: Edge) -> Bool {
  @rings.get(edge.start) is some(ring) and ring.has_wedge_at(edge.direction)
}

// The matching rules. A closed ring's marks all match, so checking the corners checks the edges.
pub fn Patch.fits(self, tile: Tile) -> Bool { @corners_accept(tile) and @has_room_for(tile) }

fn Patch.corners_accept(self, tile: Tile) -> Bool {
  Corner.all.all(corner => {
    side = tile.side(corner)
    ring = @rings.get(side.start) else return true
    ring.accepts(side.direction, Wedge { shape: tile.shape, corner })
  })
}

fn Patch.has_room_for(self, tile: Tile) -> Bool {
  home = square_at(tile.center())
  for column in home.column - 1..home.column + 2 {
    for row in home.row - 1..home.row + 2 {
      listed = @squares.get(Square { column, row }) else continue
      if listed.any(index => @tiles[index].overlaps(tile)) { return false }
    }
  }

  true
}

// The tile fits along this edge, and the other shape doesn't.
pub spec fn Patch.forces(self, edge: Edge, tile: Tile) -> Bool {
  other: Shape = if tile.shape is :thick { :thin } else { :thick }
  tile == edge.tile(tile.shape) and @fits(tile) and not @fits(edge.tile(other))
}

pub fn Patch.gap_at(self, edge: Edge) -> Gap {
  claim (result is :covered) == @is_covered(edge)
  claim if result is :forced(tile) { @forces(edge, tile) }
  claim if result is :free { @fits(edge.tile(:thick)) and @fits(edge.tile(:thin)) }
  claim if result is :impossible { not @fits(edge.tile(:thick)) and not @fits(edge.tile(:thin)) }

  if @is_covered(edge) { return :covered }
  (thick, thin) = (edge.tile(:thick), edge.tile(:thin))
  match (@fits(thick), @fits(thin)) {
    (true, true) => :free
    (true, false) => :forced(thick)
    (false, true) => :forced(thin)
    (false, false) => :impossible
  }
}

pub fn Patch.lay(edit self, tile: Tile) {
  require @fits(tile)
  claim @tiles == old @tiles + [tile]

  for corner in Corner.all {
    side = tile.side(corner)
    edit ring = @rings.get_or_insert(side.start, Ring.new())
    ring.add(side.direction, Wedge { shape: tile.shape, corner })
  }

  @squares.get_or_insert(square_at(tile.center()), []).push(@tiles.size)
  @tiles.push(tile)
}

// Lifts the latest tiles, until this many are left.
pub fn Patch.truncate(edit self, count: Size) {
  require count <= @tiles.size
  claim @tiles == (old @tiles)[..count]

  while @tiles.size > count { @lift_last() }
}

fn Patch.lift_last(edit self) {
  require @tiles.size > 0
  claim @tiles == (old @tiles)[..(old @tiles).size - 1]

  tile = @tiles.pop() else panic("there's a tile to lift")
  for side in tile.sides() {
    edit ring = @rings.get(side.start) else panic("a laid tile's corners have rings")
    ring.remove(side.direction)
    if ring.is_empty() { @rings.swap_remove(side.start) }
  }

  square = square_at(tile.center())
  edit listed = @squares.get(square) else panic("a laid tile is listed")
  listed.pop()
  if listed.is_empty() { @squares.swap_remove(square) }
}

// Lists every tile that comes within this distance of the spot, and some that don't.
pub fn Patch.tiles_near(self, spot: Spot, distance: F64) -> List<Size> {
  reach = distance + tile_reach
  low = square_at(Spot { x: spot.x - reach, y: spot.y - reach })
  high = square_at(Spot { x: spot.x + reach, y: spot.y + reach })
  var found = List<Size>()
  for column in low.column..=high.column {
    for row in low.row..=high.row {
      if @squares.get(Square { column, row }) is some(listed) { found.extend(listed) }
    }
  }

  found
}

pub fn Patch.covers(self, point: Point) -> Bool {
  claim if result {
    any tile in @tiles { tile.covers(point) }
  }

  @tiles_near(point.spot(), 0.0).any(index => @tiles[index].covers(point))
}
