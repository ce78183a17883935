// The tiles that have been laid, and the rule for what may join them.
import ./plane { Direction, Golden, Point, Spot, origin }
import ./ring { Ring, Wedge }
import ./rules
import ./tile { Corner, Edge, Shape, Tile }

part proofs/patch

// The floor is divided into squares, about two edges each way, and each tile is listed under the
// one that holds its center. Tiles that overlap are in the same square or in neighboring ones.
data Square { column: Int, row: Int }

// Twice a square's width and height, in the units of a Point.
const doubled_square = Point { x: Golden { whole: 8 }, y: Golden { whole: 7 } }

// The square that's halfway between two points.
fn square_between(first: Point, second: Point) -> Square {
  Square {
    column: (first.x.rough() + second.x.rough()).floor_div(doubled_square.x.rough()),
    row: (first.y.rough() + second.y.rough()).floor_div(doubled_square.y.rough()),
  }
}

fn square_of(tile: Tile) -> Square { square_between(tile.head, tile.corner(:tail)) }

// These two are only for drawing. No part of a tile is as far as `tile_reach` from its center.
const square_size = origin.spot().halfway_to(doubled_square.spot())
const tile_reach = 0.96

fn square_at(spot: Spot) -> Square {
  Square {
    column: (spot.x / square_size.x).floor().to_int() else panic("the spot is on the floor"),
    row: (spot.y / square_size.y).floor().to_int() else panic("the spot is on the floor"),
  }
}

// What could be laid along an edge.
pub type Fillings = covered | free | forced(Tile) | impossible

pub type Patch {
  // In the order that they were laid.
  pub readonly tiles: List<Tile> = [],
  rings: Map<Point, Ring> = Map(),
  squares: Map<Square, List<Size>> = Map(),
}
  claim every tile in @tiles { tile.head.is_on_floor() }
  claim rules.follows_rules(@tiles)
  // No two tiles overlap, or draw different arrows on an edge that they share.
  claim every j in 0..@tiles.size {
    every i in 0..j {
      not @tiles[i].overlaps(@tiles[j]) and rules.marks_match(@tiles[i], @tiles[j])
    }
  }
  // The rings and the squares agree with the list of tiles.
  claim every point: Point, direction: Direction {
    wedge_in(@rings, point, direction) == rules.wedge_among(@tiles, point, direction)
  }
  claim every square: Square { listed_in(@squares, square) == centered_in(@tiles, square) }

spec fn wedge_in(rings: Map<Point, Ring>, point: Point, direction: Direction) -> Wedge? {
  if rings.get(point) is some(ring) { ring.wedges[direction] } else { none }
}

spec fn listed_in(squares: Map<Square, List<Size>>, square: Square) -> [Int] {
  if squares.get(square) is some(listed) { listed } else { [] }
}

spec fn centered_in(tiles: [Tile], square: Square) -> [Int] {
  claim every index in result { 0 <= index < tiles.size }
  claim every index, tile in tiles {
    if square_of(tile) == square { result.has(index) }
  }

  last = tiles.last() else return []
  earlier = centered_in(tiles[..tiles.size - 1], square)
  if square_of(last) == square { earlier + [tiles.size - 1] } else { earlier }
}

pub fn Patch.new() -> Patch { Patch {} }

// Returns whether some tile already lies on the left of this edge.
pub fn Patch.is_covered(self, edge: Edge) -> Bool {
  claim result == rules.is_covered(@tiles, edge)

  @rings.get(edge.start) is some(ring) and ring.has_wedge_at(edge.direction)
}

// The matching rules. A closed ring's marks all match, so checking the corners checks the edges.
// The `extra` tiles count as if they were in the patch. It's inline for speed, since a preview
// takes about a tenth longer otherwise.
pub inline fn Patch.fits(self, tile: Tile, extra: Patch = Patch.new()) -> Bool {
  claim result == rules.is_legal(@tiles + extra.tiles, tile)
  claim tile.head.is_on_floor()

  if not tile.head.is_on_floor() { panic("no patch reaches the end of the floor") }

  // Only a preview has extra tiles. Testing for none saves the garden a search of nine squares.
  @corners_accept(tile, extra)
    and @has_room_for(tile)
    and (extra.tiles.is_empty() or extra.has_room_for(tile))
}

fn Patch.corners_accept(self, tile: Tile, extra: Patch) -> Bool {
  claim result == rules.corners_close(@tiles + extra.tiles, tile)

  Corner.all.all(corner => {
    side = tile.side(corner)
    @accepts(side.start, side.direction, Wedge { shape: tile.shape, corner }, extra)
  })
}

// A point can have wedges from both patches, which have to close one ring together.
fn Patch.accepts(self, point: Point, direction: Direction, wedge: Wedge, extra: Patch) -> Bool {
  claim result == rules.can_close(@tiles + extra.tiles, point, direction, wedge)

  proof rules.wedges_of_both(@tiles, extra.tiles)
  proof ring.a_lone_wedge_closes(direction, wedge)
  match (@rings.get(point), extra.rings.get(point)) {
    (some(ours), some(theirs)) => ours.joined(theirs).accepts(direction, wedge)
    (some(only), none) | (none, some(only)) => only.accepts(direction, wedge)
    (none, none) => true
  }
}

fn Patch.has_room_for(self, tile: Tile) -> Bool {
  proved require tile.head.is_on_floor()
  claim result == every laid in @tiles { not laid.overlaps(tile) }

  prove every laid in @tiles {
    if laid.overlaps(tile) { are_neighbors(square_of(laid), square_of(tile)) }
  } by {
    overlapping_tiles_are_neighbors(laid, tile)
  }

  not @any_tile_around(square_of(tile), laid => laid.overlaps(tile))
}

// Tests the tiles in a square and in its eight neighbors.
fn Patch.any_tile_around(self, home: Square, is_wanted: fn(Tile) -> Bool) -> Bool {
  claim if result {
    any tile in @tiles { is_wanted(tile) }
  } else {
    every tile in @tiles {
      if are_neighbors(square_of(tile), home) { not is_wanted(tile) }
    }
  }

  for column in home.column - 1..home.column + 2 {
    invariant every tile in @tiles {
      if are_neighbors(square_of(tile), home) and square_of(tile).column < column {
        not is_wanted(tile)
      }
    }

    for row in home.row - 1..home.row + 2 {
      invariant every tile in @tiles {
        if are_neighbors(square_of(tile), home)
            and square_of(tile).column == column
            and square_of(tile).row < row {
          not is_wanted(tile)
        }
      }

      prove listed_in(@squares, Square { column, row })
        == centered_in(@tiles, Square { column, row })
      listed = @squares.get(Square { column, row }) else continue
      if listed.any(index => is_wanted(@tiles[index])) { return true }
    }
  }

  false
}

// The `extra` tiles count as if they were in the patch.
pub fn Patch.fillings_at(self, edge: Edge, extra: Patch = Patch.new()) -> Fillings {
  claim (result is :covered) == rules.is_covered(@tiles + extra.tiles, edge)
  claim if result is :forced(tile) { rules.forces(@tiles + extra.tiles, edge, tile) }
  claim if result is :free { rules.allows_both(@tiles + extra.tiles, edge) }
  claim if result is :impossible { rules.allows_neither(@tiles + extra.tiles, edge) }

  proof rules.wedges_of_both(@tiles, extra.tiles)
  if @is_covered(edge) or extra.is_covered(edge) { return :covered }
  (thick, thin) = (edge.tile(:thick), edge.tile(:thin))
  (thick_fits, thin_fits) = (@fits(thick, extra), @fits(thin, extra))
  proof rules.tile_fills_its_edge(edge, :thick)
  proof rules.tile_fills_its_edge(edge, :thin)
  match (thick_fits, thin_fits) {
    (true, true) => :free
    (true, false) => :forced(thick)
    (false, true) => :forced(thin)
    (false, false) => :impossible
  }
}

// Every caller is proved to pass a legal tile, and yet it's checked again as the program runs. The
// proofs don't cover tests, or a build that hasn't been proved, and one illegal tile would silently
// spoil the rings for good. The check is also what shows the proofs that the tile is on the floor.
// allow(slow-guard): it looks at four corners and nine squares, however large the patch is
pub fn Patch.lay(edit self, tile: Tile) {
  require @fits(tile)
  proved require rules.is_legal(@tiles, tile)
  claim @tiles == old @tiles + [tile]

  proof rules.legal_tile_matches(@tiles, tile)
  add_wedges(edit @rings, tile)
  @squares.get_or_insert(square_of(tile), []).push(@tiles.size)
  @tiles.push(tile)
}

fn add_wedges(edit rings: Map<Point, Ring>, tile: Tile) {
  claim every point: Point, direction: Direction {
    wedge_in(rings, point, direction)
      == (rules.wedge_of(tile, point, direction) else wedge_in(old rings, point, direction))
  }

  for done, corner in Corner.all {
    invariant every point: Point, direction: Direction {
      wedge_in(rings, point, direction)
        == if rules.wedge_of(tile, point, direction) is some(wedge) and Int(wedge.corner) < done {
          wedge
        } else {
          wedge_in(old rings, point, direction)
        }
    }

    side = tile.side(corner)
    edit around = rings.get_or_insert(side.start, Ring.new())
    around.add(side.direction, Wedge { shape: tile.shape, corner })
  }
}

// Lifts the latest tiles, until this many are left.
pub fn Patch.truncate(edit self, count: Size) {
  require count <= @tiles.size
  claim @tiles == (old @tiles)[..count]

  while @tiles.size > count { @lift_last() }
}

fn Patch.lift_last(edit self) {
  require @tiles.size > 0
  claim @tiles == (old @tiles)[..(old @tiles).size - 1]

  tile = @tiles.pop() else panic("there's a tile to lift")
  remove_wedges(edit @rings, tile)
  square = square_of(tile)
  edit listed = @squares.get(square) else panic("a laid tile is listed")
  listed.pop()
  if listed.is_empty() { @squares.swap_remove(square) }
}

fn remove_wedges(edit rings: Map<Point, Ring>, tile: Tile) {
  claim every point: Point, direction: Direction {
    wedge_in(rings, point, direction)
      == if rules.wedge_of(tile, point, direction) is none {
        wedge_in(old rings, point, direction)
      } else {
        none
      }
  }

  for done, corner in Corner.all {
    invariant every point: Point, direction: Direction {
      wedge_in(rings, point, direction)
        == if rules.wedge_of(tile, point, direction) is some(wedge) and Int(wedge.corner) < done {
          none
        } else {
          wedge_in(old rings, point, direction)
        }
    }

    side = tile.side(corner)
    edit around = rings.get(side.start) else panic("a laid tile's corners have rings")
    around.remove(side.direction)
    if around.is_empty() { rings.swap_remove(side.start) }
  }
}

// Lists every tile that comes within this distance of the spot, and some that don't.
pub fn Patch.tiles_near(self, spot: Spot, distance: F64) -> List<Size> {
  reach = distance + tile_reach
  low = square_at(Spot { x: spot.x - reach, y: spot.y - reach })
  high = square_at(Spot { x: spot.x + reach, y: spot.y + reach })
  var found = List<Size>()
  for column in low.column..=high.column {
    for row in low.row..=high.row {
      if @squares.get(Square { column, row }) is some(listed) { found.extend(listed) }
    }
  }

  found
}

pub fn Patch.covers(self, point: Point) -> Bool {
  require point.is_on_floor()
  claim result == any tile in @tiles { tile.covers(point) }

  prove every tile in @tiles {
    if tile.covers(point) { are_neighbors(square_of(tile), square_between(point, point)) }
  } by {
    covered_points_are_neighbors(tile, point)
  }

  @any_tile_around(square_between(point, point), tile => tile.covers(point))
}
