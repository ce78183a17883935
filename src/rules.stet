// The rules of the floor, stated on a plain list of tiles. Only claims use these, so they know
// nothing of the rings and squares that make a patch fast.
import ./plane { Direction, Point }
import ./ring { Wedge, closed_rings }
import ./tile { Corner, Edge, Shape, Tile, opposite }

part proofs/rules

// The tile's corner at this point, if the side that starts there runs in this direction.
pub spec fn wedge_of(tile: Tile, point: Point, direction: Direction) -> Wedge? {
  if starts_at(tile, :head, point, direction) { return Wedge { shape: tile.shape, corner: :head } }
  if starts_at(tile, :right, point, direction) {
    return Wedge { shape: tile.shape, corner: :right }
  }

  if starts_at(tile, :tail, point, direction) { return Wedge { shape: tile.shape, corner: :tail } }
  if starts_at(tile, :left, point, direction) { return Wedge { shape: tile.shape, corner: :left } }
  none
}

pub spec fn starts_at(tile: Tile, corner: Corner, point: Point, direction: Direction) -> Bool {
  tile.side(corner).start == point and tile.side(corner).direction == direction
}

pub spec fn wedge_among(tiles: [Tile], point: Point, direction: Direction) -> Wedge? {
  last = tiles.last() else return none
  wedge_of(last, point, direction) else wedge_among(tiles[..tiles.size - 1], point, direction)
}

// The wedge's place is free, and it's part of a Penrose corner along with all that's there already.
pub spec fn can_close(tiles: [Tile], point: Point, direction: Direction, wedge: Wedge) -> Bool {
  wedge_among(tiles, point, direction) is none and any closed in closed_rings {
    closed.wedges[direction] == wedge and every other: Direction {
      wedge_among(tiles, point, other) is none
        or wedge_among(tiles, point, other) == closed.wedges[other]
    }
  }
}

pub spec fn corners_close(tiles: [Tile], tile: Tile) -> Bool {
  every corner: Corner {
    can_close(tiles, tile.side(corner).start, tile.side(corner).direction, Wedge {
      shape: tile.shape,
      corner,
    })
  }
}

// The matching rules.
pub spec fn is_legal(tiles: [Tile], tile: Tile) -> Bool {
  corners_close(tiles, tile) and every laid in tiles { not laid.overlaps(tile) }
}

// Each tile was legal when it was laid.
pub spec fn follows_rules(tiles: [Tile]) -> Bool {
  last = tiles.last() else return true
  follows_rules(tiles[..tiles.size - 1]) and is_legal(tiles[..tiles.size - 1], last)
}

// Wherever the tiles share an edge, they draw the same arrow on it.
pub spec fn marks_match(first: Tile, second: Tile) -> Bool {
  every ours: Corner, theirs: Corner { edges_match(first.side(ours), second.side(theirs)) }
}

spec fn edges_match(first: Edge, second: Edge) -> Bool {
  if second.start == first.end() and second.end() == first.start {
    second.mark == opposite(first.mark)
  } else {
    true
  }
}

pub spec fn fills(tile: Tile, edge: Edge) -> Bool {
  wedge_of(tile, edge.start, edge.direction) is not none
}

// Some tile lies on the left of this edge.
pub spec fn is_covered(tiles: [Tile], edge: Edge) -> Bool {
  wedge_among(tiles, edge.start, edge.direction) is not none
}

// Some tile lies on the right of this edge, and has its mark.
pub spec fn borders(tiles: [Tile], edge: Edge) -> Bool {
  any tile in tiles { is_beside(tile, edge) }
}

pub spec fn is_beside(tile: Tile, edge: Edge) -> Bool {
  opaque
  any corner: Corner { tile.side(corner).reversed() == edge }
}

// There's a gap along this edge.
pub spec fn is_open(tiles: [Tile], edge: Edge) -> Bool {
  borders(tiles, edge) and not is_covered(tiles, edge)
}

// The tile is legal along this edge, and the other shape isn't.
pub spec fn forces(tiles: [Tile], edge: Edge, tile: Tile) -> Bool {
  other: Shape = if tile.shape is :thick { :thin } else { :thick }
  tile == edge.tile(tile.shape)
    and fills(tile, edge)
    and is_legal(tiles, tile)
    and not is_legal(tiles, edge.tile(other))
}

pub spec fn allows_both(tiles: [Tile], edge: Edge) -> Bool {
  is_legal(tiles, edge.tile(:thick)) and is_legal(tiles, edge.tile(:thin))
}

pub spec fn allows_neither(tiles: [Tile], edge: Edge) -> Bool {
  not is_legal(tiles, edge.tile(:thick)) and not is_legal(tiles, edge.tile(:thin))
}
