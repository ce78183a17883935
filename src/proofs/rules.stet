// The check of a tile's corners is enough to make the arrows on its edges match.
part of rules

import ../plane { turned }

// A tile's wedges are never hidden by a later tile's.
proof fn wedges_stay(tiles: [Tile], index: Int, corner: Corner) {
  require follows_rules(tiles), 0 <= index < tiles.size, tiles[index].head.is_on_floor()
  claim wedge_among(tiles, tiles[index].side(corner).start, tiles[index].side(corner).direction)
    == Wedge { shape: tiles[index].shape, corner }

  if index < tiles.size - 1 { wedges_stay(tiles[..tiles.size - 1], index, corner) }
}

// Where one tile's side ends and a neighbor's begins, their wedges are next to each other.
proof fn wedges_adjoin(laid: Tile, theirs: Corner, ours: Edge) {
  require laid.head.is_on_floor(), ours.start.is_near_floor()
  require ours.start == laid.side(theirs).end(), ours.end() == laid.side(theirs).start
  claim laid.side(ring.after(theirs)).start == ours.start
  claim turned(laid.side(ring.after(theirs)).direction, laid.shape.angle_at(ring.after(theirs)))
    == ours.direction

  prove ours.direction == turned(laid.side(theirs).direction, 5)
}

proof fn legal_side_matches(tiles: [Tile], index: Int, theirs: Corner, added: Tile, ours: Corner) {
  require follows_rules(tiles), corners_close(tiles, added), 0 <= index < tiles.size
  require tiles[index].head.is_on_floor(), added.head.is_on_floor()
  claim edges_match(tiles[index].side(theirs), added.side(ours))

  laid = tiles[index]
  side = added.side(ours)
  if side.start == laid.side(theirs).end() and side.end() == laid.side(theirs).start {
    next = ring.after(theirs)
    wedges_adjoin(laid, theirs, side)
    wedges_stay(tiles, index, next)
    prove can_close(tiles, side.start, side.direction, Wedge { shape: added.shape, corner: ours })
    prove every closed in closed_rings {
      if closed.wedges[side.direction] == Wedge { shape: added.shape, corner: ours }
          and closed.wedges[laid.side(next).direction]
            == Wedge { shape: laid.shape, corner: next } {
        side.mark == opposite(laid.side(theirs).mark)
      }
    } by {
      ring.neighbors_match(closed, laid.side(next).direction, laid.shape, theirs, Wedge {
        shape: added.shape,
        corner: ours,
      })
    }
  }
}

pub proof fn legal_tile_matches(tiles: [Tile], added: Tile) {
  require follows_rules(tiles), is_legal(tiles, added)
  require added.head.is_on_floor(), every laid in tiles { laid.head.is_on_floor() }
  claim every index in 0..tiles.size { marks_match(tiles[index], added) } by {
    prove every theirs: Corner, ours: Corner {
      edges_match(tiles[index].side(theirs), added.side(ours))
    } by {
      legal_side_matches(tiles, index, theirs, added, ours)
    }
  }
}

pub proof fn any_first_tile_is_legal(first: Tile) {
  require first.head.is_on_floor()
  claim is_legal([], first)

  prove every corner: Corner {
    can_close([], first.side(corner).start, first.side(corner).direction, Wedge {
      shape: first.shape,
      corner,
    })
  } by {
    ring.a_lone_wedge_closes(first.side(corner).direction, Wedge { shape: first.shape, corner })
  }
}

pub proof fn gap_after_laying(tiles: [Tile], added: Tile, edge: Edge) {
  claim borders(tiles + [added], edge) == (borders(tiles, edge) or is_beside(added, edge))
  claim is_covered(tiles + [added], edge) == (is_covered(tiles, edge) or fills(added, edge))
}

pub proof fn tile_fills_its_edge(edge: Edge, shape: Shape) {
  require edge.tile(shape).head.is_on_floor()
  claim fills(edge.tile(shape), edge)

  tile.sides_never_overflow(edge.tile(shape))
  prove edge.tile(shape).sides().has(edge)
}

pub proof fn wedges_of_both(tiles: [Tile], extra: [Tile]) {
  claim every point: Point, direction: Direction {
    wedge_among(tiles + extra, point, direction)
      == (wedge_among(extra, point, direction) else wedge_among(tiles, point, direction))
  }

  if extra.size > 0 { wedges_of_both(tiles, extra[..extra.size - 1]) }
}

// Fewer tiles never make a tile illegal.
pub proof fn legal_among_extra(tiles: [Tile], extra: [Tile], added: Tile) {
  require is_legal(tiles + extra, added)
  claim is_legal(extra, added)

  wedges_of_both(tiles, extra)
}
