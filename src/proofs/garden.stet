// Each change to a garden keeps its lists of gaps true.
part of garden

spec fn left_at(leaving: Map<Point, List<Edge>>, point: Point) -> [Edge] {
  if leaving.get(point) is some(edges) { edges } else { [] }
}

// Each edge has been put in order, or is waiting at its start.
spec fn is_split(edges: [Edge], ordered: [Edge], leaving: Map<Point, List<Edge>>) -> Bool {
  (every edge in edges { ordered.has(edge) or left_at(leaving, edge.start).has(edge) })
    and (every edge in ordered { edges.has(edge) })
    and every point: Point {
      every edge in left_at(leaving, point) { edges.has(edge) }
    }
}

pub proof fn still_tracks(tiles: [Tile], gap: Edge, forced: Tile, before: Growth, after: Growth) {
  require forced.head.is_on_floor(), rules.fills(forced, gap)
  require before.touches(tiles), before.has_gaps_besides(tiles, gap)
  require after.is_stale,
    every edge: Edge {
      after.has(edge) == (before.has(edge) or rules.is_beside(forced, edge))
    }

  claim after.tracks(tiles + [forced])

  tile.sides_never_overflow(forced)
  prove every edge: Edge {
    if rules.is_open(tiles + [forced], edge) { after.has(edge) }
  } by {
    rules.gap_after_laying(tiles, forced, edge)
  }

  prove every edge: Edge {
    if after.has(edge) {
      rules.borders(tiles + [forced], edge) or rules.is_covered(tiles + [forced], edge)
    }
  } by {
    rules.gap_after_laying(tiles, forced, edge)
  }
}

// A change after a turn's first tile leaves the tiles before that turn alone.
proof fn earlier_rims_stay(turns: [Turn], before: [Tile], after: [Tile], kept: Int) {
  require 0 <= kept <= min(before.size, after.size), before[..kept] == after[..kept]
  require remember_rims(turns, before), every turn in turns { turn.first_tile <= kept }
  claim remember_rims(turns, after)

  prove every turn in turns { is_rim(after[..turn.first_tile], turn.rim_before) } by {
    prove before[..turn.first_tile] == after[..turn.first_tile]
  }
}

proof fn new_turn_remembers(turns: [Turn], tiles: [Tile], turn: Turn, chosen: Tile) {
  require remember_rims(turns, tiles), turn.first_tile == tiles.size, is_rim(tiles, turn.rim_before)
  claim remember_rims(turns + [turn], tiles + [chosen])

  prove remember_rims(turns + [turn], tiles)

  earlier_rims_stay(turns + [turn], tiles, tiles + [chosen], tiles.size)
}

pub proof fn starts_tracking(tiles: [Tile], rim: [Edge], gap: Edge, chosen: Tile, growth: Growth) {
  require is_rim(tiles, rim), rim.has(gap), chosen.head.is_on_floor(), rules.fills(chosen, gap)
  require growth.is_stale,
    every edge: Edge {
      growth.has(edge) == (rim.has(edge) or rules.is_beside(chosen, edge))
    }

  claim growth.tracks(tiles + [chosen])

  tile.sides_never_overflow(chosen)
  prove every edge: Edge {
    if rules.is_open(tiles + [chosen], edge) { growth.has(edge) }
  } by {
    rules.gap_after_laying(tiles, chosen, edge)
  }

  prove every edge: Edge {
    if growth.has(edge) {
      rules.borders(tiles + [chosen], edge) or rules.is_covered(tiles + [chosen], edge)
    }
  }
}

proof fn reordered_rim(tiles: [Tile], rim: [Edge], ordered: [Edge]) {
  require not tiles.is_empty(),
    is_rim(tiles, rim),
    every edge: Edge { ordered.has(edge) == rim.has(edge) }
  claim is_rim(tiles, ordered)
}
