// A patch together with the choices that made it: choosing, growing what's forced, and undoing.
import ./patch { Fillings, Patch }
import ./plane { Point, origin }
import ./rules
import ./tile { Edge, Shape, Tile }

part proofs/garden, proofs/stages

// Where the first tile goes.
const first_edge = Edge { start: origin, direction: 0, mark: :double_backward }

pub data Choice { edge: Edge, shape: Shape }

// The chosen tile is at `first_tile` in the patch, and the tiles that it forced come straight
// after.
pub data Turn { choice: Choice, first_tile: Size, rim_before: List<Edge> }

pub type State =
  // Nothing more is forced. The rim is every open edge, in clockwise order around the patch.
  | settled(rim: List<Edge>)
  | growing(Growth)
  // Neither shape fits this edge, so the last choice has to be undone.
  | stuck(Edge)

// Every open edge is in one of these lists.
pub type Growth {
  unchecked: Deque<Edge>,
  // Both shapes fitted these edges when they were checked.
  free: List<Edge>,
  // Whether a tile has been laid since the first of `free` was checked.
  is_stale: Bool,
}

pub type Garden {
  pub readonly patch: Patch,
  pub readonly turns: List<Turn>,
  pub readonly state: State,
}
  claim every turn in @turns { turn.first_tile < @patch.tiles.size }
  claim every i in 0..@turns.size {
    every j in 0..i { @turns[j].first_tile < @turns[i].first_tile }
  }
  // Every tile belongs to a choice, and each choice's first tile is the one that was chosen.
  claim if @turns.first() is some(turn) { turn.first_tile == 0 } else { @patch.tiles.is_empty() }
  claim every turn in @turns {
    @patch.tiles[turn.first_tile] == turn.choice.edge.tile(turn.choice.shape)
  }
  // The state tells the truth about the gaps, and so will the one that an undo brings back.
  claim match @state {
    :settled(rim) => is_rim(@patch.tiles, rim)
    :growing(growth) => growth.tracks(@patch.tiles)
    :stuck(edge) => rules.is_open(@patch.tiles, edge) and rules.allows_neither(@patch.tiles, edge)
  }
  claim remember_rims(@turns, @patch.tiles)

// The rim has every gap and nothing else, and each gap can take either shape. So none is forced.
spec fn is_rim(tiles: [Tile], rim: [Edge]) -> Bool {
  (every edge in rim { rules.allows_both(tiles, edge) })
    and if tiles.is_empty() {
      rim == [first_edge]
    } else {
      every edge: Edge { rim.has(edge) == rules.is_open(tiles, edge) }
    }
}

spec fn remember_rims(turns: [Turn], tiles: [Tile]) -> Bool {
  every turn in turns {
    turn.first_tile <= tiles.size and is_rim(tiles[..turn.first_tile], turn.rim_before)
  }
}

// The lists have every gap, and the free ones can take either shape unless that's stale.
pub spec fn Growth.tracks(self, tiles: [Tile]) -> Bool {
  not tiles.is_empty()
    and @touches(tiles)
    and (every edge: Edge {
      if rules.is_open(tiles, edge) { @has(edge) }
    })
    and (@is_stale or every edge in @free {
      rules.is_open(tiles, edge) and rules.allows_both(tiles, edge)
    })
}

spec fn Growth.has(self, edge: Edge) -> Bool { @unchecked.items().has(edge) or @free.has(edge) }

// Each listed edge is a gap, or has been filled.
spec fn Growth.touches(self, tiles: [Tile]) -> Bool {
  opaque
  every edge: Edge {
    if @has(edge) { rules.borders(tiles, edge) or rules.is_covered(tiles, edge) }
  }
}

spec fn Growth.has_gaps_besides(self, tiles: [Tile], gap: Edge) -> Bool {
  opaque
  every edge: Edge {
    if rules.is_open(tiles, edge) { edge == gap or @has(edge) }
  }
}

pub fn Garden.new() -> Garden {
  claim result.patch.tiles.is_empty() and result.turns.is_empty()

  proof rules.any_first_tile_is_legal(first_edge.tile(:thick))
  proof rules.any_first_tile_is_legal(first_edge.tile(:thin))
  Garden { patch: Patch.new(), turns: [], state: :settled([first_edge]) }
}

// The edges where a tile can be chosen now.
pub fn Garden.rim(self) -> [Edge] {
  if @state is :settled(rim) { rim } else { [] }
}

pub data NotOnRim {}

// Lays the chosen tile. Call `grow` for the ones that it forces.
pub fn Garden.choose(edit self, choice: Choice) {
  claim succeeds == (old self).rim().has(choice.edge)
  claim if fails { identical(self, old self) }
  claim if succeeds {
    @patch.tiles == old @patch.tiles + [choice.edge.tile(choice.shape)]
      and @turns
        == old @turns
          + [Turn { choice, first_tile: old @patch.tiles.size, rim_before: (old self).rim() }]
  }

  claim if succeeds {
    @stage() == first_stage(old @patch.tiles, (old self).rim(), choice.edge.tile(choice.shape))
  }

  if not @rim().has(choice.edge) { fail NotOnRim {} }

  chosen = choice.edge.tile(choice.shape)
  rim = copy @rim()
  @turns.push(Turn { choice, first_tile: @patch.tiles.size, rim_before: rim })
  spec turn = @turns[@turns.size - 1]
  @patch.lay(chosen)
  proof rules.tile_fills_its_edge(choice.edge, choice.shape)
  proof new_turn_remembers(old @turns, old @patch.tiles, turn, chosen)
  prove remember_rims(@turns, @patch.tiles)
  @state = :growing(Growth.new(rim, chosen))
  proof if @state is :growing(growth) {
    starts_tracking(old @patch.tiles, (old self).rim(), choice.edge, chosen, growth)
  }
}

// For a tile that has just been chosen on this rim.
pub fn Growth.new(take rim: List<Edge>, chosen: Tile) -> Growth {
  Growth { unchecked: Deque.of(edges_around(chosen)), free: rim, is_stale: true }
}

fn edges_around(tile: Tile) -> List<Edge> {
  claim every edge: Edge { result.has(edge) == rules.is_beside(tile, edge) }

  tile.sides().map(side => side.reversed())
}

// Lays the next forced tile. If there's none, the garden settles or is stuck.
pub fn Garden.grow(edit self) {
  claim @turns == old @turns
  claim if old @state is :growing(growth) {
    growth.next_stop(old @patch, Patch.new()) is some(stop)
      and @stage() == stop.stage(old @patch.tiles)
  }

  claim if old @state is not :growing(_) { identical(self, old self) }
  claim if old @state is :growing(_) and @state is :growing(_) {
    any edge: Edge, tile: Tile {
      rules.is_open(old @patch.tiles, edge)
        and rules.forces(old @patch.tiles, edge, tile)
        and @patch.tiles == old @patch.tiles + [tile]
    }
  } else {
    @patch.tiles == old @patch.tiles
  }

  :growing(growth) = edit @state else return
  prove @patch.tiles + Patch.new().tiles == @patch.tiles
  match growth.next(@patch) {
    :forced(gap, forced) => {
      spec before = growth
      @patch.lay(forced)
      growth.add_edges_around(forced)
      proof still_tracks(old @patch.tiles, gap, forced, before, growth)
      proof earlier_rims_stay(@turns, old @patch.tiles, @patch.tiles, old @patch.tiles.size)
    }
    :impossible(edge) => @state = :stuck(edge)
    :all_free => {
      rim = in_walking_order(growth.free)
      proof reordered_rim(@patch.tiles, growth.free, rim)
      @state = :settled(rim)
    }
  }
}

pub fn Growth.add_edges_around(edit self, laid: Tile) {
  claim @is_stale and every edge: Edge {
    @has(edge) == ((old self).has(edge) or rules.is_beside(laid, edge))
  }

  claim @unchecked.items() == (old @unchecked).items() + edges_around(laid) and @free == old @free

  for edge in edges_around(laid) { @unchecked.push_back(edge) }

  @is_stale = true
}

pub type Finding = forced(Edge, Tile) | impossible(Edge) | all_free

// A new tile can force one on an edge that it doesn't touch, so the free edges are all checked
// again until a whole round finds nothing. The `extra` tiles count as if they were in the patch.
pub fn Growth.next(edit self, patch: Patch, extra: Patch = Patch.new()) -> Finding {
  spec tiles = patch.tiles + extra.tiles
  proved require @tracks(tiles)
  claim if result is :forced(gap, tile) {
    rules.is_open(tiles, gap) and rules.forces(tiles, gap, tile)
  }

  claim if result is :forced(gap, _) { @touches(tiles) and @has_gaps_besides(tiles, gap) }
  claim if result is :impossible(gap) {
    rules.is_open(tiles, gap) and rules.allows_neither(tiles, gap)
  }

  claim if result is :all_free { is_rim(tiles, @free) }
  claim (old self).next_stop(patch, extra)
    == Stop { finding: result, unchecked: @unchecked.items(), free: @free }

  loop {
    invariant @tracks(tiles)
    invariant @next_stop(patch, extra) == (old self).next_stop(patch, extra)

    spec waiting = @unchecked.items()
    edge = @unchecked.pop_front() else {
      prove waiting.is_empty()
      if not @is_stale { return :all_free }
      @unchecked = Deque.of(replace(edit @free, []))
      @is_stale = false
      continue
    }

    prove waiting.size > 0 and edge == waiting[0] and @unchecked.items() == waiting[1..]
    prove @touches(tiles) and @has_gaps_besides(tiles, edge)
    spec checking = round(patch, extra, waiting, @free)
    spec found = known_fillings(patch, extra, edge)
    prove if found is some(:covered) { checking == round(patch, extra, waiting[1..], @free) }
    prove if found is some(:free) {
      checking == round(patch, extra, waiting[1..], @free + [edge])
    }

    match patch.fillings_at(edge, extra) {
      :covered => {}
      :free => @free.push(edge)
      :forced(forced) => return :forced(edge, forced)
      :impossible => return :impossible(edge)
    }
  }
}

// Puts each edge after the one that leads to it. The edges of a hole would make a loop of their
// own.
fn in_walking_order(edges: [Edge]) -> List<Edge> {
  claim every edge: Edge { result.has(edge) == edges.has(edge) }

  var leaving = Map<Point, List<Edge>>(), ordered = List<Edge>()
  for done, edge in edges {
    invariant every point: Point {
      left_at(leaving, point) == edges[..done].filter(listed => listed.start == point)
    }

    leaving.get_or_insert(edge.start, []).push(edge)
  }

  for done, first in edges {
    invariant is_split(edges, ordered, leaving)
    invariant every point: Point {
      left_at(leaving, point).size <= edges[done..].count(listed => listed.start == point)
    }

    var at = first.start
    while leaving.get_or_insert(at, []).pop() is some(edge) {
      invariant is_split(edges, ordered, leaving)
      invariant every point: Point {
        left_at(leaving, point).size
          <= edges[done + 1..].count(listed => listed.start == point)
            + if point == first.start and at == point { 1 } else { 0 }
      }

      ordered.push(edge)
      at = edge.end()
    }
  }

  ordered
}

// Takes back the last choice and its forced tiles, even if they're still growing.
pub fn Garden.undo(edit self) -> Choice? {
  claim if (old @turns).last() is some(turn) {
    result == turn.choice
      and @patch.tiles == (old @patch.tiles)[..turn.first_tile]
      and @turns == (old @turns)[..(old @turns).size - 1]
      and @rim() == turn.rim_before
  } else {
    result is none and identical(self, old self)
  }

  turn = try @turns.pop()
  @patch.truncate(turn.first_tile)
  prove every earlier in @turns { earlier.first_tile < turn.first_tile }
  prove remember_rims(@turns, old @patch.tiles)
  proof earlier_rims_stay(@turns, old @patch.tiles, @patch.tiles, turn.first_tile)
  prove is_rim((old @patch.tiles)[..turn.first_tile], turn.rim_before)
  @state = :settled(turn.rim_before)
  turn.choice
}

// Returns the position in `turns` of the choice that brought this tile.
pub fn Garden.turn_of(self, tile_index: Size) -> Size {
  require tile_index < @patch.tiles.size
  claim result < @turns.size and @turns[result].first_tile <= tile_index
  claim every later in result + 1..@turns.size { tile_index < @turns[later].first_tile }

  @turns.partition_point(turn => turn.first_tile <= tile_index) - 1
}

// The chosen tile counts too.
pub fn Garden.tiles_brought_by(self, turn: Size) -> Size {
  require turn < @turns.size

  (@turns.get(turn + 1)?.first_tile else @patch.tiles.size) - @turns[turn].first_tile
}
