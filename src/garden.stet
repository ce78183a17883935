// A patch together with the choices that made it: choosing, growing what's forced, and undoing.
import ./patch { Patch }
import ./plane { Point, origin }
import ./tile { Edge, Shape, Tile }

// Where the first tile goes.
const opening = Edge { start: origin, direction: 0, mark: :double_backward }

pub data Choice { edge: Edge, shape: Shape }

// The chosen tile is at `first_tile` in the patch, and the tiles that it forced come straight
// after.
pub data Turn { choice: Choice, first_tile: Size, rim_before: List<Edge> }

pub type State =
  // Nothing more is forced. The rim is every open edge, in clockwise order around the patch.
  | settled(rim: List<Edge>)
  | growing(Growth)
  // Neither shape fits this edge, so the last choice has to be undone.
  | stuck(Edge)

// Every open edge is in one of these lists.
pub type Growth {
  unchecked: Deque<Edge>,
  // Both shapes fitted these edges when they were checked.
  free: List<Edge>,
  // Whether a tile has been laid since the first of `free` was checked.
  is_stale: Bool,
}

pub type Garden {
  pub readonly patch: Patch,
  pub readonly turns: List<Turn>,
  pub readonly state: State,
}
  claim every turn in @turns { turn.first_tile < @patch.tiles.size }
  claim every i in 0..@turns.size {
    every j in 0..i { @turns[j].first_tile < @turns[i].first_tile }
  }

pub fn Garden.new() -> Garden {
  Garden { patch: Patch.new(), turns: [], state: :settled([opening]) }
}

// The edges where a tile can be chosen now.
pub fn Garden.rim(self) -> [Edge] {
  if @state is :settled(rim) { rim } else { [] }
}

pub data NotOnRim {}

// Lays the chosen tile. Call `grow` for the ones that it forces.
pub fn Garden.choose(edit self, choice: Choice) {
  claim succeeds == (old self).rim().has(choice.edge)
  claim if fails { identical(self, old self) }
  claim if succeeds {
    @patch.tiles == old @patch.tiles + [choice.edge.tile(choice.shape)]
      and @turns
        == old @turns
          + [Turn { choice, first_tile: old @patch.tiles.size, rim_before: (old self).rim() }]
  }

  if not @rim().has(choice.edge) { fail NotOnRim {} }

  chosen = choice.edge.tile(choice.shape)
  rim = copy @rim()
  @turns.push(Turn { choice, first_tile: @patch.tiles.size, rim_before: rim })
  @patch.lay(chosen)
  @state = :growing(Growth { unchecked: Deque.of(edges_around(chosen)), free: rim, is_stale: true })
}

fn edges_around(tile: Tile) -> List<Edge> { tile.sides().map(side => side.reversed()) }

// Lays the next forced tile. If there's none, the garden settles or is stuck.
pub fn Garden.grow(edit self) {
  claim @turns == old @turns
  claim @patch.tiles == old @patch.tiles or any edge: Edge, tile: Tile {
    (old @patch).forces(edge, tile) and @patch.tiles == old @patch.tiles + [tile]
  }

  :growing(growth) = edit @state else return
  match growth.next(@patch) {
    :forced(_, forced) => {
      @patch.lay(forced)
      for edge in edges_around(forced) { growth.unchecked.push_back(edge) }
      growth.is_stale = true
    }
    :impossible(edge) => @state = :stuck(edge)
    :all_free => @state = :settled(in_walking_order(growth.free))
  }
}

type Finding = forced(Edge, Tile) | impossible(Edge) | all_free

// A new tile can force one on an edge that it doesn't touch, so the free edges are all checked
// again until a whole round finds nothing.
fn Growth.next(edit self, patch: Patch) -> Finding {
  claim if result is :forced(edge, tile) { patch.forces(edge, tile) }

  loop {
    edge = @unchecked.pop_front() else {
      if not @is_stale { return :all_free }
      @unchecked = Deque.of(replace(edit @free, []))
      @is_stale = false
      continue
    }

    match patch.gap_at(edge) {
      :covered => {}
      :free => @free.push(edge)
      :forced(forced) => return :forced(edge, forced)
      :impossible => return :impossible(edge)
    }
  }
}

// Puts each edge after the one that leads to it. The edges of a hole would make a loop of their
// own.
fn in_walking_order(edges: [Edge]) -> List<Edge> {
  var leaving = Map<Point, List<Edge>>(), ordered = List<Edge>()
  for edge in edges { leaving.get_or_insert(edge.start, []).push(edge) }
  for first in edges {
    var at = first.start
    while leaving.get_or_insert(at, []).pop() is some(edge) {
      ordered.push(edge)
      at = edge.end()
    }
  }

  ordered
}

// Takes back the last choice and its forced tiles, even if they're still growing.
pub fn Garden.undo(edit self) -> Choice? {
  claim if (old @turns).last() is some(turn) {
    result == turn.choice
      and @patch.tiles == (old @patch.tiles)[..turn.first_tile]
      and @turns == (old @turns)[..(old @turns).size - 1]
      and @rim() == turn.rim_before
  } else {
    result is none and identical(self, old self)
  }

  turn = try @turns.pop()
  @patch.truncate(turn.first_tile)
  @state = :settled(turn.rim_before)
  turn.choice
}

// Returns the position in `turns` of the choice that brought this tile.
pub fn Garden.turn_of(self, tile_index: Size) -> Size {
  require tile_index < @patch.tiles.size

  @turns.partition_point(turn => turn.first_tile <= tile_index) - 1
}

// The chosen tile counts too.
pub fn Garden.tiles_brought_by(self, turn: Size) -> Size {
  require turn < @turns.size

  (@turns.get(turn + 1)?.first_tile else @patch.tiles.size) - @turns[turn].first_tile
}
