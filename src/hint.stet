// Finds a way to win at par that keeps as many of the player's choices as it can.
//
// The search is depth first, in a garden of its own, and tries the player's choice first at each
// depth. So it gives up one of hers only once all that could follow it has failed.
import ./challenge { Challenge }
import ./garden { Choice, Garden }
import ./tile { Edge, Shape, Tile }

// Every win at par has at least this many tiles after no choices, after one, and so on. Without
// this, the whole lawn takes half a minute. test/hints.stet and slow/hints.stet check that it loses
// no win, so run both after a change to a challenge or to the rules.
const fewest_tiles = [0, 3, 13, 99, 838]

// `to_go` includes this choice.
pub type Hint = lay(Choice, to_go: Size) | undo(choices: Size)

// Many sequences of choices make the same patch.
data Position { choices: Size, tiles: Set<Tile> }

pub type Search {
  challenge: Challenge,
  // The player's choices, and the one that her cursor offers.
  made: List<Choice>,
  offer: Choice?,
  garden: Garden,
  // What's left to try at each depth.
  untried: List<Deque<Choice>> = [],
  searched: List<Position> = [],
}
  // It never goes over par.
  claim @garden.turns.size <= @challenge.par
  claim every depth, choices in @untried { depth < @challenge.par or choices.size == 0 }

// The search's garden is a win within par, and the hint leads toward it.
spec fn Search.bears_out(self, hint: Hint) -> Bool {
  winning = @garden.turns
  @challenge.is_won(@garden) and winning.size <= @challenge.par and match hint {
    :lay(choice, to_go) => to_go > 0
      and @made.size + to_go == winning.size
      and @starts_as_made(@made.size)
      and winning[@made.size].choice == choice
    :undo(count) => count <= @made.size and @starts_as_made(@made.size - count)
  }
}

spec fn Search.starts_as_made(self, count: Int) -> Bool {
  0 <= count <= min(@made.size, @garden.turns.size)
    and every i in 0..count { @garden.turns[i].choice == @made[i] }
}

pub fn Search.new(challenge: Challenge, played: Garden, offer: Choice?) -> Search {
  claim result.challenge == challenge and result.made == played.turns.map(turn => turn.choice)

  Search { challenge, made: played.turns.map(turn => turn.choice), offer, garden: Garden.new() }
}

// Returns none if it needs more steps. Each lays one tile, or takes back one choice.
pub fn Search.advance(edit self, steps: Size) -> Hint? {
  claim @challenge == old @challenge and @made == old @made
  claim if result is some(hint) { @bears_out(hint) }

  for _ in 0..steps {
    if @step() is some(hint) { return hint }
  }

  none
}

fn Search.step(edit self) -> Hint? {
  claim @challenge == old @challenge and @made == old @made
  claim if result is some(hint) { @bears_out(hint) }

  if @garden.state is :growing(_) {
    @garden.grow()
    return none
  }

  depth = @garden.turns.size
  if @untried.size == depth {
    if @challenge.is_won(@garden) { return @hint() }
    choices = @choices_to_try()
    @untried.push(Deque.of(choices))
  }

  if @untried[depth].pop_front() is some(choice) {
    @garden.choose(choice) catch _ { panic("only choices on the rim are tried") }
  } else {
    @back_up()
  }

  none
}

// For a patch that the search has just reached, and that hasn't won.
fn Search.choices_to_try(edit self) -> List<Choice> {
  (depth, tiles) = (@garden.turns.size, @garden.patch.tiles)
  if depth >= @challenge.par or tiles.size < fewest_tiles[depth] { return [] }

  position = Position { choices: depth, tiles: Set.of(tiles) }
  if @searched.has(position) { return [] }
  @searched.push(position)
  in_order(@garden.rim(), @made.get(depth) else @offer)
}

// `first` comes first if it's on the rim, and the rest go round from its edge, thick before thin.
fn in_order(rim: [Edge], first: Choice?) -> List<Choice> {
  if first is some(choice) and rim.find(choice.edge) is some(start) {
    [choice] + both_shapes(rim[start..] + rim[..start]).filter(other => other != choice)
  } else {
    both_shapes(rim)
  }
}

fn both_shapes(edges: [Edge]) -> List<Choice> {
  edges.flat_map(edge => Shape.all.map(shape => Choice { edge, shape }))
}

fn Search.back_up(edit self) {
  _ = @untried.pop()
  depth = @garden.turns.size
  turn = @garden.turns.last() else panic("every par can be reached")

  // To choose a tile that this choice brought would force only others that it brought. So if this
  // was the last choice and settled without a win, none of those can win either.
  if depth == @challenge.par and @garden.state is :settled(_) {
    brought = Set.of(@garden.patch.tiles[turn.first_tile..])
    @untried[depth - 1].retain(choice => not brought.has(choice.edge.tile(choice.shape)))
  }

  _ = @garden.undo()
}

// Compares the player's choices with the winning ones.
fn Search.hint(self) -> Hint {
  winning = @garden.turns
  var kept = 0
  while kept < min(@made.size, winning.size) and @made[kept] == winning[kept].choice { kept += 1 }

  if kept == @made.size and kept < winning.size {
    :lay(winning[kept].choice, winning.size - kept)
  } else {
    :undo(@made.size - kept)
  }
}
