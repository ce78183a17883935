import ./helpers { Move, choice_for, garden_after, grow_fully, play, thick, thin }

test "a thick first tile forces nothing, and a thin one forces two" {
  expect garden_after([thick]).patch.tiles.size == 1
  tiles = garden_after([thin]).patch.tiles
  expect tiles.map(laid => laid.shape) == [:thin, :thick, :thick]
}

test "a choice is refused away from the rim, and while tiles are growing" {
  var garden = Garden.new()
  expect garden.choose(Choice { edge: first_edge.reversed(), shape: :thin }) fails NotOnRim {}
  garden.choose(Choice { edge: first_edge, shape: :thin })
  expect garden.choose(Choice { edge: first_edge.reversed(), shape: :thin }) fails NotOnRim {}
  expect garden.patch.tiles.size == 1 and garden.turns.size == 1
}

test "the rim is one closed walk over every open edge, and both shapes fit each" (
  moves: List<Move>,
) {
  garden = garden_after(moves)
  if garden.turns.is_empty() or garden.state is :stuck(_) { return }

  sides = Set.of(garden.patch.tiles.flat_map(laid => copy laid.sides()[..]))
  open = sides.map(side => side.reversed()).filter(edge => not sides.has(edge))
  rim = garden.rim()
  expect rim.size == open.size and Set.of(rim) == Set.of(open)
  for index, edge in rim {
    expect edge.end() == rim[(index + 1) % rim.size].start
    expect garden.patch.fillings_at(edge) is :free
  }
}

test "undo puts the whole garden back, at any point in the growth" (
  moves: List<Move>,
  last: Move,
  steps: u8?,
) {
  before = garden_after(moves, enough_tiles: 30)
  if before.state is :stuck(_) { return }

  var garden = copy before
  choice = choice_for(garden, last)
  garden.choose(choice)
  if steps is some(count) {
    for _ in 0..count { garden.grow() }
  } else {
    grow_fully(edit garden)
  }

  expect garden.undo() == choice
  expect garden.patch == before.patch and garden.turns == before.turns
  expect garden.rim() == before.rim()
}

test "there's nothing to undo in a new garden" {
  var garden = Garden.new()
  expect garden.undo() is none and garden.rim() == [first_edge]
}

test "each tile belongs to the choice that brought it" (moves: List<Move>) {
  var garden = Garden.new(), owners = List<Size>()
  for move in moves {
    if garden.state is :stuck(_) or owners.size > 50 { break }
    play(edit garden, move)
    owners.grow_to(garden.patch.tiles.size, garden.turns.size - 1)
  }

  for index, owner in owners { expect garden.turn_of(index) == owner }
  for turn in 0..garden.turns.size {
    expect garden.tiles_brought_by(turn) == owners.count(owner => owner == turn)
  }
}

test "a choice can lead to a dead end, and undo gets out of it" {
  var garden = garden_after(helpers.dead_end)
  :stuck(edge) = garden.state else panic("the garden isn't stuck")
  expect garden.patch.fillings_at(edge) is :impossible and garden.rim().is_empty()

  _ = garden.undo()
  before = garden_after(helpers.small_patch)
  expect garden.patch == before.patch and garden.rim() == before.rim()
}
