// test/pars.stet checks that no challenge can be won in fewer choices than its par.
import ./helpers { Move, choice_for, dead_end, garden_after, thin }
import ./tile { Shape }

table solution(challenge: Challenge) -> List<(u16, Shape)> {
  :first_flower => [(0, :thin), (0, :thin)]
  :border       => [(0, :thin), (0, :thin), (6, :thick)]
  :fairy_ring   => [(0, :thin), (2, :thick), (3, :thin)]
  :heart        => [(0, :thin), (0, :thin), (6, :thick), (5, :thin)]
  :two_gates    => [(0, :thin), (2, :thick), (3, :thin), (8, :thin)]
  :far_away     => [(0, :thin), (4, :thin), (21, :thin), (8, :thin)]
  :whole_lawn   => [(0, :thin), (0, :thin), (6, :thick), (5, :thin), (17, :thin)]
}

fn garden_from(moves: [(u16, Shape)]) -> Garden {
  garden_after(moves.map(((place, shape)) => Move { place, shape }), enough_tiles: 10_000)
}

test "each challenge can be won in its par, and undo takes the win back" {
  challenge = each(Challenge.all)
  var garden = garden_from(solution(challenge))
  expect garden.turns.size == challenge.par and challenge.is_won(garden)
  _ = garden.undo()
  expect not challenge.is_won(garden)
}

test "a flower is covered just when some tile covers it" (moves: List<Move>) {
  patch = garden_after(moves, enough_tiles: 50).patch
  for flower in Challenge.all.flat_map(challenge => challenge.flowers()) {
    expect patch.covers(flower) == patch.tiles.any(laid => laid.covers(flower))
  }
}

test "a dead end doesn't win" {
  garden = garden_after(dead_end)
  expect Challenge.first_flower.flowers().all(flower => garden.patch.covers(flower))
  expect not Challenge.first_flower.is_won(garden)
}

test "nothing is won while tiles are growing, whether they go on to settle or to a dead end" {
  is_doomed = each(false, true)
  moves: List<Move> = if is_doomed { copy dead_end[..] } else { [thin, thin] }
  var garden = garden_after(moves[..moves.size - 1]), was_covered = false
  garden.choose(choice_for(garden, moves[moves.size - 1]))
  while garden.state is :growing(_) {
    was_covered = Challenge.first_flower.flowers().all(flower => garden.patch.covers(flower))
    expect not Challenge.first_flower.is_won(garden)
    garden.grow()
  }

  expect was_covered and Challenge.first_flower.is_won(garden) == not is_doomed
}
