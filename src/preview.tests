import ./challenge { Challenge }
import ./helpers {
  Move, choice_for, dead_end, doomed_move, garden_after, grow_fully, preview_of, small_patch,
}
import ./tile { Shape }

fn expect_true_preview(before: Garden, choice: Choice) {
  preview = preview_of(before, choice)
  var after = copy before
  after.choose(choice)
  grow_fully(edit after)
  expect preview.forced() == after.patch.tiles[before.patch.tiles.size + 1..]
  if after.state is :stuck(edge) {
    expect preview.outlook is :dead_end(foreseen) and foreseen == edge
  } else {
    expect preview.outlook is :settles
  }

  flowers = Challenge.all.flat_map(challenge => challenge.flowers())
  expect preview.count_covered(before.patch, flowers)
    == flowers.count(flower => after.patch.covers(flower))
}

test "a preview has just the tiles that the choice brings" (moves: List<Move>, last: Move) {
  garden = garden_after(moves, enough_tiles: 20)
  if garden.state is :settled(_) { expect_true_preview(garden, choice_for(garden, last)) }
}

test "so has the preview of each choice on a rim, even one that leads to a dead end" {
  set_time_limit(120s)
  garden = garden_after(small_patch)
  for edge in garden.rim() {
    for shape in Shape.all { expect_true_preview(garden, Choice { edge, shape }) }
  }

  expect preview_of(garden, choice_for(garden, doomed_move)).outlook is :dead_end(_)
}

test "a preview stops short only if there are more tiles than its limit" {
  made = each(2, 3)
  garden = garden_after(dead_end[..made])
  choice = choice_for(garden, dead_end[made])
  whole = preview_of(garden, choice)
  count = whole.forced().size
  expect preview_of(garden, choice, count).outlook == whole.outlook

  limit = each(0, 1, count - 1)
  short = preview_of(garden, choice, limit)
  expect short.outlook is :too_far and short.forced() == whole.forced()[..limit]
}
