// A finished preview has exactly the tiles that its choice then brings.
part of preview

// A preview that has gone too far has stopped following the growth.
spec fn Preview.is_at(self, stage: Stage) -> Bool {
  tiles = @from.patch.tiles + @extra.tiles
  match @outlook {
    :looking(growth) => stage == growth.stage(tiles)
    :settles => stage == :settled(tiles)
    :dead_end(gap) => stage == :stuck(tiles, gap)
    :too_far => stage is :growing(grown, _, _, _)
      and grown.size == tiles.size + 1
      and grown[..tiles.size] == tiles
  }
}

// Nothing calls this. It previews any choice in any garden, and then makes that choice and lets it
// grow for as many steps.
pub fn comes_true(before: Garden, choice: Choice, limit: Size) -> ProofOnly<Bool> {
  proved require before.rim().has(choice.edge)
  claim succeeds and result

  var ahead = Preview.new(before, choice, limit), after = before
  after.choose(choice)
  while not ahead.is_finished() {
    invariant identical(ahead.from, before)
      and ahead.max_forced == limit
      and ahead.is_at(after.stage())

    proof if ahead.outlook is :looking(beside) and after.state is :growing(within) {
      gardens.stops_agree(beside, before.patch, ahead.extra, within, after.patch)
    }

    ahead.grow(before.patch)
    after.grow()
  }

  spec shown = before.patch.tiles + ahead.extra.tiles
  proof_only(
    match ahead.outlook {
      :looking(_) => false
      :settles => after.state is :settled(_) and after.patch.tiles == shown
      :dead_end(gap) => after.state is :stuck(met) and met == gap and after.patch.tiles == shown
      :too_far => ahead.extra.tiles.size == limit + 1
        and after.patch.tiles.size > shown.size
        and after.patch.tiles[..shown.size] == shown
    }
  )
}
