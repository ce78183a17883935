// The exact course of a growth. A garden and a preview each claim to follow it, which is why they
// agree even on the way to a dead end, where the order of the gaps matters.
part of garden

pub spec type Stage =
  | growing(tiles: List<Tile>, unchecked: List<Edge>, free: List<Edge>, is_stale: Bool)
  | settled(tiles: List<Tile>)
  | stuck(tiles: List<Tile>, gap: Edge)

pub spec fn first_stage(tiles: [Tile], rim: [Edge], chosen: Tile) -> Stage {
  :growing(tiles + [chosen], edges_around(chosen), rim, true)
}

pub spec fn Growth.stage(self, tiles: [Tile]) -> Stage {
  :growing(tiles, @unchecked.items(), @free, @is_stale)
}

pub spec fn Garden.stage(self) -> Stage {
  match @state {
    :growing(growth) => growth.stage(@patch.tiles)
    :settled(_) => :settled(@patch.tiles)
    :stuck(gap) => :stuck(@patch.tiles, gap)
  }
}

// Where the checking of gaps stops.
pub spec data Stop { finding: Finding, unchecked: List<Edge>, free: List<Edge> }

pub spec fn Stop.stage(self, tiles: [Tile]) -> Stage {
  match @finding {
    :forced(_, forced) => :growing(tiles + [forced], @unchecked + edges_around(forced), @free, true)
    :impossible(gap) => :stuck(tiles, gap)
    :all_free => :settled(tiles)
  }
}

// To a proof, this is none if the call panics.
fn known_fillings(laid: Patch, extra: Patch, edge: Edge) -> Fillings? {
  laid.fillings_at(edge, extra)
}

spec fn round(laid: Patch, extra: Patch, unchecked: [Edge], free: [Edge]) -> Stop? {
  edge = unchecked.first() else return Stop { finding: :all_free, unchecked, free }
  rest = unchecked[1..]
  match try known_fillings(laid, extra, edge) {
    :covered => round(laid, extra, rest, free)
    :free => round(laid, extra, rest, free + [edge])
    :forced(forced) => Stop { finding: :forced(edge, forced), unchecked: rest, free }
    :impossible => Stop { finding: :impossible(edge), unchecked: rest, free }
  }
}

pub spec fn Growth.next_stop(self, laid: Patch, extra: Patch) -> Stop? {
  first = try round(laid, extra, @unchecked.items(), @free)
  if @is_stale and first.finding is :all_free { round(laid, extra, first.free, []) } else { first }
}

proof fn rounds_agree(laid: Patch, extra: Patch, whole: Patch, unchecked: [Edge], free: [Edge]) {
  require whole.tiles == laid.tiles + extra.tiles
  claim if round(laid, extra, unchecked, free) is some(ours)
      and round(whole, Patch.new(), unchecked, free) is some(theirs) {
    ours == theirs
  }

  if unchecked.size > 0 {
    rounds_agree(laid, extra, whole, unchecked[1..], free)
    rounds_agree(laid, extra, whole, unchecked[1..], free + [unchecked[0]])
  }
}

// It makes no difference whether tiles are in the patch or beside it.
pub proof fn stops_agree(beside: Growth, laid: Patch, extra: Patch, within: Growth, whole: Patch) {
  require beside.stage(laid.tiles + extra.tiles) == within.stage(whole.tiles)
  claim if beside.next_stop(laid, extra) is some(ours)
      and within.next_stop(whole, Patch.new()) is some(theirs) {
    ours == theirs
  }

  rounds_agree(laid, extra, whole, beside.unchecked.items(), beside.free)
  if round(laid, extra, beside.unchecked.items(), beside.free) is some(first) {
    rounds_agree(laid, extra, whole, first.free, [])
  }
}
