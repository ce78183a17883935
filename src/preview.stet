// What a choice would force, grown beside the patch and not in it. The patch is only read, so a
// preview takes no longer beside a million tiles than its own tiles and the rim do.
import ./garden as gardens { Choice, Garden, Growth, Stage }
import ./patch { Patch }
import ./plane { Point }
import ./rules
import ./tile { Edge, Tile }

part proofs/preview

pub const max_forced = 20_000

pub type Outlook =
  | looking(Growth)
  | settles
  // Neither shape would fit this edge.
  | dead_end(Edge)
  // More tiles would be forced than the preview looks at.
  | too_far

pub type Preview {
  // The garden that it started from.
  pub readonly from: ProofOnly<Garden>,
  pub readonly choice: Choice,
  // The chosen tile, and then the ones that it forces.
  pub readonly extra: Patch,
  pub readonly outlook: Outlook,
  pub readonly max_forced: Size,
}
  claim 1 <= @extra.tiles.size <= @max_forced + 1
  claim if @outlook is :too_far { @extra.tiles.size == @max_forced + 1 }
  claim if @outlook is :looking(growth) { growth.tracks(@from.patch.tiles + @extra.tiles) }

// Only tests change `limit`.
pub fn Preview.new(garden: Garden, choice: Choice, limit: Size = max_forced) -> Preview {
  proved require garden.rim().has(choice.edge)
  claim identical(result.from, garden) and result.choice == choice and result.max_forced == limit
  claim not result.is_finished()
    and result.is_at(
      gardens.first_stage(garden.patch.tiles, garden.rim(), choice.edge.tile(choice.shape))
    )

  chosen = choice.edge.tile(choice.shape)
  if not chosen.head.is_on_floor() { panic("no patch reaches the end of the floor") }
  proof rules.any_first_tile_is_legal(chosen)
  var extra = Patch.new()
  extra.lay(chosen)
  growth = Growth.new(garden.rim(), chosen)
  proof rules.tile_fills_its_edge(choice.edge, choice.shape)
  proof gardens.starts_tracking(garden.patch.tiles, garden.rim(), choice.edge, chosen, growth)
  Preview { from: proof_only(garden), choice, extra, outlook: :looking(growth), max_forced: limit }
}

pub fn Preview.is_finished(self) -> Bool { @outlook is not :looking(_) }

pub fn Preview.forced(self) -> [Tile] { @extra.tiles[1..] }

// Adds the next forced tile, or else finishes. `patch` is the one that the preview started from.
pub fn Preview.grow(edit self, patch: Patch) {
  proved require patch.tiles == @from.patch.tiles
  claim identical(self, Preview { ..old self, extra: @extra, outlook: @outlook })
  claim if old @outlook is :looking(growth) {
    growth.next_stop(patch, old @extra) is some(stop)
      and @is_at(stop.stage(patch.tiles + old @extra.tiles))
  } else {
    identical(self, old self)
  }

  :looking(growth) = edit @outlook else return
  match growth.next(patch, @extra) {
    :forced(_, _) if @extra.tiles.size > @max_forced => @outlook = :too_far
    :forced(gap, forced) => {
      spec before = growth
      proof rules.legal_among_extra(patch.tiles, @extra.tiles, forced)
      @extra.lay(forced)
      growth.add_edges_around(forced)
      proof gardens.still_tracks(patch.tiles + old @extra.tiles, gap, forced, before, growth)
    }
    :impossible(edge) => @outlook = :dead_end(edge)
    :all_free => @outlook = :settles
  }
}

// Counts the flowers that the patch covers already, too.
pub fn Preview.count_covered(self, patch: Patch, flowers: [Point]) -> Size {
  flowers.count(flower => patch.covers(flower) or @extra.covers(flower))
}
