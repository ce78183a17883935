// What a choice would force, grown beside the patch and not in it. The patch is only read, so a
// preview takes no longer beside a million tiles than its own tiles and the rim do.
import ./garden { Choice, Garden, Growth }
import ./patch { Patch }
import ./plane { Point }
import ./tile { Edge, Tile }

pub const max_forced = 20_000

pub type Outlook =
  | looking(Growth)
  | settles
  // Neither shape would fit this edge.
  | dead_end(Edge)
  // More tiles would be forced than the preview looks at.
  | too_far

pub type Preview {
  pub readonly choice: Choice,
  // The chosen tile, and then the ones that it forces.
  pub readonly extra: Patch,
  pub readonly outlook: Outlook,
  pub readonly max_forced: Size,
}

// Only tests change `limit`.
pub fn Preview.new(garden: Garden, choice: Choice, limit: Size = max_forced) -> Preview {
  chosen = choice.edge.tile(choice.shape)
  var extra = Patch.new()
  extra.lay(chosen)
  Preview { choice, extra, outlook: :looking(Growth.new(garden.rim(), chosen)), max_forced: limit }
}

pub fn Preview.is_finished(self) -> Bool { @outlook is not :looking(_) }

pub fn Preview.forced(self) -> [Tile] { @extra.tiles[1..] }

// Adds the next forced tile, or else finishes. `patch` is the one that the preview started from.
pub fn Preview.grow(edit self, patch: Patch) {
  :looking(growth) = edit @outlook else return
  match growth.next(patch, @extra) {
    :forced(_, _) if @extra.tiles.size > @max_forced => @outlook = :too_far
    :forced(_, forced) => {
      @extra.lay(forced)
      growth.add_edges_around(forced)
    }
    :impossible(edge) => @outlook = :dead_end(edge)
    :all_free => @outlook = :settles
  }
}

// Counts the flowers that the patch covers already, too.
pub fn Preview.count_covered(self, patch: Patch, flowers: [Point]) -> Size {
  flowers.count(flower => patch.covers(flower) or @extra.covers(flower))
}
