// What the player can do, apart from any keys or screen.
import ./camera { Bounds }
import ./garden { Choice, Garden }
import ./plane { Spot, origin }
import ./tile { Shape }

// Each tick lays this share of the patch's size, so that a small growth can be followed tile by
// tile and a large one takes about as long. The cap keeps the keys responsive.
const growth_divisor = 30
const max_tiles_per_tick = 2500

// Running takes about this many strides to go around the rim.
const strides_per_lap = 16

pub type App {
  pub readonly garden: Garden,
  // A position in the garden's rim.
  cursor: Size = 0,
  pub readonly shape: Shape = :thick,
  // Holds every tile.
  pub readonly bounds: Bounds,
}

pub fn App.new() -> App {
  App { garden: Garden.new(), bounds: Bounds.around(origin.spot()) }
}

// The choice that `lay` would make. There's none unless the garden is settled.
pub fn App.pending(self) -> Choice? {
  Choice { edge: try @garden.rim().get(@cursor), shape: @shape }
}

pub fn App.is_growing(self) -> Bool { @garden.state is :growing(_) }

// Moves the cursor clockwise by this many edges.
pub fn App.walk(edit self, edges: Int) {
  size = @garden.rim().size
  if size > 0 { @cursor = (@cursor + edges).floor_mod(size) }
}

pub fn App.run(edit self, strides: Int) {
  @walk(strides * max(@garden.rim().size / strides_per_lap, 2))
}

pub fn App.flip_shape(edit self) {
  @shape = if @shape is :thick { :thin } else { :thick }
}

pub fn App.lay(edit self) {
  choice = @pending() else return
  count = @garden.patch.tiles.size
  @garden.choose(choice) catch _ { panic("the cursor is on the rim") }
  @include_tiles_from(count)
}

// Lays the next few forced tiles.
pub fn App.tick(edit self) {
  if not @is_growing() { return }
  count = @garden.patch.tiles.size
  for _ in 0..min(count / growth_divisor + 1, max_tiles_per_tick) { @garden.grow() }
  @include_tiles_from(count)
  if @garden.turns.last() is some(turn) { @move_cursor_near(turn.choice.edge.middle()) }
}

// The cursor goes back to the choice that was undone.
pub fn App.undo(edit self) {
  undone = @garden.undo() else return
  @move_cursor_near(undone.edge.middle())
  @shape = undone.shape
  @bounds = Bounds.around(origin.spot())
  @include_tiles_from(0)
}

fn App.include_tiles_from(edit self, first: Size) {
  for tile in @garden.patch.tiles[first..] {
    for side in tile.sides() { @bounds.include(side.start.spot()) }
  }
}

fn App.move_cursor_near(edit self, spot: Spot) {
  @cursor = @garden.rim().find_min_by(edge => edge.middle().distance_to(spot)) else return
}
