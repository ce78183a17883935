// What the main picture takes in: the whole patch, or the surroundings of one spot.
import ./camera { Bounds, Camera }
import ./plane { Point, Spot, origin }
import ./tile { Tile }

const zoom_step = 1.6
const max_zoom = 16.0

pub type Framing {
  // Holds every tile and flower.
  bounds: Bounds = Bounds.around(origin.spot()),
  // Holds earlier previews too, so that the whole view doesn't jump about as the cursor moves.
  widened: Bounds? = none,
  // The scale while the picture follows the player's focus, or none to show the whole patch.
  zoom: F64? = none,
}

pub fn Framing.new(flowers: [Point], tiles: [Tile]) -> Framing {
  var framing = Framing {}
  framing.measure(flowers, tiles)
  framing
}

// Forgets any other tiles, as after an undo. The zoom stays as it's set.
pub fn Framing.measure(edit self, flowers: [Point], tiles: [Tile]) {
  @bounds = Bounds.around(origin.spot())
  for flower in flowers { @bounds.include(flower.spot()) }
  @include(tiles)
}

pub fn Framing.include(edit self, laid: [Tile]) { @bounds = stretched(@bounds, laid) }

// Makes room for a preview's tiles, until `narrow`.
pub fn Framing.widen(edit self, previewed: [Tile]) {
  @widened = stretched(@whole_view(), previewed)
}

pub fn Framing.narrow(edit self) { @widened = none }

fn Framing.whole_view(self) -> Bounds { @widened else @bounds }

fn stretched(bounds: Bounds, tiles: [Tile]) -> Bounds {
  var wider = bounds
  for tile in tiles {
    for side in tile.sides() { wider.include(side.start.spot()) }
  }

  wider
}

// For a picture of this size. It's centered on `focus` only while it's zoomed in.
pub fn Framing.camera(self, focus: Spot, columns: Size, rows: Size) -> Camera {
  whole = @whole_camera(columns, rows)
  scale = @scale(columns, rows)
  if scale > whole.scale { Camera { ..whole, center: focus, scale } } else { whole }
}

fn Framing.whole_camera(self, columns: Size, rows: Size) -> Camera {
  Camera.fitting(@whole_view(), columns, rows)
}

// The picture is never farther out than the whole view.
fn Framing.scale(self, columns: Size, rows: Size) -> F64 {
  whole = @whole_camera(columns, rows).scale
  max(@zoom else whole, whole)
}

pub fn Framing.zoom_in(edit self, columns: Size, rows: Size) {
  @zoom = min(@scale(columns, rows) * zoom_step, max_zoom)
}

pub fn Framing.zoom_out(edit self, columns: Size, rows: Size) {
  scale = @scale(columns, rows) / zoom_step

  // The slack is for rounding, so that each step out undoes a step in.
  @zoom = if scale > 1.01 * @whole_camera(columns, rows).scale { scale } else { none }
}

pub fn Framing.show_whole(edit self) { (@zoom, @widened) = (none, none) }
