// Which part of the floor a picture shows.
import ./plane { Spot }

// A cell of the terminal is about twice as tall as it's wide.
const cell_height = 2.0

// The first few tiles would look silly if they filled the screen.
const max_fitted_scale = 11.0

// The smallest upright rectangle around some spots.
pub data Bounds { low: Spot, high: Spot }

pub fn Bounds.around(spot: Spot) -> Bounds { Bounds { low: spot, high: spot } }

pub fn Bounds.include(edit self, spot: Spot) {
  @low = Spot { x: min(@low.x, spot.x), y: min(@low.y, spot.y) }
  @high = Spot { x: max(@high.x, spot.x), y: max(@high.y, spot.y) }
}

// `scale` is the length of a tile's edge, in columns.
pub data Camera { center: Spot, scale: F64, columns: Size, rows: Size }

// Shows all of `bounds`, with room around it for the next tile.
pub fn Camera.fitting(bounds: Bounds, columns: Size, rows: Size) -> Camera {
  margin = 1.2
  width = bounds.high.x - bounds.low.x + 2.0 * margin
  height = bounds.high.y - bounds.low.y + 2.0 * margin
  scale = min(F64(max(columns - 1, 1)) / width, F64(max(rows - 1, 1)) * cell_height / height)
  Camera {
    center: bounds.low.halfway_to(bounds.high),
    scale: min(scale, max_fitted_scale),
    columns,
    rows,
  }
}

// Returns the column and the row, with their fractions, counted from the top left corner.
pub fn Camera.locate(self, spot: Spot) -> (F64, F64) {
  column = F64(@columns) / 2.0 + (spot.x - @center.x) * @scale
  row = F64(@rows) / 2.0 - (spot.y - @center.y) * @scale / cell_height
  (column, row)
}

pub fn Camera.spot_at(self, column: F64, row: F64) -> Spot {
  Spot {
    x: @center.x + (column - F64(@columns) / 2.0) / @scale,
    y: @center.y - (row - F64(@rows) / 2.0) * cell_height / @scale,
  }
}

// The distance on the floor from the picture's center to its corners.
pub fn Camera.reach(self) -> F64 { @center.distance_to(@spot_at(0.0, 0.0)) }

test "a fitted camera shows every corner of its bounds, with north at the top" {
  var bounds = Bounds.around(Spot { x: 3.0, y: -2.0 })
  bounds.include(Spot { x: each(-500.0, 4.0), y: each(-1.0, 900.0) })
  camera = Camera.fitting(bounds, 50, 20)
  (left, bottom) = camera.locate(bounds.low)
  (right, top) = camera.locate(bounds.high)
  expect 0.0 < left < right < 50.0 and 0.0 < top < bottom < 20.0
  expect camera.spot_at(left, bottom).distance_to(bounds.low) < 1e-9
}
