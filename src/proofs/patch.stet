// A search of nine squares misses no tile that it's looking for.
part of patch

spec fn are_neighbors(first: Square, second: Square) -> Bool {
  (first.column - second.column).abs() <= 1 and (first.row - second.row).abs() <= 1
}

proof fn overlapping_tiles_are_neighbors(first: Tile, second: Tile) {
  require first.head.is_on_floor(), second.head.is_on_floor()
  claim square_of(first) returns _
    and square_of(second) returns _
    and first.overlaps(second) returns _
  claim if first.overlaps(second) { are_neighbors(square_of(first), square_of(second)) }

  square_holds_center(first)
  square_holds_center(second)
  tile.overlaps_never_overflows(first, second)
  if first.overlaps(second) { tile.overlapping_tiles_are_close(first, second) }
}

proof fn covered_points_are_neighbors(laid: Tile, point: Point) {
  require laid.head.is_on_floor(), point.is_on_floor()
  claim square_of(laid) returns _
    and square_between(point, point) returns _
    and laid.covers(point) returns _
  claim if laid.covers(point) { are_neighbors(square_of(laid), square_between(point, point)) }

  square_holds_center(laid)
  tile.covers_never_overflows(laid, point)
  if laid.covers(point) { tile.covered_points_are_close(laid, point) }
}

proof fn square_holds_center(laid: Tile) {
  require laid.head.is_on_floor()
  claim square_of(laid) returns _
  claim square_of(laid).column == laid.doubled_center().x.floor_div(8 * plane.rough_one)
  claim square_of(laid).row == laid.doubled_center().y.floor_div(7 * plane.rough_one)
}
