import ./plane { Direction }

const thick = Tile { shape: :thick, head: origin, facing: 0 }
const thin = Tile { shape: :thin, head: origin, facing: 0 }

fn patch_of(tiles: [Tile]) -> Patch {
  var patch = Patch.new()
  for laid in tiles { patch.lay(laid) }
  patch
}

test "either shape fits on every side of a lone thick tile" {
  patch = patch_of([thick])
  for side in thick.sides() {
    expect patch.fillings_at(side) is :covered and patch.fillings_at(side.reversed()) is :free
  }
}

test "a thin tile forces thick ones beside its tail" {
  edge = thin.side(each(Corner.right, :tail)).reversed()
  expect patch_of([thin]).fillings_at(edge) == :forced(edge.tile(:thick))
}

test "a neighbor whose mark differs doesn't fit" {
  edge = thick.side(each(Corner.all)).reversed()
  mark = each(tile.Mark.all)
  expect patch_of([thick]).fits(Edge { ..edge, mark }.tile(each(Shape.all))) == (mark == edge.mark)
}

test "a tile that shares no corner fits just when it overlaps nothing" (
  walk: List<Direction>,
  shape: Shape,
  facing: Direction,
) {
  var head = origin
  for step in walk.first_items(5) { head = head.step(step) }
  other = Tile { shape, head, facing }
  for laid in [thick, thin] {
    shares_corner =
      laid.sides().any(ours => other.sides().any(theirs => ours.start == theirs.start))
    if not shares_corner {
      expect patch_of([laid]).fits(other) == not laid.overlaps(other)
    }
  }
}

test "no part of a tile is beyond its reach" {
  laid = Tile { shape: each(Shape.all), head: origin, facing: each(0..10) }
  for side in laid.sides() {
    (corner, center) = (side.start.spot(), laid.center())
    expect (corner.x - center.x).hypot(corner.y - center.y) < tile_reach
  }

  expect 2.0 * tile_reach < min(square_size.x, square_size.y)
}

test "a tile is found for drawing from each of its corners, wherever it is" (
  walk: List<Direction>,
  shape: Shape,
  facing: Direction,
) {
  var head = origin
  for step in walk {
    for _ in 0..37 { head = head.step(step) }
  }

  laid = Tile { shape, head, facing }
  for side in laid.sides() {
    expect patch_of([laid]).tiles_near(side.start.spot(), 0.0) == [0]
  }
}

test "lifting tiles leaves no trace of them" {
  star = List.filled_by(5, index => Tile { ..thick, facing: plane.turned(0, 2 * index) })
  count = each(0..=5)
  var patch = patch_of(star)
  patch.truncate(count)
  expect patch == patch_of(star[..count])
}
