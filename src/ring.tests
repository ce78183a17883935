// These tests work out the closed rings from the marks alone.
import ./tile { mark_on, opposite }

fn previous(corner: Corner) -> Corner { Corner.all[(Int(corner) + 3) % 4] }
fn next(corner: Corner) -> Corner { Corner.all[(Int(corner) + 1) % 4] }

// Whether the marks match when `after` is laid counterclockwise from `before`.
fn marks_match(before: Wedge, after: Wedge) -> Bool {
  mark_on(after.shape, after.corner) == opposite(mark_on(before.shape, previous(before.corner)))
}

// Every way to carry on from these wedges to a full turn, with matching marks.
fn closings(wedges: List<Wedge>) -> List<List<Wedge>> {
  angle = wedges.sum(wedge => wedge.shape.angle_at(wedge.corner))
  if angle > 10 { return [] }
  if angle == 10 {
    return if marks_match(wedges[wedges.size - 1], wedges[0]) { [wedges] } else { [] }
  }

  var found = List<List<Wedge>>()
  for shape in Shape.all {
    for corner in Corner.all {
      wedge = Wedge { shape, corner }
      if wedges.last() is some(last) and not marks_match(last, wedge) { continue }
      found.append(closings(wedges + [wedge]))
    }
  }

  found
}

// Two neighbors in a ring also meet at the far end of the edge that they share.
fn can_close_far_ends(wedges: [Wedge]) -> Bool {
  for index, before in wedges {
    after = wedges[(index + 1) % wedges.size]
    far_end = [
      Wedge { ..after, corner: next(after.corner) },
      Wedge { ..before, corner: previous(before.corner) },
    ]
    if closings(far_end).is_empty() { return false }
  }

  true
}

test "the closed rings are just those that the marks allow" {
  allowed = closings([]).filter(wedges => can_close_far_ends(wedges))
  rings = allowed.flat_map(wedges => List.filled_by(10, start => Ring.of(wedges, turned(0, start))))
  expect rings.all(ring => closed_rings.has(ring)) and closed_rings.all(ring => rings.has(ring))
}

test "a ring accepts only what leaves a way to close it" {
  ring = Ring.of([thin(:tail)], 0)
  expect ring.accepts(4, thick(:right))
  expect not ring.accepts(4, thick(:left))  // The marks differ.
  expect not ring.accepts(4, thin(:tail))   // The marks match, but nothing fits the last 72°.
  expect not ring.accepts(0, thin(:tail)) and not ring.accepts(1, thick(:right))
}

test "a wedge can be taken out again" {
  var ring = Ring.new()
  ring.add(3, thick(:head))
  expect ring.has_wedge_at(3) and not ring.is_empty()
  ring.remove(3)
  expect ring.is_empty()
}
