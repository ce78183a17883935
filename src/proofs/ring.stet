// Facts about the table of closed rings.
part of ring

// For each shape, corner and direction in turn, a closed ring that has that wedge.
const first_rings: List<Size> = List.filled_by(80, index => {
  wedge = Wedge { shape: Shape.all[index / 40], corner: Corner.all[index / 10 % 4] }
  closed_rings.find_where(closed => closed.wedges[index % 10] == wedge)
    else panic("every wedge is in some figure")
})

pub proof fn a_lone_wedge_closes(direction: Direction, wedge: Wedge) {
  claim any closed in closed_rings { closed.wedges[direction] == wedge }

  // The prover looks up each of the 80 cases.
  prove closed_rings[
    first_rings[40 * Int(wedge.shape) + 10 * Int(wedge.corner) + direction]
  ].wedges[direction] == wedge by {
    cases wedge.shape, wedge.corner, direction
  }
}

pub spec fn after(corner: Corner) -> Corner {
  match corner {
    :head => :right
    :right => :tail
    :tail => :left
    :left => :head
  }
}

// In a closed ring, the side that ends at one wedge matches the side that starts at the next.
pub proof fn neighbors_match(
  closed: Ring,
  direction: Direction,
  shape: Shape,
  side: Corner,
  next: Wedge,
) {
  require closed_rings.has(closed), closed.wedges[direction] == Wedge { shape, corner: after(side) }
  require closed.wedges[turned(direction, shape.angle_at(after(side)))] == next
  claim tile.mark_on(next.shape, next.corner) == tile.opposite(tile.mark_on(shape, side))
}
