// The tiles around one point, and whether their marks allow the ring to be closed.
import ./plane { Direction, turned }
import ./tile { Corner, Shape }

part proofs/ring

// One corner of one tile.
pub data Wedge { shape: Shape, corner: Corner }

fn thick(corner: Corner) -> Wedge { Wedge { shape: :thick, corner } }
fn thin(corner: Corner) -> Wedge { Wedge { shape: :thin, corner } }

// The eight closed rings of a Penrose floor, counterclockwise, under de Bruijn's names. The marks
// match in six other rings too, but each of those leaves a neighboring point that can't be closed.
const figures: List<List<Wedge>> = [
  [thick(:head), thick(:head), thick(:head), thick(:head), thick(:head)],               // S
  [thick(:head), thick(:head), thick(:head), thin(:head)],                              // K
  [thick(:head), thin(:head), thin(:head)],                                             // Q
  [thick(:right), thick(:left), thin(:tail)],                                           // D
  [thick(:right), thin(:left), thick(:tail), thin(:right), thick(:left)],               // J
  [thick(:tail), thick(:tail), thick(:tail), thick(:tail), thick(:tail)],               // S5
  [thick(:tail), thick(:tail), thick(:tail), thick(:tail), thin(:right), thin(:left)],  // S4
  // S3
  [thick(:tail), thick(:tail), thin(:right), thin(:left), thick(:tail), thin(:right), thin(:left)],
]

pub const closed_rings: List<Ring> = figures.flat_map(figure => {
  List.filled_by(10, start => Ring.of(figure, turned(0, start)))
})

// Each wedge is kept under the direction of its clockwise side.
pub type Ring { pub readonly wedges: [Wedge?; 10] = [none; 10] }

pub fn Ring.new() -> Ring { Ring {} }

fn Ring.of(figure: [Wedge], start: Direction) -> Ring {
  var ring = Ring {}, direction: Direction = start
  for wedge in figure {
    ring.add(direction, wedge)
    direction = turned(direction, wedge.shape.angle_at(wedge.corner))
  }

  ring
}

pub fn Ring.has_wedge_at(self, direction: Direction) -> Bool { @wedges[direction] is not none }

pub fn Ring.is_empty(self) -> Bool { @wedges.all(wedge => wedge is none) }

pub fn Ring.add(edit self, direction: Direction, wedge: Wedge) { @wedges[direction] = wedge }

pub fn Ring.remove(edit self, direction: Direction) { @wedges[direction] = none }

// Has the wedges of both rings.
pub fn Ring.joined(self, other: Ring) -> Ring {
  claim every direction: Direction {
    result.wedges[direction] == (other.wedges[direction] else @wedges[direction])
  }

  var both = self
  for direction, wedge in other.wedges {
    if wedge is not none { both.wedges[direction] = wedge }
  }

  both
}

// Returns whether there's room for this wedge, and the ring could still be closed afterward.
pub fn Ring.accepts(self, direction: Direction, wedge: Wedge) -> Bool {
  claim result
    == (@wedges[direction] is none and any closed in closed_rings {
      closed.wedges[direction] == wedge and every other: Direction {
        @wedges[other] is none or @wedges[other] == closed.wedges[other]
      }
    })

  not @has_wedge_at(direction)
    and closed_rings.any(closed => closed.wedges[direction] == wedge and @is_part_of(closed))
}

fn Ring.is_part_of(self, closed: Ring) -> Bool {
  for direction, wedge in @wedges {
    if wedge is not none and wedge != closed.wedges[direction] { return false }
  }

  true
}
