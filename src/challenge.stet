// Beds of flowers to cover with few choices.
import ./garden { Garden }
import ./plane { Golden, Point }

// `par` is the fewest choices that cover every flower.
pub table Challenge | title: Str       | par: Size {
  first_flower      | "First flower"   | 2
  border            | "The border"     | 3
  fairy_ring        | "Fairy ring"     | 3
  heart             | "Heart"          | 4
  two_gates         | "Two gates"      | 4
  far_away          | "Far away"       | 4
  whole_lawn        | "The whole lawn" | 5
}

// Each flower is so far east and north of the first tile, in the units of a Point.
table bed(challenge: Challenge) -> List<(Int, Int)> {
  :first_flower => [(-3, -2)]
  :border       => [(-8, -3), (-4, -3), (0, -3), (4, -3), (8, -3)]
  :fairy_ring   => mirrored([(0, 9), (6, 7), (10, 3), (10, -3), (6, -7), (0, -9)])
  :heart        => mirrored([(0, 8), (8, 12), (16, 8), (16, 0), (8, -8), (0, -16)])
  :two_gates    => [(-30, -10), (30, 10)]
  :far_away     => [(50, 16)]
  :whole_lawn   => mirrored([(0, 34), (24, 28), (38, 11), (38, -11), (24, -28), (0, -34)])
}

fn mirrored(east_half: List<(Int, Int)>) -> List<(Int, Int)> {
  east_half + east_half.filter(((east, _)) => east != 0).map(((east, north)) => (-east, north))
}

pub fn Challenge.flowers(self) -> List<Point> {
  bed(self).map(((east, north)) => Point { x: Golden { whole: east }, y: Golden { whole: north } })
}

// A dead end wins nothing, whatever it covers, and tiles that are growing may yet reach one.
pub fn Challenge.is_won(self, garden: Garden) -> Bool {
  claim result
    == (garden.state is :settled(_) and every flower in @flowers() {
      any tile in garden.patch.tiles { tile.covers(flower) }
    })

  garden.state is :settled(_) and @flowers().all(flower => garden.patch.covers(flower))
}
