// Ways to grow a garden in a test.
import ./garden { Choice, Garden }
import ./tile { Shape }

// A choice by its distance around the rim.
pub data Move { place: u16, shape: Shape }

pub fn choice_for(garden: Garden, move: Move) -> Choice {
  Choice { edge: garden.rim()[move.place % garden.rim().size], shape: move.shape }
}

pub fn grow_fully(edit garden: Garden) {
  while garden.state is :growing(_) { garden.grow() }
}

pub fn play(edit garden: Garden, move: Move) {
  garden.choose(choice_for(garden, move))
  grow_fully(edit garden)
}

// A patch grows about threefold with each choice, so this stops once it has `enough_tiles`.
pub fn garden_after(moves: [Move], enough_tiles: Size = 100) -> Garden {
  var garden = Garden.new()
  for move in moves {
    if garden.state is :stuck(_) or garden.patch.tiles.size >= enough_tiles { break }
    play(edit garden, move)
  }

  garden
}

// Four legal choices, of which the last forces a gap that nothing fits.
pub const dead_end = [
  Move { place: 0, shape: :thin },
  Move { place: 2, shape: :thick },
  Move { place: 13, shape: :thin },
  Move { place: 3, shape: :thin },
]
