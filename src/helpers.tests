// Ways to grow a garden in a test, and to see its colors.
import extra/tui { Color }
import ./garden { Choice, Garden }
import ./preview { Preview }
import ./tile { Shape }

// A choice by its distance around the rim.
pub data Move { place: u16, shape: Shape }

// Each shape on the rim's first edge.
pub const thin = Move { place: 0, shape: :thin }
pub const thick = Move { place: 0, shape: :thick }

pub fn choice_for(garden: Garden, move: Move) -> Choice {
  Choice { edge: garden.rim()[move.place % garden.rim().size], shape: move.shape }
}

pub fn grow_fully(edit garden: Garden) {
  while garden.state is :growing(_) { garden.grow() }
}

pub fn play(edit garden: Garden, move: Move) {
  garden.choose(choice_for(garden, move))
  grow_fully(edit garden)
}

// A few choices can make a huge patch, so this stops once it has `enough_tiles`.
pub fn garden_after(moves: [Move], enough_tiles: Size = 100) -> Garden {
  var garden = Garden.new()
  for move in moves {
    if garden.state is :stuck(_) or garden.patch.tiles.size >= enough_tiles { break }
    play(edit garden, move)
  }

  garden
}

pub fn preview_of(garden: Garden, choice: Choice, limit: Size = preview.max_forced) -> Preview {
  var ahead = Preview.new(garden, choice, limit)
  while not ahead.is_finished() { ahead.grow(garden.patch) }
  ahead
}

// Three choices that all settle, for a test that needs some patch. They make 3, 31 and 42 tiles.
pub const small_patch = [thin, Move { place: 2, shape: :thick }, Move { place: 13, shape: :thin }]

// After `small_patch`, this is legal, but forces a gap that nothing fits.
pub const doomed_move = Move { place: 3, shape: :thin }
pub const dead_end = [small_patch[0], small_patch[1], small_patch[2], doomed_move]

// The number that a terminal with 256 colors is sent for this color.
pub fn among_256(color: Color) -> u8 {
  var pane = tui.Pane.new(1, 1, 0)
  _ = pane.push(
    tui.format_runs([tui.Run { text: "x", style: tui.Style { color } }], :ansi256).bytes
  )
  :numbered(number) = pane.frame(0).runs()[0][0].style.color else panic("it's sent as a number")
  number
}

// Those from 16 to 231 are a cube of six levels of red, green and blue, with gray on its diagonal.
pub fn is_colorful(number: u8) -> Bool { 16 <= number <= 231 and (number - 16) % 43 != 0 }

// Those from 232 are all gray. This leaves out the darkest, of which the soil is one.
pub fn is_gray(color: Color) -> Bool {
  color is :rgb(r, g, b) and r == g == b and among_256(color) >= 236
}
