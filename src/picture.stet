// Draws the garden.
import extra/tui { Color, Frame }
import ./camera { Camera }
import ./canvas { Canvas, soil }
import ./garden { Choice, Garden }
import ./plane { Direction, Point, Spot, turned }
import ./tile { Edge, Shape, Tile }

// The smallest scales at which there's room for outlines, and for marks.
const outline_scale = 3.0
const mark_scale = 7.5

const black: Color = :rgb(0, 0, 0)
const white: Color = :rgb(255, 255, 255)
const pink: Color = :rgb(255, 135, 215)
const rose: Color = :rgb(175, 0, 95)
const red: Color = :rgb(215, 0, 0)

// One for each choice. Neighbors in the list are far apart in hue, since their tiles will touch.
const hues: [(Int, Int, Int); 10] = [
  (245, 190, 70),
  (80, 170, 240),
  (240, 115, 105),
  (110, 205, 115),
  (185, 140, 245),
  (245, 150, 70),
  (75, 205, 200),
  (240, 135, 195),
  (190, 215, 85),
  (130, 145, 250),
]

// A choice's color, at some percentage of its full brightness.
pub fn color_of(turn: Size, percent: Int = 100) -> Color {
  (r, g, b) = hues[turn % hues.size]
  :rgb(u8(r * percent / 100), u8(g * percent / 100), u8(b * percent / 100))
}

// Tiles are dim behind their outlines, since a cell is too coarse to show a diamond's shape.
table brightness(shape: Shape, has_outlines: Bool) -> Int {
  :thick | true  => 38
  :thin  | true  => 22
  :thick | false => 100
  :thin  | false => 66
}

// `pending` is the tile that the cursor offers.
pub fn draw(edit frame: Frame, camera: Camera, garden: Garden, pending: Choice?, flowers: [Point]) {
  var canvas = Canvas.new(camera)
  has_outlines = camera.scale >= outline_scale
  canvas.fill(not has_outlines, spot => color_at(garden, spot, has_outlines))
  if has_outlines { draw_outlines(edit canvas, garden) }

  for flower in flowers {
    if garden.patch.covers(flower) {
      canvas.write(flower.spot(), "✿", white, background: rose)
    } else {
      canvas.write(flower.spot(), "❀", pink)
    }
  }

  if pending is some(choice) {
    offered = choice.edge.tile(choice.shape)
    if has_outlines {
      draw_tile(edit canvas, offered, white)
    } else {
      canvas.write(offered.center(), "◆", black, background: white)
    }
  }

  if garden.state is :stuck(edge) { canvas.write(edge.middle(), " ✗ ", white, background: red) }
  canvas.show(edit frame)
}

fn color_at(garden: Garden, spot: Spot, has_outlines: Bool) -> Color {
  tiles = garden.patch.tiles
  index = garden.patch.tiles_near(spot, 0.0).first_where(index => holds(tiles[index], spot))
    else return soil
  color_of(garden.turn_of(index), brightness(tiles[index].shape, has_outlines))
}

// The latest tiles go first, so that each choice's patch keeps its whole border. A chosen tile is
// told from a forced one by its number.
fn draw_outlines(edit canvas: Canvas, garden: Garden) {
  tiles = garden.patch.tiles
  visible = garden.patch.tiles_near(canvas.camera.center, canvas.camera.reach()).sorted()
  for index in reverse visible {
    draw_tile(edit canvas, tiles[index], color_of(garden.turn_of(index)))
  }

  for index, turn in garden.turns {
    canvas.write(tiles[turn.first_tile].center(), "{index + 1}", black, background: color_of(index))
  }
}

// A spot on an edge belongs to both tiles, so that rounding never opens a crack between them.
fn holds(tile: Tile, spot: Spot) -> Bool {
  head = tile.head.spot()
  right = tile.corner(:right).spot()
  left = tile.corner(:left).spot()
  area = cross(head, right, left)
  -1e-6 <= cross(head, right, spot) <= area + 1e-6
    and -1e-6 <= cross(head, spot, left) <= area + 1e-6
}

fn cross(from: Spot, first: Spot, second: Spot) -> F64 {
  (first.x - from.x) * (second.y - from.y) - (first.y - from.y) * (second.x - from.x)
}

fn draw_tile(edit canvas: Canvas, tile: Tile, ink: Color) {
  for side in tile.sides() {
    canvas.line(side.start.spot(), side.end().spot(), ink)
    if canvas.camera.scale >= mark_scale { canvas.write(side.middle(), arrow_on(side), ink) }
  }
}

fn arrow_on(edge: Edge) -> Str {
  (single, double) = arrows(turned(edge.direction, if edge.mark.is_forward { 0 } else { 5 }))
  if edge.mark.is_double { double } else { single }
}

table arrows(direction: Direction) -> (Str, Str) {
  0      => ("→", "⇒")
  1      => ("↗", "⇗")
  2 or 3 => ("↑", "⇑")
  4      => ("↖", "⇖")
  5      => ("←", "⇐")
  6      => ("↙", "⇙")
  7 or 8 => ("↓", "⇓")
  9      => ("↘", "⇘")
}
