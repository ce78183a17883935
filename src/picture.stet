// Draws the garden.
import extra/tui { Color, Frame }
import ./camera { Camera }
import ./canvas { Canvas, soil }
import ./garden { Choice, Garden }
import ./patch { Patch }
import ./plane { Direction, Point, Spot, turned }
import ./preview { Preview }
import ./tile { Edge, Shape, Tile }

// The smallest scales at which there's room for outlines, and for marks.
const outline_scale = 3.0
const mark_scale = 7.5

const black: Color = :rgb(0, 0, 0)
const white: Color = :rgb(255, 255, 255)
const pink: Color = :rgb(255, 135, 215)
const rose: Color = :rgb(175, 0, 95)
const red: Color = :rgb(215, 0, 0)

// Only a preview is gray.
const light_gray: Color = :rgb(158, 158, 158)
const medium_gray: Color = :rgb(108, 108, 108)
const dark_gray: Color = :rgb(68, 68, 68)

// One for each choice. Neighbors in the list are far apart in hue, since their tiles will touch.
// A terminal with 256 colors shows the nearest that it has, and it has few dark ones. So the first
// three shades are each picked to be nearest to a color of their own, which isn't gray. The last
// is about as dark as it can be while it's nearest to the same color as the third.
table Hue | bright: Color       | medium: Color      | dim: Color        | dark: Color {
  amber   | :rgb(245, 200, 70)  | :rgb(161, 132, 40) | :rgb(98, 78, 20)  | :rgb(72, 52, 0)
  blue    | :rgb(80, 170, 240)  | :rgb(40, 110, 162) | :rgb(20, 72, 118) | :rgb(0, 50, 116)
  coral   | :rgb(240, 110, 105) | :rgb(160, 72, 69)  | :rgb(95, 28, 26)  | :rgb(62, 4, 4)
  green   | :rgb(110, 205, 110) | :rgb(72, 156, 75)  | :rgb(24, 86, 26)  | :rgb(4, 60, 5)
  violet  | :rgb(185, 140, 245) | :rgb(122, 92, 161) | :rgb(72, 34, 118) | :rgb(50, 0, 116)
  orange  | :rgb(245, 145, 45)  | :rgb(161, 95, 30)  | :rgb(118, 62, 15) | :rgb(116, 48, 0)
  teal    | :rgb(75, 205, 200)  | :rgb(42, 135, 132) | :rgb(15, 80, 80)  | :rgb(0, 62, 62)
  pink    | :rgb(240, 135, 195) | :rgb(158, 89, 128) | :rgb(95, 28, 74)  | :rgb(72, 0, 50)
  lime    | :rgb(190, 215, 85)  | :rgb(125, 141, 42) | :rgb(78, 116, 20) | :rgb(56, 116, 0)
  indigo  | :rgb(130, 145, 250) | :rgb(85, 95, 165)  | :rgb(30, 36, 110) | :rgb(3, 4, 62)
}

fn hue_of(turn: Size) -> Hue { Hue.all[turn % Hue.all.size] }

// A choice's color in the legend and the outlines.
pub fn color_of(turn: Size) -> Color { hue_of(turn).bright }

// Tiles are dim behind their outlines, since a cell is too coarse to show a diamond's shape.
fn fill_of(turn: Size, shape: Shape, has_outlines: Bool) -> Color {
  hue = hue_of(turn)
  match (shape, has_outlines) {
    (:thick, true) => hue.dim
    (:thin, true) => hue.dark
    (:thick, false) => hue.bright
    (:thin, false) => hue.medium
  }
}

// `pending` is the tile that the cursor offers, and `ahead` has what it would force.
pub fn draw(
  edit frame: Frame,
  camera: Camera,
  garden: Garden,
  pending: Choice?,
  ahead: read Preview?,
  flowers: [Point],
) {
  var canvas = Canvas.new(camera)
  has_outlines = camera.scale >= outline_scale
  canvas.fill(not has_outlines, spot => color_at(garden, ahead, spot, has_outlines))
  if has_outlines {
    if ahead is some(previewed) { draw_preview_outlines(edit canvas, previewed) }
    draw_outlines(edit canvas, garden)
  }

  draw_flowers(edit canvas, garden.patch, flowers)
  if pending is some(choice) {
    offered = choice.edge.tile(choice.shape)
    if has_outlines {
      draw_tile(edit canvas, offered, white)
    } else {
      canvas.write(offered.center(), "◆", black, background: white)
    }
  }

  if garden.state is :stuck(edge) { canvas.write(edge.middle(), " ✗ ", white, background: red) }
  if ahead?.outlook is some(:dead_end(edge)) {
    canvas.write(edge.middle(), " ✗ ", light_gray, background: dark_gray)
  }

  canvas.show(edit frame)
}

fn color_at(garden: Garden, ahead: read Preview?, spot: Spot, has_outlines: Bool) -> Color {
  if find_tile_at(garden.patch, spot) is some(index) {
    return fill_of(garden.turn_of(index), garden.patch.tiles[index].shape, has_outlines)
  }

  // A preview's first tile is the offered one, which is drawn in white.
  if not has_outlines
      and ahead is some(previewed)
      and find_tile_at(previewed.extra, spot) is some(index)
      and index > 0 {
    return if previewed.extra.tiles[index].shape is :thick { light_gray } else { medium_gray }
  }

  soil
}

fn find_tile_at(patch: Patch, spot: Spot) -> Size? {
  patch.tiles_near(spot, 0.0).first_where(index => is_on_tile(spot, patch.tiles[index]))
}

fn draw_preview_outlines(edit canvas: Canvas, ahead: Preview) {
  for index in ahead.extra.tiles_near(canvas.camera.center, canvas.camera.reach()) {
    if index > 0 { draw_tile(edit canvas, ahead.extra.tiles[index], light_gray) }
  }
}

// The latest tiles go first, so that each choice's patch keeps its whole border. A chosen tile is
// told from a forced one by its number.
fn draw_outlines(edit canvas: Canvas, garden: Garden) {
  tiles = garden.patch.tiles
  visible = garden.patch.tiles_near(canvas.camera.center, canvas.camera.reach()).sorted()
  for index in reverse visible {
    draw_tile(edit canvas, tiles[index], color_of(garden.turn_of(index)))
  }

  for index, turn in garden.turns {
    canvas.write(tiles[turn.first_tile].center(), "{index + 1}", black, background: color_of(index))
  }
}

// From a distance, flowers can share a cell. The uncovered ones go last, since the player is
// looking for those.
fn draw_flowers(edit canvas: Canvas, patch: Patch, flowers: [Point]) {
  for flower in flowers {
    if patch.covers(flower) { canvas.write(flower.spot(), "✿", white, background: rose) }
  }

  for flower in flowers {
    if not patch.covers(flower) { canvas.write(flower.spot(), "❀", pink, background: soil) }
  }
}

// A spot on an edge belongs to both tiles, so that rounding never opens a crack between them.
fn is_on_tile(spot: Spot, tile: Tile) -> Bool {
  head = tile.head.spot()
  right = tile.corner(:right).spot()
  left = tile.corner(:left).spot()
  area = cross(head, right, left)
  -1e-6 <= cross(head, right, spot) <= area + 1e-6
    and -1e-6 <= cross(head, spot, left) <= area + 1e-6
}

fn cross(from: Spot, first: Spot, second: Spot) -> F64 {
  (first.x - from.x) * (second.y - from.y) - (first.y - from.y) * (second.x - from.x)
}

fn draw_tile(edit canvas: Canvas, tile: Tile, ink: Color) {
  for side in tile.sides() {
    canvas.line(side.start.spot(), side.end().spot(), ink)
    if canvas.camera.scale >= mark_scale { canvas.write(side.middle(), arrow_on(side), ink) }
  }
}

fn arrow_on(edge: Edge) -> Str {
  (single, double) = arrows(turned(edge.direction, if edge.mark.is_forward { 0 } else { 5 }))
  if edge.mark.is_double { double } else { single }
}

table arrows(direction: Direction) -> (Str, Str) {
  0      => ("→", "⇒")
  1      => ("↗", "⇗")
  2 or 3 => ("↑", "⇑")
  4      => ("↖", "⇖")
  5      => ("←", "⇐")
  6      => ("↙", "⇙")
  7 or 8 => ("↓", "⇓")
  9      => ("↘", "⇘")
}
