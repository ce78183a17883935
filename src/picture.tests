// These tests read the picture back cell by cell, with no legend or message around it.
import math
import extra/tui { Style }
import /test/key
import ./camera { Bounds }
import ./helpers {
  Move, among_256, choice_for, dead_end, doomed_move, is_colorful, is_gray, play, preview_of,
  small_patch,
}
import ./plane { Golden, origin }
import ./player { Player }
import ./tile { Corner }

// `owners` has the choice that brought each tile, as noted while the choices were made.
data Planting { garden: Garden, owners: List<Size> }

fn plant(moves: [Move]) -> Planting {
  var garden = Garden.new(), owners = List<Size>()
  for turn, move in moves {
    play(edit garden, move)
    owners.grow_to(garden.patch.tiles.size, turn)
  }

  Planting { garden, owners }
}

data Look { symbol: Char, style: Style }
data Photo { camera: Camera, rows: List<List<Look>> }

// `blocks` has the symbols that ink that half of the cell.
fn Look.color_of_half(self, blocks: Str) -> Color {
  if blocks.char_list().has(@symbol) { @style.color } else { @style.background }
}

// Draws the whole garden at this scale.
fn photo_of(
  garden: Garden,
  scale: F64,
  pending: Choice? = none,
  ahead: Preview? = none,
  flowers: [Point] = [],
) -> Photo {
  var bounds = Bounds.around(origin.spot())
  for laid in garden.patch.tiles { bounds.include(laid.center()) }
  for previewed in ahead?.forced() else [] { bounds.include(previewed.center()) }
  camera = Camera {
    center: bounds.low.halfway_to(bounds.high),
    scale,
    columns: ((bounds.high.x - bounds.low.x + 5.0) * scale).to_int_clamped(1, 1000),
    rows: ((bounds.high.y - bounds.low.y + 5.0) * scale / 2.0).to_int_clamped(1, 1000),
  }

  var frame = Frame.new((camera.columns, camera.rows))
  draw(edit frame, camera, garden, pending, ahead, flowers)
  rows = frame.runs().map(runs => runs.flat_map(run => {
    run.text.char_list().map(symbol => Look { symbol, style: run.style })
  }))

  Photo { camera, rows }
}

fn Photo.at(self, spot: Spot) -> Look {
  (column, row) = @camera.locate(spot)
  @rows[row.floor().to_int_clamped(0, 1000)][column.floor().to_int_clamped(0, 1000)]
}

// A chosen tile's number hides its center, so this looks along its longer diagonal.
fn Photo.color_behind(self, laid: Tile) -> Color {
  far_corner: Corner = if laid.shape is :thick { :head } else { :left }
  inside = laid.center().halfway_to(laid.center().halfway_to(laid.corner(far_corner).spot()))
  @at(inside).style.background
}

test "neighboring choices differ in color, and the colors repeat after ten" {
  colors = List.filled_by(20, turn => color_of(turn))
  expect colors[..10].all(color => colors.count(other => other == color) == 2)
  expect colors[10..] == colors[..10]
}

// Every color that has to say which choice this is: in the legend and the outlines, in a distant
// view's blocks, and in the fills behind outlines.
fn telling_colors(turn: Size) -> List<Color> {
  [
    color_of(turn),
    fill_of(turn, :thick, false),
    fill_of(turn, :thin, false),
    fill_of(turn, :thick, true),
    fill_of(turn, :thin, true),
  ]
}

test "no two of ten choices in a row share a color, in full color or among 256" {
  for turn in 0..10 {
    for later in turn + 1..turn + 10 {
      for color in telling_colors(turn) {
        for other in telling_colors(later) {
          expect color != other and among_256(color) != among_256(other)
        }
      }
    }
  }
}

test "no choice's color is gray, in full color or among 256" {
  color = each(telling_colors(each(0..10)))
  expect is_colorful(among_256(color))
  expect color is :rgb(r, g, b) and max(r, max(g, b)) - min(r, min(g, b)) >= 40
}

test "behind outlines, a thin tile has its own shade, or with 256 colors the thick tiles'" {
  turn = each(0..10)
  (thick, thin) = (fill_of(turn, :thick, true), fill_of(turn, :thin, true))
  expect thick != thin and among_256(thick) == among_256(thin)
}

test "each tile is filled with the color of the choice that brought it" {
  Planting { garden, owners } = plant(small_patch)
  photo = photo_of(garden, 16.0)
  for index, laid in garden.patch.tiles {
    expect photo.color_behind(laid) == fill_of(owners[index], laid.shape, true)
  }
}

test "with 256 colors, the walk's first six choices have six outlines and six fills, none gray" {
  var ann = Player.new((120, 40)), fills = Set<u8>(), outlines = Set<u8>()
  ann.walk_to(6)
  garden = ann.game.app.garden
  photo = photo_of(garden, 16.0)
  for laid in garden.patch.tiles {
    fills.add(among_256(photo.color_behind(laid)))
    for side in laid.sides() { outlines.add(among_256(photo.at(side.middle()).style.color)) }
  }

  expect outlines.size == 6 and outlines.all(number => is_colorful(number))
  expect fills.size == 6 and fills.all(number => is_colorful(number))
}

test "without outlines, each half of a cell has the color of the tile that it's on" {
  Planting { garden, owners } = plant(small_patch)
  photo = photo_of(garden, 2.9)
  var seen = Set<Size>()
  for row, looks in photo.rows {
    for column, look in looks {
      for (down, blocks) in [(0.25, "█▀"), (0.75, "█▄")] {
        spot = photo.camera.spot_at(F64(column) + 0.5, F64(row) + down)
        shown = look.color_of_half(blocks)
        if garden.patch.tiles.find_where(laid => is_inside(laid, spot, 1e-4)) is some(index) {
          expect shown == fill_of(owners[index], garden.patch.tiles[index].shape, false)
          seen.add(owners[index])
        } else if not garden.patch.tiles.any(laid => is_inside(laid, spot, -1e-4)) {
          expect shown == soil
        }
      }
    }
  }

  expect seen.size == 3
}

// Whether the spot is at least this far to the left of every side.
fn is_inside(laid: Tile, spot: Spot, margin: F64) -> Bool {
  laid.sides().all(side => {
    (from, to) = (side.start.spot(), side.end().spot())
    (to.x - from.x) * (spot.y - from.y) - (to.y - from.y) * (spot.x - from.x) > margin
  })
}

test "each edge is drawn in the color of the earliest choice that touches it" {
  Planting { garden, owners } = plant(small_patch)
  photo = photo_of(garden, 16.0)
  var drawn = Set<Edge>()
  for index, laid in garden.patch.tiles {
    for side in laid.sides() {
      drawn.add(side)
      if drawn.has(side.reversed()) { continue }
      expect photo.at(side.middle()).style.color == color_of(owners[index])
    }
  }

  // Lines have their tiles' colors too, and not only the arrows on them.
  dots = photo.rows.flat_map(looks => looks.filter(look => look.symbol is '⠁'..='⣿'))
  for turn in 0..3 { expect dots.any(look => look.style.color == color_of(turn)) }
}

test "a chosen tile has its choice's number, and a forced one has none" {
  Planting { garden, owners } = plant(small_patch)
  photo = photo_of(garden, each(4.0, 16.0))
  for turn in 0..3 {
    chosen = garden.patch.tiles[owners.find(turn) else panic("each choice lays a tile")]
    look = photo.at(chosen.center())
    expect "{look.symbol}" == "{turn + 1}" and look.style.background == color_of(turn)
  }

  expect photo.rows.sum(looks => looks.count(look => look.symbol.is_digit())) == 3
}

// Of the eight arrows, which go counterclockwise from east, the one that points most nearly this
// way.
fn nearest_arrow(eight_arrows: Str, from: Point, to: Point) -> Char {
  angle = (to.spot().y - from.spot().y).atan2(to.spot().x - from.spot().x)
  eight_arrows.char_list()[(angle * 4.0 / math.pi).round().to_int_clamped(-4, 4).floor_mod(8)]
}

// Double arrows point at the head. Single ones leave a thick tile's tail, and enter a thin one's.
fn expect_marks(photo: Photo, drawn: Tile) {
  (head, tail) = (drawn.corner(:head), drawn.corner(:tail))
  for flank in [drawn.corner(:left), drawn.corner(:right)] {
    (from, to) = if drawn.shape is :thick { (tail, flank) } else { (flank, tail) }
    expect photo.at(flank.spot().halfway_to(head.spot())).symbol
      == nearest_arrow("⇒⇗⇑⇖⇐⇙⇓⇘", flank, head)
    expect photo.at(flank.spot().halfway_to(tail.spot())).symbol
      == nearest_arrow("→↗↑↖←↙↓↘", from, to)
  }
}

test "each edge of a laid tile shows its own arrow" {
  garden = plant(small_patch).garden
  photo = photo_of(garden, 16.0)
  for laid in garden.patch.tiles { expect_marks(photo, laid) }
}

test "each edge of the offered tile shows its own arrow, whichever way it faces" {
  edge = Edge { start: origin, direction: each(0..10), mark: :double_backward }
  choice = Choice { edge, shape: each(Shape.all) }
  expect_marks(photo_of(Garden.new(), 9.0, choice), edge.tile(choice.shape))
}

test "a preview's tiles have gray outlines and arrows, and nothing else is gray" {
  garden = plant(small_patch[..2]).garden
  choice = choice_for(garden, small_patch[2])
  ahead = preview_of(garden, choice)
  photo = photo_of(garden, 16.0, choice, ahead)
  solid = Set.of(
    (garden.patch.tiles + [choice.edge.tile(choice.shape)]).flat_map(laid => copy laid.sides()[..])
  )
  expect ahead.forced().size == 10
  for forced in ahead.forced() {
    expect_marks(photo, forced)
    expect photo.color_behind(forced) == soil
    for side in forced.sides() {
      expect is_gray(photo.at(side.middle()).style.color) == not solid.has(side.reversed())
    }
  }

  for row, looks in photo.rows {
    for column, look in looks {
      spot = photo.camera.spot_at(F64(column) + 0.5, F64(row) + 0.5)
      if is_gray(look.style.color) {
        expect ahead.forced().any(forced => is_inside(forced, spot, -0.1))
      }
    }
  }
}

test "from a distance, a half of a cell is gray just when it's on a previewed tile" {
  garden = plant(small_patch[..2]).garden
  choice = choice_for(garden, Move { place: 3, shape: :thin })
  ahead = preview_of(garden, choice)
  photo = photo_of(garden, 2.0, choice, ahead)
  var grays = 0
  for row, looks in photo.rows {
    for column, look in looks {
      if look.symbol == '◆' { continue }
      for (down, blocks) in [(0.25, "█▀"), (0.75, "█▄")] {
        spot = photo.camera.spot_at(F64(column) + 0.5, F64(row) + down)
        if ahead.forced().any(forced => is_inside(forced, spot, 1e-4)) {
          expect is_gray(look.color_of_half(blocks))
          grays += 1
        } else if not ahead.forced().any(forced => is_inside(forced, spot, -1e-4)) {
          expect not is_gray(look.color_of_half(blocks))
        }
      }
    }
  }

  expect grays > ahead.forced().size
}

test "a dead end's cross is gray in the preview, and red in the same place once it's met" {
  garden = plant(small_patch).garden
  choice = choice_for(garden, doomed_move)
  photo = photo_of(garden, each(2.0, 16.0), choice, preview_of(garden, choice))
  stuck = plant(dead_end).garden
  :stuck(edge) = stuck.state else panic("it's a dead end")
  cross = photo.at(edge.middle())
  expect cross.symbol == '✗' and is_gray(cross.style.color) and is_gray(cross.style.background)
  expect photo_of(stuck, 16.0).at(edge.middle()).style.background == red
}

test "at 120 by 40, the preview of the walk's fourth choice is in gray outlines" {
  var ann = Player.new((120, 40))
  ann.walk_to(6)
  expect ann.status_after(key.undo.repeat(3) + key.preview)
    == "This thin tile would force 48 tiles."
  gray = ann.main_picture().filter(cell => is_gray(cell.style.color))
  expect gray.size > 48 and gray.all(cell => cell.symbol is '⠁'..='⣿')
}

test "an uncovered flower is on the soil's color, in place of a preview's gray or a tile's color" {
  garden = plant(small_patch[..2]).garden
  choice = choice_for(garden, Move { place: 3, shape: :thin })
  ahead = preview_of(garden, choice)
  flowers = ahead.forced().map(forced => forced.head).filter(head => not garden.patch.covers(head))
  bare = photo_of(garden, 0.9, choice, ahead)
  photo = photo_of(garden, 0.9, choice, ahead, flowers)
  var seen = Set<Color>()
  for flower in flowers {
    look = photo.at(flower.spot())
    if look.symbol == '◆' { continue }
    expect look.symbol == '❀' and look.style.background == soil
    seen.add(bare.at(flower.spot()).color_of_half("█▀"))
  }

  expect seen.has(light_gray) and seen.has(medium_gray) and seen.has(soil) and seen.size > 3
}

const uncovered_style = Style { color: pink, background: soil, bold: true }
const covered_style = Style { color: white, background: rose, bold: true }

// The cell shows part of the offered tile, or of a ✗.
fn Look.may_hide_flower(self) -> Bool {
  is_white_arrow = @symbol is '←'..='⇙' and @style.color == white
  @symbol == '◆' or is_white_arrow or [red, dark_gray].has(@style.background)
}

fn Photo.cell_of(self, flower: Point) -> (F64, F64) {
  (column, row) = @camera.locate(flower.spot())
  (column.floor(), row.floor())
}

fn Photo.has_in_sight(self, flower: Point) -> Bool {
  (column, row) = @cell_of(flower)
  0.0 <= column < F64(@camera.columns) and 0.0 <= row < F64(@camera.rows)
}

// At the smallest scales, several flowers share a cell.
fn expect_flowers(garden: Garden, offer: Move, is_previewed: Bool, flowers: [Point]) {
  pending: Choice? = if garden.rim().is_empty() { none } else { choice_for(garden, offer) }
  ahead = if is_previewed { pending.map(choice => preview_of(garden, choice, 100)) } else { none }
  uncovered = flowers.filter(flower => not garden.patch.tiles.any(laid => laid.covers(flower)))
  for scale in [0.4, 0.9, 2.9, 3.0, 9.0] {
    photo = photo_of(garden, scale, pending, ahead, flowers)
    for flower in flowers.filter(flower => photo.has_in_sight(flower)) {
      look = photo.at(flower.spot())
      if look.may_hide_flower() { continue }
      if uncovered.any(other => photo.cell_of(other) == photo.cell_of(flower)) {
        expect look == Look { symbol: '❀', style: uncovered_style }
      } else {
        expect look == Look { symbol: '✿', style: covered_style }
      }
    }
  }
}

type Near = Int where -12 <= it <= 12

fn flower_at(east: Near, north: Near) -> Point {
  Point { x: Golden { whole: east }, y: Golden { whole: north } }
}

test "whatever is under it, an uncovered flower is pink on soil, and a covered one white on rose" (
  moves: List<Move>,
  offer: Move,
  is_previewed: Bool,
  bed: List<(Near, Near)>,
) {
  flowers = bed.map(((east, north)) => flower_at(east, north))
  expect_flowers(helpers.garden_after(moves, 40), offer, is_previewed, flowers)
}

test "so is each flower of a bed that's sown all over a patch, its preview and its dead end" {
  flowers = List.filled_by(25 * 25, index => flower_at(index % 25 - 12, index / 25 - 12))
  garden = plant(dead_end[..each(1..=4)]).garden
  expect_flowers(garden, doomed_move, each(false, true), flowers)
}

// The flowers in the main picture that have this symbol.
fn flower_styles(edit ann: Player, symbol: Char) -> List<Style> {
  ann.main_picture().filter(cell => cell.symbol == symbol).map(cell => cell.style)
}

test "on The whole lawn, the flowers among the last preview's blocks are on the soil's color" {
  set_time_limit(120s)
  var ann = Player.new()
  ann.start(:whole_lawn)
  ann.lay_hinted(4)
  ann.press_and_wait(key.hint)
  expect ann.status_after(key.preview) == "This thin tile would force 5,344 tiles and win."
  expect flower_styles(edit ann, '❀') == List.filled(8, uncovered_style)
  expect flower_styles(edit ann, '✿') == List.filled(2, covered_style)
}

test "Heart's last flower is on the soil's color, beside the eighth choice's pink tiles" {
  var ann = Player.new()
  ann.start(:heart)
  moves: List<Text> = [
    "",
    key.right,
    key.right,
    key.left.repeat(3),
    key.left.repeat(5) + key.space,
    key.left.repeat(13),
    key.right.repeat(9),
    key.left.repeat(3) + key.space,
  ]
  for keys in moves { ann.press_and_wait(keys + key.enter) }
  expect ann.screen().contains("9 of 10 covered") and ann.screen().contains("8 choices, 447 tiles")
  expect ann.screen().lines()[11].char_list()[43] == '❀'
  expect flower_styles(edit ann, '❀') == [uncovered_style]
  expect flower_styles(edit ann, '✿') == List.filled(9, covered_style)
  expect among_256(uncovered_style.color) != among_256(uncovered_style.background)
}

test "Fairy ring's flowers are on the soil's color, beside the third choice's coral tiles" {
  var ann = Player.new()
  ann.start(:fairy_ring)
  for edges in [0, 7, 2] { ann.press_and_wait(key.right.repeat(edges) + key.enter) }
  expect ann.screen().contains("0 of 10 covered") and ann.screen().contains("3 choices, 31 tiles")
  expect ann.screen().lines()[13].char_list()[39] == '❀'
  expect flower_styles(edit ann, '❀') == List.filled(10, uncovered_style)
}
