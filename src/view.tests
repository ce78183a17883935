import system { FakeDisk }
import extra/tui
import /test/key
import ./controls
import ./helpers { Move, among_256, dead_end, is_colorful, small_patch }
import ./player { Player }

with Fs, Disk, FileInfo, FileControl = FakeDisk.new()

test "forced tiles appear one by one" {
  var ann = Player.new()
  ann.press(key.space + key.enter)
  for count in ["1 tile", "2 tiles", "3 tiles"] {
    expect ann.screen().contains("1 choice, {count}")
    ann.session.advance(controls.growth_period)
  }

  expect ann.screen().contains("Choice 1 forced 2 tiles. Enter lays a thin tile.")
}

test "the cursor walks and runs around the rim, both ways" {
  var ann = Player.new()
  ann.play(small_patch[..2])
  start = ann.game.app.pending() else panic("there's a cursor")
  ann.press(key.right)
  expect ann.game.app.pending()?.edge.start == start.edge.end()
  ann.press(key.left + key.up)
  expect ann.game.app.pending() != start
  ann.press(key.down + key.right.repeat(ann.game.app.garden.rim().size))
  expect ann.game.app.pending() == start
}

test "undo brings back the picture and the offered tile, even during growth" {
  var ann = Player.new()
  ann.play(small_patch[..2])
  ann.press(key.up + key.space)
  before = ann.frame().runs()
  ann.press(key.enter)
  if each(true, false) { ann.wait() }
  expect ann.frame().runs() != before
  ann.press(key.space + key.undo)
  expect ann.frame().runs() == before
}

test "each choice's tiles have its color" {
  var ann = Player.new()
  ann.play(small_patch[..2])
  colors = ann.frame().runs().flat_map(row => row.map(run => run.style.color))
  expect colors.has(picture.color_of(0)) and colors.has(picture.color_of(1))
  expect not colors.has(picture.color_of(2))
}

// As a terminal with 256 colors shows them.
fn legend_colors(edit ann: Player) -> List<u8> {
  rows = ann.frame().runs().flat_map(row => row.filter(run => run.text.starts_with("█ ")))
  rows.map(run => among_256(run.style.color))
}

test "with 256 colors, the walk's first ten choices have ten colors in the legend" {
  set_time_limit(120s)
  var ann = Player.new((120, 40))
  ann.walk_to(5)
  earlier = legend_colors(edit ann)
  ann.walk_to(10)
  colors = earlier + legend_colors(edit ann)
  expect colors.size == 10 and Set.of(colors).size == 10 and colors.all(n => is_colorful(n))
}

test "the offered tile shows its marks" {
  var ann = Player.new()
  expect ["⇐", "⇓", "↓", "←"].all(arrow => ann.screen().contains(arrow))
}

test "a dead end is marked, and takes no more tiles until it's undone" {
  var ann = Player.new()
  ann.play(dead_end)
  ann.press(key.right + key.enter)

  // The cross is in the main picture, the close-up and the message.
  expect ann.screen().contains("Dead end") and ann.screen().count("✗") == 3
  expect ann.game.app.garden.turns.size == 4
  ann.press(key.undo)
  expect ann.game.app.garden.turns.size == 3 and ann.game.app.pending() is not none
}

test "it can be drawn at any size" {
  var ann = Player.new((each(0, 1, 7, 200), each(0, 1, 5, 60)))
  ann.play(small_patch[..2])
  expect ann.game.app.garden.turns.size == 2
}

test "the legend says what each choice forced" {
  var ann = Player.new()
  ann.play(small_patch[..2])
  forced = ann.game.app.garden.patch.tiles.size - 4
  expect ann.screen().contains("1 thin  +2 ") and ann.screen().contains("2 thick +{forced} ")
}

test "at 80 by 24, the legend has room for every count below a billion" {
  var ann = Player.new((80, 24))
  ann.walk_to(1)
  (_, some(rest)) = ann.screen().cut_text("│█") else panic("the legend has a row")
  room = tui.display_width("█{rest.cut_text("│").0}")

  // The largest count of each length.
  forced = Int(10).pow(each(1..=9)) - 1
  row = legend_row(each(1, 13, 999), each(Shape.all), forced)
  expect row.contains(forced.with_commas()) and tui.display_width(row) <= room
}

test "zooming follows the cursor, and steps back to the whole patch" {
  var ann = Player.new()
  ann.play(small_patch)
  whole = ann.screen()
  ann.press(key.zoom_in)
  expect ann.screen() != whole and ann.game.app.camera(51, 21).center == ann.game.app.focus()
  ann.press(
    each(
      key.zoom_out,
      key.zoom_in + key.zoom_out.repeat(2),
      key.zoom_in.repeat(11) + key.show_whole,
      key.zoom_out.repeat(5),
    )
  )
  expect ann.screen() == whole
}

test "= zooms in just as + does" {
  var ann = Player.new()
  ann.walk_to(3)
  whole = ann.frame().runs()
  expect ann.screen().contains("50 tiles")

  var bo = copy ann
  ann.press("=")
  bo.press(key.zoom_in)
  expect ann.frame().runs() == bo.frame().runs() and ann.frame().runs() != whole
  ann.press(key.zoom_out)
  expect ann.frame().runs() == whole
}

test "a patch that's too large for outlines shows its shape without colors" {
  var ann = Player.new()
  ann.play([small_patch[0], small_patch[1], Move { place: 3, shape: :thin }])
  expect ann.screen().contains("298 tiles") and ann.screen().count("█") > 100
}

test "outlined tiles have no blocks inside, which would hide them if there were no colors" {
  var ann = Player.new()
  ann.play(small_patch[..2])
  expect ann.screen().count("█") == 2  // These are in the legend.
}
