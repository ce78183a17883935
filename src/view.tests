import system { FakeDisk }
import extra/tui
import /test/key
import ./helpers { Move, among_256, dead_end, is_colorful, is_gray, small_patch, thin }
import ./menus
import ./player { Player, down, left, right, up }

with Fs, Disk, FileInfo, FileControl = FakeDisk.new()

test "forced tiles appear one by one" {
  var ann = Player.new()
  ann.press(" \r")
  for count in ["1 tile", "2 tiles", "3 tiles"] {
    expect ann.screen().contains("1 choice, {count}")
    ann.session.advance(menus.tick)
  }

  expect ann.screen().contains("Choice 1 forced 2 tiles. Enter lays a thin tile.")
}

test "the cursor walks and runs around the rim, both ways" {
  var ann = Player.new()
  ann.play(small_patch[..2])
  start = ann.game.app.pending() else panic("there's a cursor")
  ann.press(right)
  expect ann.game.app.pending()?.edge.start == start.edge.end()
  ann.press("{left}{up}")
  expect ann.game.app.pending() != start
  ann.press(down + right.repeat(ann.game.app.garden.rim().size))
  expect ann.game.app.pending() == start
}

test "undo brings back the picture and the offered tile, even during growth" {
  var ann = Player.new()
  ann.play(small_patch[..2])
  ann.press("{up} ")
  before = ann.frame().runs()
  ann.press("\r")
  if each(true, false) { ann.wait() }
  expect ann.frame().runs() != before
  ann.press(" u")
  expect ann.frame().runs() == before
}

test "each choice's tiles have its color" {
  var ann = Player.new()
  ann.play(small_patch[..2])
  colors = ann.frame().runs().flat_map(row => row.map(run => run.style.color))
  expect colors.has(picture.color_of(0)) and colors.has(picture.color_of(1))
  expect not colors.has(picture.color_of(2))
}

// As a terminal with 256 colors shows them.
fn legend_colors(edit ann: Player) -> List<u8> {
  rows = ann.frame().runs().flat_map(row => row.filter(run => run.text.starts_with("█ ")))
  rows.map(run => among_256(run.style.color))
}

test "with 256 colors, the walk's first ten choices have ten colors in the legend" {
  set_time_limit(120s)
  var ann = Player.new((120, 40))
  ann.walk_to(5)
  earlier = legend_colors(edit ann)
  ann.walk_to(10)
  colors = earlier + legend_colors(edit ann)
  expect colors.size == 10 and Set.of(colors).size == 10 and colors.all(n => is_colorful(n))
}

test "the offered tile shows its marks" {
  var ann = Player.new()
  expect ["⇐", "⇓", "↓", "←"].all(arrow => ann.screen().contains(arrow))
}

test "a dead end is marked, and takes no more tiles until it's undone" {
  var ann = Player.new()
  ann.play(dead_end)
  ann.press("{right}\r")

  // The cross is in the main picture, the close-up and the message.
  expect ann.screen().contains("Dead end") and ann.screen().count("✗") == 3
  expect ann.game.app.garden.turns.size == 4
  ann.press("u")
  expect ann.game.app.garden.turns.size == 3 and ann.game.app.pending() is not none
}

test "it can be drawn at any size" {
  var ann = Player.new((each(0, 1, 7, 200), each(0, 1, 5, 60)))
  ann.play(small_patch[..2])
  expect ann.game.app.garden.turns.size == 2
}

test "the legend says what each choice forced" {
  var ann = Player.new()
  ann.play(small_patch[..2])
  forced = ann.game.app.garden.patch.tiles.size - 4
  expect ann.screen().contains("1 thin  +2 ") and ann.screen().contains("2 thick +{forced} ")
}

test "at 80 by 24, the legend has room for every count below a billion" {
  var ann = Player.new((80, 24))
  ann.walk_to(1)
  (_, some(rest)) = ann.screen().cut_text("│█") else panic("the legend has a row")
  room = tui.display_width("█{rest.cut_text("│").0}")

  // The largest count of each length.
  forced = Int(10).pow(each(1..=9)) - 1
  row = legend_row(each(1, 13, 999), each(Shape.all), forced)
  expect row.contains(forced.with_commas()) and tui.display_width(row) <= room
}

test "zooming follows the cursor, and steps back to the whole patch" {
  var ann = Player.new()
  ann.play(small_patch)
  whole = ann.screen()
  ann.press("+")
  expect ann.screen() != whole and ann.game.app.camera(51, 21).center == ann.game.app.focus()
  ann.press(each("-", "+--", "+++++++++++0", "-----"))
  expect ann.screen() == whole
}

test "= zooms in just as + does" {
  var ann = Player.new()
  ann.walk_to(3)
  whole = ann.frame().runs()
  expect ann.screen().contains("50 tiles")

  var bo = copy ann
  ann.press("=")
  bo.press(key.zoom_in)
  expect ann.frame().runs() == bo.frame().runs() and ann.frame().runs() != whole
  ann.press(key.zoom_out)
  expect ann.frame().runs() == whole
}

test "a patch that's too large for outlines shows its shape without colors" {
  var ann = Player.new()
  ann.play([small_patch[0], small_patch[1], Move { place: 3, shape: :thin }])
  expect ann.screen().contains("298 tiles") and ann.screen().count("█") > 100
}

test "outlined tiles have no blocks inside, which would hide them if there were no colors" {
  var ann = Player.new()
  ann.play(small_patch[..2])
  expect ann.screen().count("█") == 2  // These are in the legend.
}

test "the preview starts off, and says what the offered tile would force" {
  var ann = Player.new()
  before = ann.screen()
  expect ann.status_after("p") == "This thick tile would force nothing."
  expect ann.status_after(" ") == "This thin tile would force 2 tiles."
  expect ann.screen().contains("0 choices, 0 tiles")
  ann.press("p ")
  expect ann.screen() == before
  ann.press("pq")
  expect ann.session.has_quit()
}

test "the line says that it's looking ahead after each change, until the timer has run" {
  var ann = Player.new()
  ann.walk_to(2)
  _ = ann.status_after("p")
  ann.press(each(" ", right, down, "u", "pp"))
  expect ann.status() == "Looking ahead…" and ann.game.app.finished_preview() is none
  ann.session.advance(1ms)
  expect ann.status().contains("tile would force")
}

test "a key that comes partway through a preview does its job at once" {
  var ann = Player.new()
  ann.play([small_patch[0], small_patch[1], Move { place: 3, shape: :thin }])
  ann.press("p")
  while ann.status_after(right) != "This thin tile would force 2,000 tiles." {}
  ann.press("  ")
  ann.session.advance(1ms)
  expect ann.status() == "Looking ahead…"
  ann.press("\r")
  expect ann.status().starts_with("Choice 4 has forced 0 tiles so far")
}

test "in a challenge the preview counts flowers, and only laying the tile wins" {
  var ann = Player.new()
  ann.start(:border)
  expect ann.status_after("p") == "This thick tile would force nothing and cover 0 of 5."
  ann.play([thin, thin])
  while ann.game.app.pending()?.edge != ann.game.app.garden.rim()[6] { ann.press(right) }
  expect ann.status_after(" ") == "This thick tile would force 85 tiles and win."
  expect ann.screen().contains("1 of 5 covered") and not ann.screen().contains("Covered in")
  expect ann.status_after("\r").starts_with("Covered in 3 choices.")
  ann.press(right)
  expect ann.status().starts_with("Covered in 3 choices.")
  expect ann.status_after("").starts_with("Covered in 3 choices.")
}

test "a dead end is foreseen, promises no flowers, and can still be laid" {
  var ann = Player.new()
  ann.start(:heart)
  for keys in [" \r", "{right.repeat(3)}\r", "{right.repeat(14)}\r"] { _ = ann.status_after(keys) }

  expect ann.screen().contains("3 choices, 42 tiles")
  expect ann.status_after("p{right.repeat(17)}") == "This thin tile would lead to a dead end."
  expect ann.status_after("\r").starts_with("Dead end")
}

// Counts the gray cells in the main picture, and in the close-up.
fn gray_cells(edit ann: Player) -> (Size, Size) {
  in_main = ann.main_picture().count(cell => is_gray(cell.style.color))
  (in_main, ann.panels().count(cell => is_gray(cell.style.color)))
}

test "both pictures show a preview in gray, but only while it's on and ready" {
  var ann = Player.new()
  _ = ann.status_after("p")
  expect gray_cells(edit ann) == (0, 0)
  _ = ann.status_after(" ")
  (in_main, in_close_up) = gray_cells(edit ann)
  expect in_main > 0 and in_close_up > 0
  ann.press(each("p", "  ", "\r"))
  expect gray_cells(edit ann) == (0, 0)
}

test "the walk's tenth choice is previewed in full, and its eleventh as far as 20,000 tiles" {
  set_time_limit(120s)
  var ann = Player.new()
  ann.press("p")
  ann.walk_to(9)
  expect ann.status_after("{up}{up}") == "This thin tile would force 13,093 tiles."
  _ = ann.status_after("\r")
  expect ann.screen().contains("10 choices, 16,465 tiles")
  expect ann.status_after("{up}{up}") == "This thin tile would force more than 20,000 tiles."
  ahead = ann.game.app.finished_preview() else panic("it's ready")
  expect ahead.forced().size == 20_000

  // It promises no flowers or win.
  expect forecast(App.new(:far_away), ahead) == "force more than 20,000 tiles"
}
