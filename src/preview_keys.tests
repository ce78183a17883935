// The preview as the player meets it: its keys, its line, and its place in the pictures.
import io
import system { FakeDisk }
import /test/key
import ./app { App }
import ./camera { Camera }
import ./helpers { Move, is_gray, small_patch, thin }
import ./player { Player, player_near_dead_end, player_who_saved_rose }
import ./status

with Fs, Disk, FileInfo, FileControl = FakeDisk.new()

test "the preview starts off, and says what the offered tile would force" {
  var ann = Player.new()
  before = ann.screen()
  expect ann.status_after(key.preview) == "This thick tile would force nothing."
  expect ann.status_after(key.space) == "This thin tile would force 2 tiles."
  expect ann.screen().contains("0 choices, 0 tiles")
  ann.press(key.preview + key.space)
  expect ann.screen() == before
  ann.press(key.preview + key.quit)
  expect ann.session.has_quit()
}

test "the line says that it's looking ahead after each change, until the timer has run" {
  var ann = Player.new()
  ann.walk_to(2)
  ann.press_and_wait(key.preview)
  ann.press(each(key.space, key.right, key.down, key.undo, key.preview.repeat(2)))
  expect ann.status() == "Looking ahead…" and ann.game.app.finished_preview() is none
  ann.session.advance(1ms)
  expect ann.status().contains("tile would force")
}

test "a key that comes partway through a preview does its job at once" {
  var ann = Player.new()
  ann.play([small_patch[0], small_patch[1], Move { place: 3, shape: :thin }])
  ann.press(key.preview)
  while ann.status_after(key.right) != "This thin tile would force 2,000 tiles." {}
  ann.press(key.space.repeat(2))
  ann.session.advance(1ms)
  expect ann.status() == "Looking ahead…"
  ann.press(key.enter)
  expect ann.status().starts_with("Choice 4 has forced 0 tiles so far")
}

test "in a challenge the preview counts flowers, and only laying the tile wins" {
  var ann = Player.new()
  ann.start(:border)
  expect ann.status_after(key.preview) == "This thick tile would force nothing and cover 0 of 5."
  ann.play([thin, thin])
  while ann.game.app.pending()?.edge != ann.game.app.garden.rim()[6] { ann.press(key.right) }
  expect ann.status_after(key.space) == "This thick tile would force 85 tiles and win."
  expect ann.screen().contains("1 of 5 covered") and not ann.screen().contains("Covered in")
  expect ann.status_after(key.enter).starts_with("Covered in 3 choices.")
  ann.press(key.right)
  expect ann.status().starts_with("Covered in 3 choices.")
  expect ann.status_after("").starts_with("Covered in 3 choices.")
}

test "a dead end is foreseen, promises no flowers, and can still be laid" {
  var ann = player_near_dead_end()
  expect ann.screen().contains("3 choices, 42 tiles")
  expect ann.status_after(key.preview + key.right.repeat(17))
    == "This thin tile would lead to a dead end."
  expect ann.status_after(key.enter).starts_with("Dead end")
}

// Counts the gray cells in the main picture, and in the close-up.
fn gray_cells(edit ann: Player) -> (Size, Size) {
  in_main = ann.main_picture().count(cell => is_gray(cell.style.color))
  (in_main, ann.panels().count(cell => is_gray(cell.style.color)))
}

test "both pictures show a preview in gray, but only while it's on and ready" {
  var ann = Player.new()
  ann.press_and_wait(key.preview)
  expect gray_cells(edit ann) == (0, 0)
  ann.press_and_wait(key.space)
  (in_main, in_close_up) = gray_cells(edit ann)
  expect in_main > 0 and in_close_up > 0
  ann.press(each(key.preview, key.space.repeat(2), key.enter))
  expect gray_cells(edit ann) == (0, 0)
}

test "the main picture shows both tiles of the first preview whole, with their gray arrows" {
  var ann = Player.new()
  expect ann.status_after(key.preview + key.space) == "This thin tile would force 2 tiles."
  arrows = ann.main_picture().filter(cell => is_gray(cell.style.color) and cell.symbol is '←'..='⇙')
  expect arrows.map(cell => (cell.symbol, cell.row, cell.column))
    == [('⇒', 8, 24), ('⇖', 9, 33), ('↑', 10, 18), ('⇑', 10, 27), ('↑', 13, 35)]
}

test "the walk's tenth choice is previewed in full, and its eleventh as far as 20,000 tiles" {
  set_time_limit(120s)
  var ann = Player.new()
  ann.press(key.preview)
  ann.walk_to(9)
  expect ann.status_after(key.up.repeat(2)) == "This thin tile would force 13,093 tiles."
  ann.press_and_wait(key.enter)
  expect ann.screen().contains("10 choices, 16,465 tiles")
  expect ann.status_after(key.up.repeat(2)) == "This thin tile would force more than 20,000 tiles."
  ahead = ann.game.app.finished_preview() else panic("it's ready")
  expect ahead.forced().size == 20_000

  // It promises no flowers or win.
  expect status.forecast(App.new(:far_away), ahead) == "force more than 20,000 tiles"
}

// The main picture's camera at 120 by 40.
fn whole_camera(ann: Player) -> Camera { ann.game.app.camera(77, 36) }

fn expect_preview_in_sight(ann: Player) {
  camera = whole_camera(ann)
  for forced in ann.game.app.finished_preview()?.forced() else panic("it's ready") {
    for side in forced.sides() {
      (column, row) = camera.locate(side.start.spot())
      expect 0.0 < column < 77.0 and 0.0 < row < 36.0
    }
  }
}

test "the whole view widens to hold each preview, and doesn't narrow as the cursor walks" {
  var ann = Player.new((120, 40))
  ann.walk_to(6)
  expect ann.status_after(key.undo.repeat(3) + key.preview)
    == "This thin tile would force 48 tiles."
  for keys in ["", key.space] + List.filled(ann.game.app.garden.rim().size, key.right) {
    before = whole_camera(ann)
    ann.press(keys)
    expect whole_camera(ann) == before
    ann.wait()
    expect whole_camera(ann).scale <= before.scale
    expect_preview_in_sight(ann)
  }
}

test "the whole view narrows when the patch changes, or on 0 or p" {
  var ann = Player.new((120, 40))
  ann.walk_to(3)

  // Only Ann sees the thin tile's preview, which is the larger.
  var bo = copy ann
  ann.press_and_wait(key.preview)
  ann.press_and_wait(key.space)
  bo.press_and_wait(key.space + key.preview)
  expect whole_camera(ann).scale < whole_camera(bo).scale
  ann.press(key.zoom_in + key.zoom_out)
  expect whole_camera(ann).scale < whole_camera(bo).scale

  keys = each(key.show_whole, key.preview, key.preview.repeat(2), key.enter, key.undo)
  ann.press_and_wait(keys)
  bo.press_and_wait(keys)
  expect whole_camera(ann) == whole_camera(bo)
  if keys != key.preview { expect_preview_in_sight(ann) }
}

test "previewed tiles aren't counted, saved or asked about" {
  var ann = player_who_saved_rose()
  saved = io.read_text("gardens/rose.json")
  expect ann.status_after(key.preview) == "This thin tile would force 102 tiles."
  expect ann.status_after(key.space) == "This thick tile would force 48 tiles."
  expect ann.screen().contains("3 choices, 50 tiles") and not ann.screen().contains("+48")
  ann.save_again()
  ann.press(key.yes)
  ann.close_notice()
  expect io.read_text("gardens/rose.json") == saved

  previewed = copy ann.game.app.finished_preview()?.forced()
  expect ann.status_after(key.enter).starts_with("This thick tile would")
  expect ann.screen().contains("4 choices, 99 tiles")
  expect previewed == ann.game.app.garden.patch.tiles[51..]
  expect ann.status_after(key.undo) == "This thick tile would force 48 tiles."
  ann.press(key.quit)
  expect ann.session.has_quit()
}

test "the preview stays as it's set through new gardens and openings, and isn't saved" {
  var ann = Player.new(), bo = Player.new()
  ann.press(key.preview)
  ann.walk_to(2)
  ann.save_as("rose")
  ann.close_notice()
  is_on = each(false, true)
  if not is_on { ann.press(key.preview) }
  ann.press(each(key.challenges, key.challenges + key.up, key.open))
  expect ann.status_after(key.enter).contains("tile would force") == is_on
  expect bo.status_after(key.open + key.enter).starts_with("Choice 2 forced")
}
