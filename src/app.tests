import ./helpers { dead_end, garden_after }
import ./player { Player, right }

// A player who has just made a third choice, whose tiles are about to grow.
fn growing_player() -> Player {
  var ann = Player.new()
  ann.play(dead_end[..2])
  ann.game.app.cursor = dead_end[2].place
  ann.press(" \r")
  ann
}

test "Enter during growth hurries it, and lays nothing of its own" {
  var ann = growing_player()
  ann.press("\r\r")
  ann.game.app.tick()
  expect ann.game.app.garden.patch == garden_after(dead_end[..3]).patch
    and not ann.game.app.is_growing()
}

test "f hurries growth, and does nothing once the tiles have settled" {
  var ann = growing_player()
  expect ann.screen().contains("so far. Press f to hurry it.")
  ann.press("f")
  ann.game.app.tick()
  expect ann.game.app.garden.patch == garden_after(dead_end[..3]).patch

  settled = ann.screen()
  ann.press("f")
  expect settled.contains("Choice 3 forced") and ann.screen() == settled
}

test "an f that comes too late doesn't hurry the next choice" {
  var ann = Player.new()
  ann.press("f \r")
  ann.game.app.tick()
  expect ann.screen().contains("1 choice, 2 tiles")
}

test "a long growth pauses, and carries on at Enter but not at f" {
  var ann = growing_player()
  pause_at = ann.game.app.garden.patch.tiles.size + 5
  ann.game.app.pause_at = pause_at
  ann.press(each("", "\r"))
  ann.wait()
  ann.press(each("", "f"))
  ann.wait()
  expect ann.game.app.garden.patch.tiles.size == pause_at
    and ann.screen().contains("Paused after 5 tiles")

  ann.press("\r")
  ann.wait()
  expect ann.game.app.garden.patch == garden_after(dead_end[..3]).patch
}

// The main picture's camera at 120 by 40.
fn whole_camera(ann: Player) -> Camera { ann.game.app.camera(77, 36) }

fn expect_preview_in_sight(ann: Player) {
  camera = whole_camera(ann)
  for forced in ann.game.app.finished_preview()?.forced() else panic("it's ready") {
    for side in forced.sides() {
      (column, row) = camera.locate(side.start.spot())
      expect 0.0 < column < 77.0 and 0.0 < row < 36.0
    }
  }
}

test "the whole view widens to hold each preview, and doesn't narrow as the cursor walks" {
  var ann = Player.new((120, 40))
  ann.walk_to(6)
  expect ann.status_after("uuup") == "This thin tile would force 48 tiles."
  for keys in ["", " "] + List.filled(ann.game.app.garden.rim().size, "{right}") {
    before = whole_camera(ann)
    ann.press(keys)
    expect whole_camera(ann) == before
    ann.wait()
    expect whole_camera(ann).scale <= before.scale
    expect_preview_in_sight(ann)
  }
}

test "the whole view narrows when the patch changes, or on 0 or p" {
  var ann = Player.new((120, 40))
  ann.walk_to(3)

  // Only Ann sees the thin tile's preview, which is the larger.
  var bo = copy ann
  _ = ann.status_after("p")
  _ = ann.status_after(" ")
  _ = bo.status_after(" p")
  expect whole_camera(ann).scale < whole_camera(bo).scale
  ann.press("+-")
  expect whole_camera(ann).scale < whole_camera(bo).scale

  keys = each("0", "p", "pp", "\r", "u")
  _ = ann.status_after(keys)
  _ = bo.status_after(keys)
  expect whole_camera(ann) == whole_camera(bo)
  if keys != "p" { expect_preview_in_sight(ann) }
}
