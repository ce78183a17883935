import ./helpers { dead_end, garden_after }
import ./player { Player }

// A player who has just made a third choice, whose tiles are about to grow.
fn growing_player() -> Player {
  var ann = Player.new()
  ann.play(dead_end[..2])
  ann.game.app.cursor = dead_end[2].place
  ann.press(" \r")
  ann
}

test "Enter during growth hurries it, and lays nothing of its own" {
  var ann = growing_player()
  ann.press("\r\r")
  ann.game.app.tick()
  expect ann.game.app.garden.patch == garden_after(dead_end[..3]).patch
    and not ann.game.app.is_growing()
}

test "f hurries growth, and does nothing once the tiles have settled" {
  var ann = growing_player()
  expect ann.screen().contains("so far. Press f to hurry it.")
  ann.press("f")
  ann.game.app.tick()
  expect ann.game.app.garden.patch == garden_after(dead_end[..3]).patch

  settled = ann.screen()
  ann.press("f")
  expect settled.contains("Choice 3 forced") and ann.screen() == settled
}

test "an f that comes too late doesn't hurry the next choice" {
  var ann = Player.new()
  ann.press("f \r")
  ann.game.app.tick()
  expect ann.screen().contains("1 choice, 2 tiles")
}

test "a long growth pauses, and carries on at Enter but not at f" {
  var ann = growing_player()
  pause_at = ann.game.app.garden.patch.tiles.size + 5
  ann.game.app.pause_at = pause_at
  ann.press(each("", "\r"))
  ann.wait()
  ann.press(each("", "f"))
  ann.wait()
  expect ann.game.app.garden.patch.tiles.size == pause_at
    and ann.screen().contains("Paused after 5 tiles")

  ann.press("\r")
  ann.wait()
  expect ann.game.app.garden.patch == garden_after(dead_end[..3]).patch
}
