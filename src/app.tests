import system { FakeDisk }
import ./helpers { garden_after, small_patch }
import ./player { Player, ctrl_c, right }

with Fs, Disk, FileInfo, FileControl = FakeDisk.new()

// A player who has just made a third choice, whose tiles are about to grow.
fn growing_player() -> Player {
  var ann = Player.new()
  ann.play(small_patch[..2])
  ann.game.app.cursor = small_patch[2].place
  ann.press(" \r")
  ann
}

test "Enter during growth hurries it, and lays nothing of its own" {
  var ann = growing_player()
  ann.press("\r\r")
  ann.game.app.tick()
  expect ann.game.app.garden.patch == garden_after(small_patch).patch
    and not ann.game.app.is_growing()
}

test "f hurries growth, and does nothing once the tiles have settled" {
  var ann = growing_player()
  expect ann.screen().contains("so far. Press f to hurry it.")
  ann.press("f")
  ann.game.app.tick()
  expect ann.game.app.garden.patch == garden_after(small_patch).patch

  settled = ann.screen()
  ann.press("f")
  expect settled.contains("Choice 3 forced") and ann.screen() == settled
}

test "an f that comes too late doesn't hurry the next choice" {
  var ann = Player.new()
  ann.press("f \r")
  ann.game.app.tick()
  expect ann.screen().contains("1 choice, 2 tiles")
}

test "a long growth pauses, and carries on at Enter but not at f" {
  var ann = growing_player()
  pause_at = ann.game.app.garden.patch.tiles.size + 5
  ann.game.app.pause_at = pause_at
  ann.press(each("", "\r"))
  ann.wait()
  ann.press(each("", "f"))
  ann.wait()
  expect ann.game.app.garden.patch.tiles.size == pause_at
    and ann.screen().contains("Paused after 5 tiles")

  ann.press("\r")
  ann.wait()
  expect ann.game.app.garden.patch == garden_after(small_patch).patch
}

// Asks for a hint. Returns its words, and how many edges it moved the cursor by.
fn ask(edit ann: Player) -> (Text, Int) {
  before = copy ann.game.app
  words = ann.status_after("h")
  expect ann.game.app.garden == before.garden
  (words, (ann.game.app.cursor - before.cursor).floor_mod(max(before.garden.rim().size, 1)))
}

fn last_forced(ann: Player) -> Int {
  ann.game.app.garden.tiles_brought_by(ann.game.app.garden.turns.size - 1) - 1
}

test "the hints win Far away, and a second h moves nothing" {
  set_time_limit(120s)
  var ann = Player.new()
  ann.start(:far_away)
  for (to_go, edges, forced) in [
    ("4 choices", 0, 2),
    ("3 choices", 4, 27),
    ("2 choices", 19, 266),
    ("1 choice", 8, 2000),
  ] {
    words = "Hint: lay this tile. {to_go} to go."
    expect ask(edit ann) == (words, edges) and ask(edit ann) == (words, 0)
    expect ann.game.app.shape is :thin
    _ = ann.status_after("\r")
    expect last_forced(ann) == forced
  }

  won = ann.screen()
  ann.press("h")
  expect won.contains("Covered in 4 choices. Nobody") and ann.screen() == won
}

test "the hints win The whole lawn, and the preview follows them" {
  set_time_limit(120s)
  var ann = Player.new()
  ann.press("p")
  ann.start(:whole_lawn)
  for made, edges in [0, 0, 5, 5, 14] {
    (words, moved) = ask(edit ann)
    expect words.starts_with("Hint: lay this tile. {5 - made} choice") and moved == edges
    expect (ann.game.app.shape is :thick) == (made == 2)
    expect ann.game.app.finished_preview()?.choice == ann.game.app.pending()
    line = ann.status_after("  ")
    if made == 3 {
      expect line == "This thin tile would force 738 tiles and cover 2 of 10."
    }

    if made == 4 {
      expect line == "This thin tile would force 5,344 tiles and win."
      expect ann.screen().contains("2 of 10 covered")
    }

    _ = ann.status_after("\r")
  }

  expect ann.screen().contains("5 choices, 6,183 tiles")
    and ann.status().starts_with("Covered in 5")
}

test "when par is lost, a hint says how much to undo, and moves nothing" {
  (challenge, walked, count) = each(
    (Challenge.border, 4, "2 choices"),
    (:far_away, 6, "4 choices"),
    (:first_flower, 0, "1 choice"),
  )
  var ann = Player.new()
  ann.start(challenge)
  if walked == 0 { _ = ann.status_after("\r") } else { ann.walk_to(walked) }
  expect ann.status().starts_with("Covered in 4") == (challenge is :border)
  offer = ann.game.app.pending()
  expect ask(edit ann) == ("Hint: undo {count} to reach par.", 0)
  expect ann.game.app.pending() == offer
}

test "a hint leads back from a dead end" {
  var ann = Player.new()
  ann.start(:heart)
  for keys in [" \r", "{right.repeat(3)}\r", "{right.repeat(14)}\r"] { _ = ann.status_after(keys) }
  expect ask(edit ann) == ("Hint: undo 1 choice to reach par.", 0)
  expect ann.status_after("p{right.repeat(17)}\r").starts_with("Dead end")
  expect ask(edit ann) == ("Hint: undo 2 choices to reach par.", 0)
}

test "a free garden has no hints, even while tiles grow" {
  var ann = Player.new()
  keys = each("p ", " \r")
  ann.press("{keys}h")
  expect ann.status() == "Hints are for challenges."
  expect ann.status_after("") == "Hints are for challenges."
  ann.press("q")
  expect ann.session.has_quit() == (keys == "p ")
}

test "h does nothing while growth is running or paused" {
  var ann = Player.new()
  ann.start(:heart)
  ann.press(" \r")
  if each(false, true) { ann.game.app.pause_at = 1 }
  before = ann.screen()
  ann.press("h")
  expect ann.screen() == before and ann.game.app.advice is none
}

test "any other key abandons a hint or clears its words, and does its usual job" {
  set_time_limit(120s)
  var ann = Player.new()
  ann.start(:far_away)
  _ = ann.status_after(" \r")
  var bo = copy ann
  ann.press("h")
  ann.session.advance(1ms)
  expect ann.status() == "Thinking…"
  if each(false, true) {
    expect ann.status_after("").starts_with("Hint: lay")
    bo.press(right.repeat(4))
  }

  key = each(right, " ", "\r", "u", "f", "p", "0", "?", "q", "x", "\x1b", "\x1bh", ctrl_c)
  _ = ann.status_after(key)
  _ = bo.status_after(key)
  expect ann.screen() == bo.screen() and ann.game.app.pending() == bo.game.app.pending()
}

test "a hint comes by the timer, and another h doesn't start it again" {
  var ann = Player.new()
  ann.start(:far_away)
  for _ in 0..100 {
    ann.press("h")
    ann.session.advance(1ms)
    if ann.status() != "Thinking…" { break }
  }

  ann.session.advance(1m)
  expect ann.status() == "Hint: lay this tile. 4 choices to go."
}
