import system { FakeDisk }
import /test/key
import ./helpers { garden_after, small_patch }
import ./player { Player, player_near_dead_end }

with Fs, Disk, FileInfo, FileControl = FakeDisk.new()

// A player who has just made a third choice, whose tiles are about to grow.
fn growing_player() -> Player {
  var ann = Player.new()
  ann.play(small_patch[..2])
  ann.game.app.cursor = small_patch[2].place
  ann.press(key.space + key.enter)
  ann
}

test "Enter during growth hurries it, and lays nothing of its own" {
  var ann = growing_player()
  ann.press(key.enter.repeat(2))
  ann.game.app.tick()
  expect ann.game.app.garden.patch == garden_after(small_patch).patch
    and not ann.game.app.is_growing()
}

test "f hurries growth, and does nothing once the tiles have settled" {
  var ann = growing_player()
  expect ann.screen().contains("so far. Press f to hurry it.")
  ann.press(key.hurry)
  ann.game.app.tick()
  expect ann.game.app.garden.patch == garden_after(small_patch).patch

  settled = ann.screen()
  ann.press(key.hurry)
  expect settled.contains("Choice 3 forced") and ann.screen() == settled
}

test "an f that comes too late doesn't hurry the next choice" {
  var ann = Player.new()
  ann.press(key.hurry + key.space + key.enter)
  ann.game.app.tick()
  expect ann.screen().contains("1 choice, 2 tiles")
}

test "a long growth pauses, and carries on at Enter but not at f" {
  var ann = growing_player()
  pause_at = ann.game.app.garden.patch.tiles.size + 5
  ann.game.app.pause_at = pause_at
  ann.press(each("", key.enter))
  ann.wait()
  ann.press(each("", key.hurry))
  ann.wait()
  expect ann.game.app.garden.patch.tiles.size == pause_at
    and ann.screen().contains("Paused after 5 tiles")

  ann.press(key.enter)
  ann.wait()
  expect ann.game.app.garden.patch == garden_after(small_patch).patch
}

// Asks for a hint. Returns its words, and how many edges it moved the cursor by.
fn ask(edit ann: Player) -> (Text, Int) {
  before = copy ann.game.app
  words = ann.status_after(key.hint)
  expect ann.game.app.garden == before.garden
  (words, (ann.game.app.cursor - before.cursor).floor_mod(max(before.garden.rim().size, 1)))
}

fn last_forced(ann: Player) -> Int {
  ann.game.app.garden.tiles_brought_by(ann.game.app.garden.turns.size - 1) - 1
}

test "the hints win Far away, and a second h moves nothing" {
  set_time_limit(120s)
  var ann = Player.new()
  ann.start(:far_away)
  for (to_go, edges, forced) in [
    ("4 choices", 0, 2),
    ("3 choices", 4, 27),
    ("2 choices", 19, 266),
    ("1 choice", 8, 2000),
  ] {
    words = "Hint: lay this tile. {to_go} to go."
    expect ask(edit ann) == (words, edges) and ask(edit ann) == (words, 0)
    expect ann.game.app.shape is :thin
    ann.press_and_wait(key.enter)
    expect last_forced(ann) == forced
  }

  won = ann.screen()
  ann.press(key.hint)
  expect won.contains("Covered in 4 choices. Nobody") and ann.screen() == won
}

test "the hints win The whole lawn, and the preview follows them" {
  set_time_limit(120s)
  var ann = Player.new()
  ann.press(key.preview)
  ann.start(:whole_lawn)
  for made, edges in [0, 0, 5, 5, 14] {
    (words, moved) = ask(edit ann)
    expect words.starts_with("Hint: lay this tile. {5 - made} choice") and moved == edges
    expect (ann.game.app.shape is :thick) == (made == 2)
    expect ann.game.app.finished_preview()?.choice == ann.game.app.pending()
    line = ann.status_after(key.space.repeat(2))
    if made == 3 {
      expect line == "This thin tile would force 738 tiles and cover 2 of 10."
    }

    if made == 4 {
      expect line == "This thin tile would force 5,344 tiles and win."
      expect ann.screen().contains("2 of 10 covered")
    }

    ann.press_and_wait(key.enter)
  }

  expect ann.screen().contains("5 choices, 6,183 tiles")
    and ann.status().starts_with("Covered in 5")
}

test "when par is lost, a hint says how much to undo, and moves nothing" {
  (challenge, walked, count) = each(
    (Challenge.border, 4, "2 choices"),
    (:far_away, 6, "4 choices"),
    (:first_flower, 0, "1 choice"),
  )
  var ann = Player.new()
  ann.start(challenge)
  if walked == 0 { ann.press_and_wait(key.enter) } else { ann.walk_to(walked) }
  expect ann.status().starts_with("Covered in 4") == (challenge is :border)
  offer = ann.game.app.pending()
  expect ask(edit ann) == ("Hint: undo {count} to reach par.", 0)
  expect ann.game.app.pending() == offer
}

test "a hint leads back from a dead end" {
  var ann = player_near_dead_end()
  expect ask(edit ann) == ("Hint: undo 1 choice to reach par.", 0)
  expect ann.status_after(key.preview + key.right.repeat(17) + key.enter).starts_with("Dead end")
  expect ask(edit ann) == ("Hint: undo 2 choices to reach par.", 0)
}

test "a free garden has no hints, even while tiles grow" {
  var ann = Player.new()
  keys = each(key.preview + key.space, key.space + key.enter)
  ann.press(keys + key.hint)
  expect ann.status() == "Hints are for challenges."
  expect ann.status_after("") == "Hints are for challenges."
  ann.press(key.quit)
  expect ann.session.has_quit() == (keys == key.preview + key.space)
}

test "h does nothing while growth is running or paused" {
  var ann = Player.new()
  ann.start(:heart)
  ann.press(key.space + key.enter)
  if each(false, true) { ann.game.app.pause_at = 1 }
  before = ann.screen()
  ann.press(key.hint)
  expect ann.screen() == before and ann.game.app.advice is none
}

test "any other key abandons a hint or clears its words, and does its usual job" {
  set_time_limit(120s)
  var ann = Player.new()
  ann.start(:far_away)
  ann.press_and_wait(key.space + key.enter)
  var bo = copy ann
  ann.press(key.hint)
  ann.session.advance(1ms)
  expect ann.status() == "Thinking…"
  if each(false, true) {
    expect ann.status_after("").starts_with("Hint: lay")
    bo.press(key.right.repeat(4))
  }

  alt_h = key.escape + key.hint
  pressed = each(
    key.right,
    key.space,
    key.enter,
    key.undo,
    key.hurry,
    key.preview,
    key.show_whole,
    key.help,
    key.quit,
    "x",
    key.escape,
    alt_h,
    key.ctrl_c,
  )
  ann.press_and_wait(pressed)
  bo.press_and_wait(pressed)
  expect ann.screen() == bo.screen() and ann.game.app.pending() == bo.game.app.pending()
}

test "a hint comes by the timer, and another h doesn't start it again" {
  var ann = Player.new()
  ann.start(:far_away)
  for _ in 0..100 {
    ann.press(key.hint)
    ann.session.advance(1ms)
    if ann.status() != "Thinking…" { break }
  }

  ann.session.advance(1m)
  expect ann.status() == "Hint: lay this tile. 4 choices to go."
}
