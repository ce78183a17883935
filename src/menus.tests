import system { FakeDisk }
import /test/key
import ./helpers { Move, thick, thin }
import ./player { Player }

with Fs, Disk, FileInfo, FileControl = FakeDisk.new()

test "the help opens and closes, and keys don't reach the garden behind it" {
  var ann = Player.new()
  ann.press(key.help + key.space)
  expect ann.screen().contains("How to play") and ann.screen().contains("q       quit")
  ann.press(each(key.escape, key.enter, key.help))
  expect ann.screen() == Player.new().screen()
}

const key_names: List<Text> = [
  "← →", "↑ ↓", "Space", "Enter", "f", "u", "p", "h", "+", "-", "0", "c", "s", "o", "?", "q",
]

test "at 80 by 24, the key lines name every key, with nothing cut off" {
  var ann = Player.new((80, 24))
  lines = " {ann.screen().lines().last_items(2).join(" ")}"
  expect key_names.all(name => lines.contains(" {name} ")) and not lines.contains("…")
}

test "at 80 by 24, the help names every key, with nothing cut off" {
  var ann = Player.new((80, 24))
  ann.press(key.help)
  screen = ann.screen()
  expect screen.contains("How to play") and screen.contains("Enter close")
  expect not screen.contains("…")

  // The dialog's first column has the keys.
  rows = screen.lines().filter_map(line => line.cut_text("│").1)
  named = " {rows.map(row => row.cut_text("  ").0).join(" ")} "
  expect key_names.all(name => named.contains(" {name} "))
}

test "the menu lists each challenge's flowers and par, and opens at the first" {
  var ann = Player.new()
  ann.press(key.challenges)
  expect ann.dialog_rows("Free garden", 8) == [
    "Free garden",
    "First flower      1 flower      par 2",
    "The border        5 flowers     par 3",
    "Fairy ring        10 flowers    par 3",
    "Heart             10 flowers    par 4",
    "Two gates         2 flowers     par 4",
    "Far away          1 flower      par 4",
    "The whole lawn    10 flowers    par 5",
  ]
  expect ann.status_after(key.enter)
    == "Cover every ❀ with few choices. Enter lays a thick tile. Space changes it."
}

test "once the last challenge is won, the menu offers a free garden, which starts unasked" {
  set_time_limit(120s)
  var ann = Player.new()
  ann.start(:whole_lawn)
  ann.lay_hinted(5)
  expect ann.status_after(key.challenges + key.enter)
    == "Enter lays a thick tile. Space changes it."
  heading = copy ann.screen().lines()[0]
  expect heading.contains("Never Repeating Tile Garden") and heading.contains("0 choices, 0 tiles")
  expect ann.game.dialog is none
}

test "a challenge is won at par, and the menu then offers the next" {
  var ann = Player.new()
  ann.press(key.challenges + key.enter)
  expect ann.screen().contains("First flower: 0 of 1 covered, par 2")
  ann.play([thin])
  expect ann.screen().contains("❀") and not ann.screen().contains("Covered")
  ann.play([thin])
  expect ann.screen().contains("Covered in 2 choices. Nobody could do it in fewer!")
  expect ann.screen().contains("✿") and not ann.screen().contains("❀")

  ann.press(key.challenges + key.enter)
  expect ann.game.app.challenge == :border and ann.game.app.garden.turns.is_empty()
}

test "the heading counts the covered flowers, and only all of them win" {
  var ann = Player.new(), counts = List<Size>()
  ann.press(key.challenges + key.down + key.enter)
  for move in [thin, thin, Move { place: 6, shape: :thick }] {
    ann.play([move])
    tiles = ann.game.app.garden.patch.tiles
    count = Challenge.border.flowers().count(flower => tiles.any(laid => laid.covers(flower)))
    expect ann.screen().contains("The border: {count} of 5 covered")
    expect ann.screen().contains("Covered in") == (count == 5)
    counts.push(count)
  }

  expect counts == [0, 1, 5]
}

test "a win isn't announced until the tiles have settled" {
  var ann = Player.new()
  ann.press(key.challenges + key.enter)
  ann.play([thin, thin])
  ann.press(key.enter)
  expect ann.screen().contains("1 of 1 covered") and not ann.screen().contains("Covered in")
  ann.wait()
  expect ann.screen().contains("Covered in 3 choices")
}

test "a win over par says so" {
  var ann = Player.new()
  ann.press(key.challenges + key.enter)
  ann.play([thin, thick, thick])
  expect ann.screen().contains("Covered in 3 choices. It can be done in 2.")
}

test "every flower is in sight when a challenge starts" {
  challenge = each(Challenge.all)
  var ann = Player.new()
  ann.press(key.challenges + key.down.repeat(Int(challenge)) + key.enter)

  // The message has one too, and the close-up may have more.
  expect ann.screen().count("❀") > challenge.flowers().size
}

test "the menu's first row starts a free garden" {
  var ann = Player.new()
  ann.press(key.challenges + key.enter + key.challenges + key.up + key.enter)
  expect ann.game.app.challenge is none and ann.game.dialog is none
}

test "a patch isn't discarded without a yes" {
  var ann = Player.new()
  ann.play([thin])
  before = ann.screen()
  ann.press(each(key.quit, key.challenges + key.enter))
  expect ann.screen().contains("This patch isn't saved")
  ann.press(each(key.no, key.escape, key.enter + key.no))
  expect ann.screen() == before and not ann.session.has_quit()
  ann.press(key.quit + key.yes)
  expect ann.session.has_quit()
}

test "an empty garden quits at once" {
  var ann = Player.new()
  ann.press(key.quit)
  expect ann.session.has_quit()
}
