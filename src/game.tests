import system { FakeDisk }
import ./garden
import ./helpers { dead_end }
import ./player { Player, down }

with Fs, Disk, FileInfo, FileControl = FakeDisk.new()

fn player_after(choices: Size) -> Player {
  var ann = Player.new()
  ann.play(dead_end[..choices])
  ann
}

fn saved_choices(name: Str) -> Size { Record.decode(io.read("gardens/{name}.json")).choices.size }

test "a saved patch can be left without a question, until it changes" {
  var ann = player_after(2)
  ann.press("s quince \r")
  expect ann.screen().contains("The patch is saved as quince.") and saved_choices("quince") == 2

  is_changed = each(false, true)
  ann.press(if is_changed { "\ruq" } else { "\rq" })
  expect ann.session.has_quit() == not is_changed
}

test "another player's patch is replaced only after a yes" {
  var ann = player_after(2), bo = player_after(3)
  ann.press("srose\r")
  bo.press("srose\r")
  expect bo.screen().contains("Replace the patch that's saved as rose?")
  bo.press("\rn2\r\r")
  expect saved_choices("rose") == 2 and saved_choices("rose2") == 3
  bo.press("s\x7f\ry")
  expect saved_choices("rose") == 3
}

test "a blank name isn't taken" {
  var ann = player_after(1)
  ann.press("s  \r")
  expect ann.screen().contains("Save the patch as") and Fs.files.is_empty()
}

test "a name can't lead out of the folder" {
  var ann = player_after(1)
  ann.press("s{each("../rose", "/rose", "a/b")}\r")
  expect ann.screen().contains("The patch wasn't saved") and Fs.files.is_empty()
}

test "a failed save says so, keeps the old file, and doesn't count as saved" {
  var ann = player_after(2)
  ann.press("srose\r\ru")
  Fs.free_bytes = 0
  ann.press(each("s\ry", "s2\r"))
  expect ann.screen().contains("The patch wasn't saved") and saved_choices("rose") == 2
  ann.press("\rq")
  expect ann.screen().contains("This patch isn't saved")
}

test "a patch opens as it was saved, with its challenge and its undo" {
  var ann = Player.new()
  ann.press("c{down}\r")
  ann.play(dead_end[..3])
  ann.press("srose\r\r")
  var bo = player_after(1)
  bo.press("sdaisy\r\ro{down}\r")
  bo.wait()
  expect bo.game.app.garden.patch == ann.game.app.garden.patch
  expect bo.screen().contains("The border") and not bo.game.has_unsaved_work()

  ann.press("u")
  bo.press("u")
  expect bo.screen() == ann.screen()
}

test "opening asks before it discards a patch, and can be stopped" {
  var ann = player_after(3)
  ann.press("srose\r\ru")
  before = ann.screen()
  ann.press("o\r")
  expect ann.screen().contains("This patch isn't saved")
  ann.press("y")
  expect ann.screen().contains("Opening rose")
  ann.press("\x1b")
  ann.wait()
  expect ann.screen() == before
}

test "a damaged file is explained, and the garden stays as it was" {
  var ann = player_after(3)
  ann.press("srose\r\r")
  before = ann.screen()
  saved = io.read_text("gardens/rose.json")
  (damaged, reason) = each(
    (saved.first_bytes(40).repeat(1), "doesn't hold a patch"),
    (saved.replace(`"direction":0`, `"direction":10`), "doesn't hold a patch"),
    (saved.replace(`"direction":0`, `"direction":1`), "Its choice 1 breaks the rules."),
  )
  io.save("gardens/rose.json", damaged)
  ann.press("o\r")
  ann.wait()
  expect ann.screen().contains(reason)
  ann.press("\r")
  expect ann.screen() == before
}

test "with nothing saved, opening says so" {
  var ann = Player.new()
  if each(false, true) { Fs.files["gardens/notes.txt"] = [] }
  ann.press("o")
  expect ann.screen().contains("No patches are saved yet")
}

table Key    | bytes: Str {
  enter      | "\r"
  space      | " "
  right      | "\x1b[C"
  left       | "\x1b[D"
  up         | "\x1b[A"
  down       | "\x1b[B"
  escape     | "\x1b"
  undo       | "u"
  zoom_in    | "+"
  zoom_out   | "-"
  challenges | "c"
  save       | "s"
  open       | "o"
  yes        | "y"
  no         | "n"
}

test "whatever is pressed, the garden is the one that its choices make" (steps: List<(Key, Bool)>) {
  set_time_limit(120s)
  var ann = Player.new((40, 12))
  for (key, waits) in steps.first_items(30) {
    if ann.game.app.garden.patch.tiles.size > 100 { break }
    ann.press(key.bytes)
    if waits { ann.wait() }
  }

  ann.wait()
  var expected = garden.Garden.new()
  for choice in ann.game.record().choices {
    expected.choose(choice)
    helpers.grow_fully(edit expected)
  }

  expect ann.game.app.garden.patch == expected.patch
}
