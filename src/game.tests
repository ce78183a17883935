import system { FakeDisk }
import ./helpers { dead_end }
import ./player { Player }

with Fs, Disk, FileInfo, FileControl = FakeDisk.new()

fn player_after(choices: Size) -> Player {
  var ann = Player.new()
  ann.play(dead_end[..choices])
  ann
}

fn saved_choices(name: Str) -> Size { Record.decode(io.read("gardens/{name}.json")).choices.size }

test "a saved patch can be left without a question, until it changes" {
  var ann = player_after(2)
  ann.press("s quince \r")
  expect ann.screen().contains("The patch is saved as quince.") and saved_choices("quince") == 2

  is_changed = each(false, true)
  ann.press(if is_changed { "\ruq" } else { "\rq" })
  expect ann.session.has_quit() == not is_changed
}

test "another player's patch is replaced only after a yes" {
  var ann = player_after(2), bo = player_after(3)
  ann.press("srose\r")
  bo.press("srose\r")
  expect bo.screen().contains("Replace the patch that's saved as rose?")
  bo.press("\rn2\r\r")
  expect saved_choices("rose") == 2 and saved_choices("rose2") == 3
  bo.press("s\x7f\ry")
  expect saved_choices("rose") == 3
}

test "a blank name isn't taken" {
  var ann = player_after(1)
  ann.press("s  \r")
  expect ann.screen().contains("Save the patch as") and Fs.files.is_empty()
}

test "a name can't lead out of the folder" {
  var ann = player_after(1)
  ann.press("s{each("../rose", "/rose", "a/b")}\r")
  expect ann.screen().contains("The patch wasn't saved") and Fs.files.is_empty()
}

test "a failed save says so, keeps the old file, and doesn't count as saved" {
  var ann = player_after(2)
  ann.press("srose\r\ru")
  Fs.free_bytes = 0
  ann.press(each("s\ry", "s2\r"))
  expect ann.screen().contains("The patch wasn't saved") and saved_choices("rose") == 2
  ann.press("\rq")
  expect ann.screen().contains("This patch isn't saved")
}
