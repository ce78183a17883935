// The question about a name that's taken comes at once, whatever is in that file's place.
import file_details
import io
import ./key
import ./window { Window }

fn save_a_large_patch() {
  var window = Window.open()
  window.walk(12)
  window.wait_for("12 choices, 791,437 tiles")
  window.press(key.save + "big" + key.enter, "The patch is saved")
  window.quit(key.enter + key.quit)
}

fn expect_question(name: Str, that_one: Str) {
  var window = Window.open()
  window.press(key.enter, "Choice 1 forced")
  asked = Clock.monotonic()
  window.press(key.save + name + key.enter, "y replace it")
  if Clock.monotonic() - asked > 1s { panic("the question about {name} took over a second") }
  for line in ["That one: {that_one}", "This one: Free garden, 1 choice"] {
    if not window.text().contains(line) { panic("{line} isn't in {window.text()}") }
  }

  window.quit(key.ctrl_c + key.yes)
}

fn main() {
  save_a_large_patch()
  expect_question("big", "Free garden, 12 choices")

  file_details.make_pipe("gardens/pipe.json", mode: 0x180)
  expect_question("pipe", "can't be read as a patch")
  io.make_folders("gardens/folder.json")
  expect_question("folder", "can't be read as a patch")
}
