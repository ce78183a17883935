// Types into the built program, and checks what it draws.
//
// It grows a patch of over a hundred thousand tiles, saves it, undoes its last choice and opens it.
import ./key
import ./window { Window }

fn main() {
  var window = Window.open()
  window.walk(11)
  window.wait_for("11 choices, 114,742 tiles")
  window.press(key.save + "large" + key.enter, "The patch is saved")

  // A frame arrives in pieces from the top, so wait for its last line to change.
  window.press(key.enter + key.undo, "Choice 10 forced")
  window.wait_for("10 choices, 16,465 tiles")
  window.press(key.open + key.enter + key.yes, "Choice 11 forced 98,276 tiles")
  window.quit(key.quit)
}
