// Grows and opens millions of tiles in the built program, which is too slow for the gate.
// README.md says how to run it.
import io
import /src/record { Record }
import /test/key
import /test/window { Window }

fn main() {
  var first = Window.open()
  first.walk(12)
  first.wait_for("12 choices, 791,437 tiles")
  first.press(key.preview, "would force")
  first.press(key.preview, "Choice 12 forced")
  first.press(key.walk(13), "Paused after 1,000,000 tiles")
  first.wait_for("13 choices, 1,791,438 tiles")
  if not first.text().lines().any(line => line.contains("│█ 13 ") and line.contains("1,000,000")) {
    panic("the legend doesn't have the whole count in {first.text()}")
  }

  first.press(key.save + "huge" + key.enter, "The patch is saved")
  first.quit(key.enter + key.quit)

  // The bad choice can't be found out until all of the thirteenth's tiles have grown.
  var damaged = Record.decode(io.read("gardens/huge.json"))
  damaged.choices.push(damaged.choices[0])
  io.save("gardens/huge.json", damaged.encode())

  var second = Window.open()
  second.walk(3)
  second.press(key.open + key.enter, "Leave it for another?")
  second.press(key.yes, "Paused after 1,000,000 tiles")
  second.press(key.enter, "Paused after 2,000,000 tiles")

  // A key that came straight after Esc would be read as Alt and that key.
  second.press(key.escape, "3 choices, 50 tiles")
  second.wait_for("Opening huge", is_shown: false)
  second.press(key.quit, "Quit anyway?")
  second.wait_for("3 choices, 50 tiles")
  second.quit(key.yes)
}
