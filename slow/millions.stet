// Grows and opens millions of tiles in the built program, which is too slow for the gate.
// README.md says how to run it.
import io
import /src/record { Record }
import /test/window { Window }

fn main() {
  var first = Window.open()
  first.walk(12)
  first.wait_for("12 choices, 791,437 tiles")
  first.press("p", "would force")
  first.press("p", "Choice 12 forced")
  first.press("\x1b[A\x1b[A\r", "Paused after 1,000,000 tiles")
  first.wait_for("13 choices, 1,791,438 tiles")
  if not first.text().lines().any(line => line.contains("│█ 13 ") and line.contains("1,000,000")) {
    panic("the legend doesn't have the whole count in {first.text()}")
  }

  first.press("shuge\r", "The patch is saved")
  first.quit("\rq")

  // The bad choice can't be found out until all of the thirteenth's tiles have grown.
  var damaged = Record.decode(io.read("gardens/huge.json"))
  damaged.choices.push(damaged.choices[0])
  io.save("gardens/huge.json", damaged.encode())

  var second = Window.open()
  second.walk(3)
  second.press("o\r", "Leave it for another?")
  second.press("y", "Paused after 1,000,000 tiles")
  second.press("\r", "Paused after 2,000,000 tiles")

  // A key that came straight after Esc would be read as Alt and that key.
  second.press("\x1b", "3 choices, 50 tiles")
  second.wait_for("Opening huge", is_shown: false)
  second.press("q", "Quit anyway?")
  second.wait_for("3 choices, 50 tiles")
  second.quit("y")
}
