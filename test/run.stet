// Types into the built program, PROGRAM, on a terminal of its own, and checks what it draws.
//
// It grows a patch of over a hundred thousand tiles, saves it, undoes its last choice and opens it.
import exec
import net
import settings
import tasks
import extra/tui

// Plays the program's output on `screen`, which is a terminal emulator, until that shows `text`.
fn wait_for(terminal: net.Conn, edit screen: tui.Pane, text: Str) {
  while not screen.frame(0).text().contains(text) {
    output = tasks.limit_waits(60s, () => terminal.next()) catch _ { none }
    _ = screen.push(output else panic("it didn't show {text}, but {screen.frame(0).text()}"))
  }
}

fn main() {
  program = settings.program("PROGRAM") else panic("PROGRAM isn't set")
  options = exec.Start {
    input: :terminal,
    output: :terminal,
    rows: 24,
    columns: 80,
    input_permit: exec.any_input(),
  }

  :started(child) = exec.start(program, options) else panic("it didn't start")
  terminal = Exec.stream(child, :input) else panic("it has no terminal")
  var screen = tui.Pane.new(80, 24, 0)
  wait_for(terminal, edit screen, "0 choices, 0 tiles")
  terminal.add(" \r".bytes)
  wait_for(terminal, edit screen, "Choice 1 forced 2 tiles")
  for number in 2..=11 {
    terminal.add("\x1b[A\x1b[A\r".bytes)
    wait_for(terminal, edit screen, "Choice {number} forced")
  }

  wait_for(terminal, edit screen, "11 choices, 114,742 tiles")
  terminal.add("slarge\r".bytes)
  wait_for(terminal, edit screen, "The patch is saved")
  terminal.add("\ru".bytes)

  // A frame arrives in pieces from the top, so wait for its last line to change.
  wait_for(terminal, edit screen, "Choice 10 forced")
  wait_for(terminal, edit screen, "10 choices, 16,465 tiles")
  terminal.add("o\ry".bytes)
  wait_for(terminal, edit screen, "Choice 11 forced 98,276 tiles")
  terminal.add("q".bytes)

  // Read to the end, since it can't end while the terminal's buffer is full.
  while tasks.limit_waits(60s, () => terminal.next()) is not none {}
  if not exec.wait_for_end(child) is :exited(0) { panic("it didn't end cleanly") }
}
