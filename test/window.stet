// The built program, PROGRAM, on a terminal of its own, for the scripts that type into it.
import exec
import settings
import tasks
import extra/tui
import ./key

// `screen` is a terminal emulator, on which the program's output is played.
pub type Window { child: exec.Child, screen: tui.Pane }

pub fn Window.open() -> Window {
  program = settings.program("PROGRAM") else panic("PROGRAM isn't set")
  options = exec.Start {
    input: :terminal,
    output: :terminal,
    rows: 24,
    columns: 80,
    input_permit: exec.any_input(),
  }

  :started(child) = exec.start(program, options) else panic("it didn't start")
  var window = Window { child, screen: tui.Pane.new(80, 24, 0) }
  window.wait_for("0 choices, 0 tiles")
  window
}

pub fn Window.text(self) -> Text { @screen.frame(0).text() }

// Waits until the screen shows the text, or until it doesn't.
pub fn Window.wait_for(edit self, text: Str, is_shown: Bool = true) {
  terminal = Exec.stream(@child, :input) else panic("it has no terminal")
  while @text().contains(text) != is_shown {
    output = tasks.limit_waits(60s, () => terminal.next()) catch _ { none }
    _ = @screen.push(output else panic("it stopped at {@text()}, awaiting {text}"))
  }
}

// Types the keys, and waits for the screen to show the text.
pub fn Window.press(edit self, keys: Str, expected: Str) {
  terminal = Exec.stream(@child, :input) else panic("it has no terminal")
  terminal.add(keys.bytes)
  @wait_for(expected)
}

// Makes the first choices of "the walk", and lets each one's tiles settle.
pub fn Window.walk(edit self, choices: Size) {
  @press(key.walk(1), "Choice 1 forced 2 tiles")
  for number in 2..=choices { @press(key.walk(number), "Choice {number} forced") }
}

// Types the keys, which have to end the program cleanly.
pub fn Window.quit(edit self, keys: Str) {
  terminal = Exec.stream(@child, :input) else panic("it has no terminal")
  terminal.add(keys.bytes)

  // Read to the end, since it can't end while the terminal's buffer is full.
  while tasks.limit_waits(60s, () => terminal.next()) is not none {}
  if not exec.wait_for_end(@child) is :exited(0) { panic("it didn't end cleanly") }
}
