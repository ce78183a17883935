// Runs the real main on a simulated machine.
import extra/tui
import server/scenarios { HostProcess, becomes_true, start_command }
import ./main

fn screen(program: HostProcess) -> Text {
  var pane = tui.Pane.new(80, 24, 0)
  _ = pane.push(program.terminal_output().bytes)
  pane.frame(0).text()
}

// Types the keys, and waits for the screen to show the text.
fn press(program: HostProcess, keys: Str, expected: Str) {
  program.type_text(keys)
  expect becomes_true(5s, () => screen(program).contains(expected))
}

test "a saved patch outlives the program" with scenarios {
  scenarios.run(main.main, autostart: false, () => {
    folder = each("", "my/beds")
    first = start_command(folder, has_terminal: true)
    press(first, " \r", "Choice 1 forced 2 tiles. ")
    press(first, "\r", "Choice 2 forced 9 tiles. ")
    press(first, "srose\r", "The patch is saved")
    first.signal(:kill)

    second = start_command(folder, has_terminal: true)
    press(second, "o\r", "2 choices, 13 tiles")
    second.type_text("q")
    expect second.wait_for_exit(1s) == 0
  })
}
