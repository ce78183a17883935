// Runs the real main on a simulated machine.
import extra/tui
import server/scenarios { HostProcess, becomes_true, main_host, start_command }
import ./main
import ./player { ctrl_c, walk_keys }

fn screen(program: HostProcess) -> Text {
  var pane = tui.Pane.new(80, 24, 0)
  _ = pane.push(program.terminal_output().bytes)
  pane.frame(0).text()
}

// Types the keys, and waits for the screen to show the text.
fn press(program: HostProcess, keys: Str, expected: Str) {
  program.type_text(keys)
  expect becomes_true(5s, () => screen(program).contains(expected))
}

// Starts the program, and makes the walk's first choices.
fn start_walk(choices: Size) -> HostProcess {
  program = start_command("", has_terminal: true)
  press(program, "", "0 choices")
  for number in 1..=choices { press(program, walk_keys(number), "Choice {number} forced") }
  program
}

test "a saved patch outlives the program" with scenarios {
  scenarios.run(main.main, autostart: false, () => {
    folder = each("", "my/beds")
    first = start_command(folder, has_terminal: true)
    press(first, " \r", "Choice 1 forced 2 tiles. ")
    press(first, "\r", "Choice 2 forced 9 tiles. ")
    press(first, "srose\r", "The patch is saved")
    first.signal(:kill)

    second = start_command(folder, has_terminal: true)
    press(second, "o\r", "2 choices, 13 tiles")
    second.type_text("q")
    expect second.wait_for_exit(1s) == 0
  })
}

test "a win is kept without asking, unless the folder is an ordinary file" with scenarios {
  scenarios.run(main.main, autostart: false, () => {
    is_blocked = each(false, true)
    if is_blocked { scenarios.write_file("beds", "notes") }
    first = start_command("beds", has_terminal: true)
    press(first, "c\r \r", "Choice 1 forced 2 tiles. ")
    verdict = "Covered in 2 choices. Nobody could do it in fewer!"
    if is_blocked {
      press(first, "\r", "{verdict} Not saved. Press s to save.")
      press(first, "q", "Quit anyway?")
      expect scenarios.read_file("beds") == "notes"
      return
    }

    press(first, "\r", "{verdict} Saved. Press c for another.")
    first.type_text("q")
    expect first.wait_for_exit(1s) == 0

    second = start_command("beds", has_terminal: true)
    press(second, "o", "Open a patch")
    press(second, "\r", "{verdict} Press c for another.")
    expect screen(second).contains("2 choices, 13 tiles")
  })
}

test "Ctrl-C asks about an unsaved patch, and a second one ends the program" with scenarios {
  scenarios.run(main.main, autostart: false, () => {
    program = start_walk(3)
    press(program, ctrl_c, "Quit anyway?")
    press(program, "n?", "How to play")
    expect screen(program).contains("3 choices, 50 tiles")
    press(program, ctrl_c, "Quit anyway?")
    expect not screen(program).contains("How to play")

    (key, status) = each((ctrl_c, 130), ("y", 0))
    program.type_text(key)
    expect program.wait_for_exit(1s) == status
    expect not main_host().edit_disk((edit disk) => disk.is_folder("gardens"))
  })
}

test "Ctrl-C ends the program at once if the patch is saved or empty" with scenarios {
  scenarios.run(main.main, autostart: false, () => {
    choices = each(0, 3)
    program = start_walk(choices)
    if choices > 0 { press(program, "srose\r", "The patch is saved") }
    program.type_text(if choices > 0 { "\r{ctrl_c}" } else { "{ctrl_c}" })
    expect program.wait_for_exit(1s) == 130
  })
}

test "a signal ends the program without a question" with scenarios {
  scenarios.run(main.main, autostart: false, () => {
    program = start_walk(1)
    program.signal(each(:int, :term, :hup))
    expect program.wait_for_exit(1s) is not none and not screen(program).contains("Quit anyway?")
  })
}
