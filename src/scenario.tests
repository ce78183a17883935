// Runs the real main on a simulated machine.
import extra/tui
import server/scenarios { HostProcess, becomes_true, main_host, start_command }
import /test/key
import ./main

fn screen(program: HostProcess) -> Text {
  var pane = tui.Pane.new(80, 24, 0)
  _ = pane.push(program.terminal_output().bytes)
  pane.frame(0).text()
}

// Types the keys, and waits for the screen to show the text.
fn press(program: HostProcess, keys: Str, expected: Str) {
  program.type_text(keys)
  expect becomes_true(5s, () => screen(program).contains(expected))
}

// Starts the program, and makes the walk's first choices.
fn start_walk(choices: Size) -> HostProcess {
  program = start_command("", has_terminal: true)
  press(program, "", "0 choices")
  for number in 1..=choices { press(program, key.walk(number), "Choice {number} forced") }
  program
}

test "a saved patch outlives the program" with scenarios {
  scenarios.run(main.main, autostart: false, () => {
    folder = each("", "my/beds")
    first = start_command(folder, has_terminal: true)
    press(first, key.space + key.enter, "Choice 1 forced 2 tiles. ")
    press(first, key.enter, "Choice 2 forced 9 tiles. ")
    press(first, key.save + "rose" + key.enter, "The patch is saved")
    first.signal(:kill)

    second = start_command(folder, has_terminal: true)
    press(second, key.open + key.enter, "2 choices, 13 tiles")
    second.type_text(key.quit)
    expect second.wait_for_exit(1s) == 0
  })
}

test "the first win in README.md goes as it's shown there" with scenarios {
  scenarios.run(main.main, autostart: false, () => {
    program = start_walk(0)
    goal = "Cover every ❀ with few choices."
    press(program, key.challenges + key.enter, "{goal} Enter lays a thick tile. Space changes it.")
    press(program, key.space, "{goal} Enter lays a thin tile. Space changes it.")
    press(program, key.enter, "Choice 1 forced 2 tiles. Enter lays a thin tile.")
    verdict = "Covered in 2 choices. Nobody could do it in fewer! Saved. Press c for another."
    press(program, key.enter, verdict)
    expect screen(program).contains("First flower: 1 of 1 covered, par 2")
    expect screen(program).contains("2 choices, 13 tiles")
  })
}

test "a win is kept without asking, unless the folder is an ordinary file" with scenarios {
  scenarios.run(main.main, autostart: false, () => {
    is_blocked = each(false, true)
    if is_blocked { scenarios.write_file("beds", "notes") }
    first = start_command("beds", has_terminal: true)
    press(first, key.challenges + key.enter + key.space + key.enter, "Choice 1 forced 2 tiles. ")
    verdict = "Covered in 2 choices. Nobody could do it in fewer!"
    if is_blocked {
      press(first, key.enter, "{verdict} Not saved. Press s to save.")
      press(first, key.quit, "Quit anyway?")
      expect scenarios.read_file("beds") == "notes"
      return
    }

    press(first, key.enter, "{verdict} Saved. Press c for another.")
    first.type_text(key.quit)
    expect first.wait_for_exit(1s) == 0

    second = start_command("beds", has_terminal: true)
    press(second, key.open, "Open a patch")
    press(second, key.enter, "{verdict} Press c for another.")
    expect screen(second).contains("2 choices, 13 tiles")
  })
}

test "Ctrl-C asks about an unsaved patch, and a second one ends the program" with scenarios {
  scenarios.run(main.main, autostart: false, () => {
    program = start_walk(3)
    press(program, key.ctrl_c, "Quit anyway?")
    press(program, key.no + key.help, "How to play")
    expect screen(program).contains("3 choices, 50 tiles")
    press(program, key.ctrl_c, "Quit anyway?")
    expect not screen(program).contains("How to play")

    (answer, status) = each((key.ctrl_c, 130), (key.yes, 0))
    program.type_text(answer)
    expect program.wait_for_exit(1s) == status
    expect not main_host().edit_disk((edit disk) => disk.is_folder("gardens"))
  })
}

test "Ctrl-C ends the program at once if the patch is saved or empty" with scenarios {
  scenarios.run(main.main, autostart: false, () => {
    choices = each(0, 3)
    program = start_walk(choices)
    if choices > 0 {
      press(program, key.save + "rose" + key.enter, "The patch is saved")
    }

    program.type_text(if choices > 0 { key.enter + key.ctrl_c } else { key.ctrl_c })
    expect program.wait_for_exit(1s) == 130
  })
}

test "a signal ends the program without a question" with scenarios {
  scenarios.run(main.main, autostart: false, () => {
    program = start_walk(1)
    program.signal(each(:int, :term, :hup))
    expect program.wait_for_exit(1s) is not none and not screen(program).contains("Quit anyway?")
  })
}
