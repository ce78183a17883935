// tile-garden [FOLDER]
//
// Shows a screen on the terminal until the user quits.
import cli
import io
import screen_io { ScreenIo }
import terminal
import extra/term_ui as ui
import ./app { App }
import ./game { Game }
import ./menus
import ./screen

// Only the question about a name that's taken can replace a file, and only the one about an unsaved
// patch can skip the check for one.
claim never uses files except [
  files.read,
  io.make_folders,
  io.save_new,
  io.sync,
  menus.overwrite_dialog,
]

claim never uses Game.perform except [Game.request, menus.discard_dialog]

// No patch is written but by these, each of which claims what the verdict then says.
claim never uses io.save_new except [Game.save, Game.keep_win]
claim never uses io.save except [Game.overwrite]
claim never uses App.judge_new_win except [Game.keep_win]
claim never uses App.count_win_as_kept except [Game.save, Game.overwrite]

// Game.save is only for a name that the player has entered, so nothing but a new win is saved
// unasked.
claim never uses Game.save except [menus.save_dialog]

// No tiles settle without a look for a new win.
claim never uses App.tick except [Game.tick]

// Grows a floor of Penrose tiles, one choice at a time.
data Options {
  folder: cli.File?,  // where patches are saved (default: gardens)
}

Options is cli.Cli { folder as "FOLDER" }

// How long the program has to finish after a signal such as SIGTERM.
const time_to_stop = 5s

// Takes over the terminal, runs the view until it ends, and then puts the terminal back.
fn run_on_screen(edit game: Game) -> ui.Ending {
  (ending, received) = terminal.full_screen(time_to_stop, tty => with ScreenIo = tty.io() {
    // `ui.run` would copy the whole patch for every key and every frame of growth.
    options = ui.Options { uses_mouse: false }
    ui.run_without_undo(options, (edit provider) => with ui.View = edit provider {
      screen.show(edit game)
    })
  })

  // If a signal stopped the program, it exits by that signal once main has returned.
  if received is some(signal) { Signals.exit_with_signal(signal) }
  ending
}

fn main() -> u8 {
  options = cli.read<Options>("tile-garden") catch e { return cli.report(e) }
  folder: Path = options.folder?.path() else "gardens"
  var game = Game.new(folder)
  ending = run_on_screen(edit game) catch e {
    return io.report(1, "tile-garden: can't use the terminal: {e}")
  }

  match ending {
    :quit => 0
    :interrupted => 130  // as a shell reports Ctrl-C
  }
}
