// Plays the program through its keys, with no terminal.
import extra/term_ui as ui
import extra/tui { Frame }
import ./app { App }
import ./helpers { Move }
import ./view

pub const right = "\x1b[C"
pub const left = "\x1b[D"
pub const up = "\x1b[A"
pub const down = "\x1b[B"

pub type Player { pub app: App, pub session: ui.Session }

pub fn Player.new(size: (Int, Int) = (80, 24)) -> Player {
  Player { app: App.new(), session: ui.Session.new(size) }
}

pub fn Player.frame(edit self) -> Frame {
  edit app = @app
  @session.render((edit provider) => with ui.View = edit provider { view.show(edit app) })
}

pub fn Player.screen(edit self) -> Text { @frame().text() }

pub fn Player.press(edit self, keys: Str) {
  @session.send_keys(keys)
  _ = @frame()
}

// Lets the tiles finish growing, without drawing each step.
pub fn Player.wait(edit self) {
  while @app.is_growing() { @app.tick() }
}

pub fn Player.play(edit self, moves: [Move]) {
  for move in moves {
    choice = helpers.choice_for(@app.garden, move)
    while @app.pending()?.edge != choice.edge { @app.walk(1) }
    @press(if @app.shape == move.shape { "\r" } else { " \r" })
    @wait()
  }
}
