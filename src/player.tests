// Plays the program through its keys, with no terminal.
import extra/term_ui as ui
import extra/tui { Frame }
import ./challenge { Challenge }
import ./game { Game }
import ./helpers { Move }
import ./menus

pub const right = "\x1b[C"
pub const left = "\x1b[D"
pub const up = "\x1b[A"
pub const down = "\x1b[B"
pub const ctrl_c = "\x03"

pub type Player { pub game: Game, pub session: ui.Session }

pub fn Player.new(size: (Int, Int) = (80, 24)) -> Player {
  Player { game: Game.new("gardens"), session: ui.Session.new(size) }
}

pub fn Player.frame(edit self) -> Frame {
  edit game = @game
  @session.render((edit provider) => with ui.View = edit provider { menus.show(edit game) })
}

pub fn Player.screen(edit self) -> Text { @frame().text() }

pub fn Player.press(edit self, keys: Str) {
  @session.send_keys(keys)
  _ = @frame()
}

pub fn Player.status(edit self) -> Text {
  lines = @screen().lines().map(line => copy line.trim())
  lines[lines.size - 3]
}

// The two lines under the question about a name that's taken.
pub fn Player.comparison(edit self) -> List<Text> {
  rows = @screen().lines().filter_map(line => copy line.split_text("│").get(1)?.trim())
  asked = rows.find_where(row => row.starts_with("Replace the patch")) else return []
  copy rows[asked + 1..asked + 3]
}

// Lets a patch open and grow until it has finished or paused, and a preview or a hint arrive,
// without drawing each step.
pub fn Player.wait(edit self) {
  while @game.opening?.replay.is_paused() == false { @game.continue_opening() }
  while @game.app.is_growing() { @game.tick() }
  while @game.app.is_thinking() { @game.app.think() }
  while @game.app.is_looking_ahead() { @game.app.look_ahead() }
}

// Presses the keys, waits, and returns the status line.
pub fn Player.status_after(edit self, keys: Str) -> Text {
  @press(keys)
  @wait()
  @status()
}

// From an empty garden.
pub fn Player.start(edit self, challenge: Challenge) {
  @press("c{up.repeat(8)}{down.repeat(Int(challenge) + 1)}\r")
}

pub fn Player.play(edit self, moves: [Move]) {
  for move in moves {
    choice = helpers.choice_for(@game.app.garden, move)
    while @game.app.pending()?.edge != choice.edge { @game.app.walk(1) }
    @press(if @game.app.shape == move.shape { "\r" } else { " \r" })
    @wait()
  }
}

// Carries on "the walk" until it has made this many choices. After 3 it has 50 tiles.
pub fn Player.walk_to(edit self, choices: Size) {
  for made in @game.app.garden.turns.size..choices {
    @press(walk_keys(made + 1))
    @wait()
  }
}

// The keys for the walk's choice of this number.
pub fn walk_keys(number: Size) -> Text {
  if number == 1 { " \r" } else { "{up}{up}\r" }
}
