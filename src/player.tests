// Plays the program through its keys, with no terminal.
import io
import extra/term_ui as ui
import extra/tui { Frame, Style }
import /test/key
import ./challenge { Challenge }
import ./game { Game }
import ./helpers { Move }
import ./record { Record }
import ./screen

pub type Player { pub game: Game, pub session: ui.Session }

pub fn Player.new(size: (Int, Int) = (80, 24)) -> Player {
  Player { game: Game.new("gardens"), session: ui.Session.new(size) }
}

// How many choices are in the player's file of this name.
pub fn saved_choices(name: Str) -> Size {
  Record.decode(io.read("gardens/{name}.json")).choices.size
}

pub fn Player.frame(edit self) -> Frame {
  edit game = @game
  @session.render((edit provider) => with ui.View = edit provider { screen.show(edit game) })
}

pub fn Player.screen(edit self) -> Text { @frame().text() }

pub fn Player.press(edit self, keys: Str) {
  @session.send_keys(keys)
  _ = @frame()
}

pub fn Player.status(edit self) -> Text {
  lines = @screen().lines().map(line => copy line.trim())
  lines[lines.size - 3]
}

// Rows and columns are counted from 1.
pub data Cell { row: Size, column: Size, symbol: Char, style: Style }

// The cells to the left of the panels, with the whole of any row that their side doesn't cross.
pub fn Player.main_picture(edit self) -> List<Cell> { @cut_at_panels().0 }

// The close-up and the legend.
pub fn Player.panels(edit self) -> List<Cell> { @cut_at_panels().1 }

fn Player.cut_at_panels(edit self) -> (List<Cell>, List<Cell>) {
  var before = List<Cell>(), after = List<Cell>()
  for index, runs in @frame().runs() {
    var cells = List<Cell>()
    for run in runs {
      for symbol in run.text.chars {
        cells.push(Cell { row: index + 1, column: cells.size + 1, symbol, style: run.style })
      }
    }

    border = cells.find_where(cell => cell.symbol == '│') else cells.size
    before.extend(cells[..border])
    after.extend(cells[border..])
  }

  (before, after)
}

// This many of the open dialog's rows, from the one that starts with `first`.
pub fn Player.dialog_rows(edit self, first: Str, count: Size) -> List<Text> {
  rows = @screen().lines().filter_map(line => copy line.split_text("│").get(1)?.trim())
  start = rows.find_where(row => row.starts_with(first)) else panic("no row starts with {first}")
  copy rows[start..start + count]
}

// The two lines under the question about a name that's taken.
pub fn Player.comparison(edit self) -> List<Text> { copy @dialog_rows("Replace the patch", 3)[1..] }

// Lets a patch open and grow until it has finished or paused, and a preview or a hint arrive,
// without drawing each step.
pub fn Player.wait(edit self) {
  while @game.opening?.replay.is_paused() == false { @game.continue_opening() }
  while @game.app.is_growing() { @game.tick() }
  while @game.app.is_thinking() { @game.app.think() }
  while @game.app.is_looking_ahead() { @game.app.look_ahead() }
}

pub fn Player.press_and_wait(edit self, keys: Str) {
  @press(keys)
  @wait()
  _ = @frame()
}

pub fn Player.status_after(edit self, keys: Str) -> Text {
  @press_and_wait(keys)
  @status()
}

// Types the name in place of any that's offered. The notice or the question is left showing.
pub fn Player.save_as(edit self, name: Str) {
  offered = @begin_save()
  @press(key.backspace.repeat(offered.char_count()) + name + key.enter)
}

// Takes the name that's offered.
pub fn Player.save_again(edit self) { @press(key.save + key.enter) }

// Looks at the name in the dialog for saving, and backs out.
pub fn Player.offered_name(edit self) -> Text {
  offered = @begin_save()
  @press(key.escape)
  offered
}

// Returns the name that's offered.
fn Player.begin_save(edit self) -> Text {
  @press(key.save)
  some(:save(name, _)) = copy @game.dialog else panic("she's asked for a name")
  name
}

pub fn Player.close_notice(edit self) {
  expect @game.dialog is some(:notice(_, _))
  @press(key.enter)
}

// From an empty garden.
pub fn Player.start(edit self, challenge: Challenge) { @press(key.start_row(Int(challenge) + 1)) }

pub fn Player.lay_hinted(edit self, choices: Size) {
  for _ in 0..choices {
    @press_and_wait(key.hint)
    @press_and_wait(key.enter)
  }
}

pub fn Player.play(edit self, moves: [Move]) {
  for move in moves {
    choice = helpers.choice_for(@game.app.garden, move)
    while @game.app.pending()?.edge != choice.edge { @game.app.walk(1) }
    @press(if @game.app.shape == move.shape { key.enter } else { key.space + key.enter })
    @wait()
  }
}

// Carries on "the walk" until it has made this many choices. After 3 it has 50 tiles.
pub fn Player.walk_to(edit self, choices: Size) {
  for made in @game.app.garden.turns.size..choices {
    @press(key.walk(made + 1))
    @wait()
  }
}

pub fn player_who_saved_rose() -> Player {
  var ann = Player.new()
  ann.walk_to(3)
  ann.save_as("rose")
  ann.close_notice()
  ann
}

// She has made three choices in Heart. The thin tile 17 edges to the right leads to a dead end.
pub fn player_near_dead_end() -> Player {
  var ann = Player.new()
  ann.start(:heart)
  ann.press(key.space)
  for edges in [0, 3, 14] { ann.press_and_wait(key.right.repeat(edges) + key.enter) }
  ann
}
