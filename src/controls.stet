// The garden's keys, the lines that name them, and its timers. The help, in menus, names them too.
import extra/term_ui as ui
import ./app { App }
import ./game { Game }
import ./menus { key_line }

pub const growth_period = 33ms

pub fn show_key_lines() {
  key_line("← → walk  ↑ ↓ run  Space shape  Enter lay  f hurry  u undo  p preview  h hint")
  key_line("+ - zoom  0 whole patch  c challenges  s save  o open  ? help  q quit")
}

// `columns` and `rows` are the main picture's.
pub fn handle_keys(edit game: Game, columns: Size, rows: Size) {
  // This sees every key, even one that has no job or is meant for a dialog.
  ui.intercept_keys(event => {
    if event is :key(_, _) and event is not :key(:char('h'), :plain) { game.app.drop_hint() }

    // A Ctrl-C that isn't taken here ends the program.
    event is :key(:char('c'), :ctrl) and not game.interrupt()
  })

  handle_play_keys(edit game.app)
  handle_zoom_keys(edit game.app, columns, rows)
  handle_menu_keys(edit game)
}

fn handle_play_keys(edit app: App) {
  if ui.is_pressed(:left) { app.walk(-1) }
  if ui.is_pressed(:right) { app.walk(1) }
  if ui.is_pressed(:down) { app.run(-1) }
  if ui.is_pressed(:up) { app.run(1) }
  if ui.is_pressed(:char(' ')) { app.flip_shape() }
  if ui.is_pressed(:enter) { app.proceed() }
  if ui.is_pressed(:char('f')) { app.hurry() }
  if ui.is_pressed(:char('u')) { app.undo() }
  if ui.is_pressed(:char('p')) { app.toggle_preview() }
  if ui.is_pressed(:char('h')) { app.ask_for_hint() }
}

fn handle_zoom_keys(edit app: App, columns: Size, rows: Size) {
  if ui.is_pressed(:char('+')) or ui.is_pressed(:char('=')) { app.zoom_in(columns, rows) }
  if ui.is_pressed(:char('-')) { app.zoom_out(columns, rows) }
  if ui.is_pressed(:char('0')) { app.show_whole() }
}

fn handle_menu_keys(edit game: Game) {
  if ui.is_pressed(:char('?')) { game.dialog = :help }
  if ui.is_pressed(:char('c')) { game.dialog = :challenges(menus.next_challenge_row(game)) }
  if ui.is_pressed(:char('s')) { game.dialog = :save(game.own_files.latest() else "", none) }
  if ui.is_pressed(:char('o')) { game.list_saved() }
  if ui.is_pressed(:char('q')) { game.request(:quit) }
}

// These carry on behind any dialog.
pub fn run_timers(edit game: Game) {
  if game.app.is_looking_ahead() and ui.every("preview", 1ms) { game.app.look_ahead() }
  if game.app.is_thinking() and ui.every("hint", 1ms) { game.app.think() }
  if game.app.is_growing() and ui.every("growth", growth_period) { game.tick() }
}
