// The whole screen: the garden, with any dialog over it.
import extra/term_ui as ui
import ./controls
import ./game { Game }
import ./menus
import ./view

// This runs again after every key or timer, so change the state only inside a handler, such as
// `if ui.is_pressed(…)` or `if ui.every(…)`.
pub fn show(edit game: Game) {
  (columns, rows) = view.show(game.app)
  controls.show_key_lines()
  controls.handle_keys(edit game, columns, rows)
  controls.run_timers(edit game)
  menus.show(edit game)
  if game.has_quit { ui.quit() }
}
