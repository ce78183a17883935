// What the screen shows, and what each key does.
import extra/term_ui as ui
import extra/tui { Style }
import ./app { App }
import ./camera { Camera }
import ./picture

const tick = 33ms

// This runs again after every key or timer, so change the state only inside a handler, such as
// `if ui.is_pressed(…)` or `if ui.every(…)`.
pub fn show(edit app: App) {
  heading(app)
  garden_picture(app)
  ui.label(status(app))
  ui.label("←→ walk  ↑↓ run  Space shape  Enter lay  u undo  q quit", style: Style { dim: true })
  handle_keys(edit app)
  if app.is_growing() and ui.every("growth", tick) { app.tick() }
}

fn handle_keys(edit app: App) {
  if ui.is_pressed(:left) { app.walk(-1) }
  if ui.is_pressed(:right) { app.walk(1) }
  if ui.is_pressed(:down) { app.run(-1) }
  if ui.is_pressed(:up) { app.run(1) }
  if ui.is_pressed(:char(' ')) { app.flip_shape() }
  if ui.is_pressed(:enter) { app.lay() }
  if ui.is_pressed(:char('u')) { app.undo() }
  if ui.is_pressed(:char('q')) { ui.quit() }
}

fn heading(app: App) {
  choices = app.garden.turns.size.with_noun("choice", "choices")
  ui.row(gap: 2, () => {
    ui.label("Never Repeating Tile Garden", style: Style { bold: true }, width: :fill)
    ui.label("{choices}, {tile_count(app.garden.patch.tiles.size)}")
  })
}

fn tile_count(count: Size) -> Text {
  if count == 1 { "1 tile" } else { "{count.with_commas()} tiles" }
}

fn status(app: App) -> Text {
  garden = app.garden
  number = garden.turns.size
  offer = "Enter lays a {app.shape.name} tile."
  if number == 0 { return "{offer} Space changes its shape." }

  forced = garden.tiles_brought_by(number - 1) - 1
  match garden.state {
    :growing(_) => "Choice {number} has forced {tile_count(forced)} so far…"
    :stuck(_) => "Dead end: nothing fits at the ✗. Press u to undo choice {number}."
    :settled(_) if forced == 0 => "Choice {number} forced nothing. {offer}"
    :settled(_) => "Choice {number} forced {tile_count(forced)}. {offer}"
  }
}

fn garden_picture(app: App) {
  ui.canvas((edit frame) => {
    camera = Camera.fitting(app.bounds, frame.columns, frame.rows)
    picture.draw(edit frame, camera, app.garden, app.pending())
  })
}
