// The garden's screen, and the keys that play in it.
import extra/term_ui as ui
import extra/tui { Color, Frame, Style }
import ./app { Advice, App, Keeping }
import ./camera { Camera }
import ./picture
import ./preview { Preview }
import ./tile { Shape }

const close_up_scale = 9.0
const legend_rows = 5

// This runs again after every key or timer, so change the state only inside a handler, such as
// `if ui.is_pressed(…)` or `if ui.every(…)`.
pub fn show(edit app: App) {
  heading(app)
  ui.row(height: :fill, gap: 1, () => {
    garden_picture(edit app)
    ui.column(width: :percent(35), () => {
      close_up(app)
      legend(app)
    })
  })

  status_line(app)
  handle_keys(edit app)
  if app.is_looking_ahead() and ui.every("preview", 1ms) { app.look_ahead() }
  if app.is_thinking() and ui.every("hint", 1ms) { app.think() }
}

fn handle_keys(edit app: App) {
  // This sees every key, even one that has no job, and then passes it on.
  ui.intercept_keys(event => {
    if event is :key(_, _) and event is not :key(:char('h'), :plain) { app.drop_hint() }
    false
  })

  if ui.is_pressed(:left) { app.walk(-1) }
  if ui.is_pressed(:right) { app.walk(1) }
  if ui.is_pressed(:down) { app.run(-1) }
  if ui.is_pressed(:up) { app.run(1) }
  if ui.is_pressed(:char(' ')) { app.flip_shape() }
  if ui.is_pressed(:enter) { app.proceed() }
  if ui.is_pressed(:char('f')) { app.hurry() }
  if ui.is_pressed(:char('u')) { app.undo() }
  if ui.is_pressed(:char('p')) { app.toggle_preview() }
  if ui.is_pressed(:char('h')) { app.ask_for_hint() }
}

fn heading(app: App) {
  choices = choice_count(app.garden.turns.size)
  ui.row(gap: 2, () => {
    ui.label(title(app), style: Style { bold: true }, width: :fill)
    ui.label("{choices}, {tile_count(app.garden.patch.tiles.size)}")
  })
}

fn title(app: App) -> Text {
  challenge = app.challenge else return "Never Repeating Tile Garden"
  flowers = challenge.flowers()
  covered = flowers.count(flower => app.garden.patch.covers(flower))
  "{challenge.title}: {covered} of {flowers.size} covered, par {challenge.par}"
}

fn status_line(app: App) {
  if app.advice is some(advice) {
    ui.label(words_of(advice))
  } else if app.challenge is some(challenge) and challenge.is_won(app.garden) {
    ui.label(verdict(app.garden.turns.size, challenge.par, app.keeping), style: Style {
      color: :green,
      bold: true,
    })
  } else {
    color: Color = if app.garden.state is :stuck(_) { :red } else { :usual }
    ui.label(status(app), style: Style { color })
  }
}

fn words_of(advice: Advice) -> Text {
  match advice {
    :thinking(_) => "Thinking…"
    :given(:lay(_, to_go)) => "Hint: lay this tile. {choice_count(to_go)} to go."
    :given(:undo(count)) => "Hint: undo {choice_count(count)} to reach par."
    :needs_challenge => "Hints are for challenges."
  }
}

fn verdict(choices: Size, par: Size, keeping: Keeping?) -> Text {
  remark = if choices <= par { "Nobody could do it in fewer!" } else { "It can be done in {par}." }
  ending = match keeping {
    some(:kept) => "Saved. Press c for another."
    some(:unkept) => "Not saved. Press s to save."
    some(:eligible) | none => "Press c for another."
  }

  "Covered in {choices} choices. {remark} {ending}"
}

pub fn choice_count(count: Size) -> Text { count.with_noun("choice", "choices") }

fn tile_count(count: Size) -> Text {
  if count == 1 { "1 tile" } else { "{count.with_commas()} tiles" }
}

fn status(app: App) -> Text {
  if app.is_looking_ahead() { return "Looking ahead…" }
  if app.finished_preview() is some(ahead) {
    return "This {ahead.choice.shape.name} tile would {forecast(app, ahead)}."
  }

  garden = app.garden
  number = garden.turns.size
  offer = "Enter lays a {app.shape.name} tile."
  if number == 0 {
    goal = if app.challenge is none { "" } else { "Cover every ❀ with few choices. " }
    return "{goal}{offer} Space changes it."
  }

  forced = garden.tiles_brought_by(number - 1) - 1
  match garden.state {
    :growing(_) if app.is_paused() =>
      "Paused after {tile_count(forced)}. Enter grows more, and u undoes them."
    :growing(_) => "Choice {number} has forced {tile_count(forced)} so far. Press f to hurry it."
    :stuck(_) => "Dead end: nothing fits at the ✗. Press u to undo choice {number}."
    :settled(_) if forced == 0 => "Choice {number} forced nothing. {offer}"
    :settled(_) => "Choice {number} forced {tile_count(forced)}. {offer}"
  }
}

pub fn forecast(app: App, ahead: Preview) -> Text {
  count = ahead.forced().size
  if ahead.outlook is :dead_end(_) { return "lead to a dead end" }
  if ahead.outlook is :too_far { return "force more than {tile_count(count)}" }

  forces = if count == 0 { "force nothing" } else { "force {tile_count(count)}" }
  if app.challenge is none { return forces }
  flowers = app.flowers()
  covered = ahead.count_covered(app.garden.patch, flowers)
  if covered == flowers.size {
    "{forces} and win"
  } else {
    "{forces} and cover {covered} of {flowers.size}"
  }
}

fn garden_picture(edit app: App) {
  ui.with_size((columns, rows) => {
    ui.canvas((edit frame) => draw(edit frame, app, app.camera(frame.columns, frame.rows)))
    if ui.is_pressed(:char('+')) or ui.is_pressed(:char('=')) { app.zoom_in(columns, rows) }
    if ui.is_pressed(:char('-')) { app.zoom_out(columns, rows) }
    if ui.is_pressed(:char('0')) { app.show_whole() }
  })
}

fn close_up(app: App) {
  ui.panel("Close up", height: :fill, () => ui.canvas((edit frame) => {
    camera = Camera {
      center: app.focus(),
      scale: close_up_scale,
      columns: frame.columns,
      rows: frame.rows,
    }

    draw(edit frame, app, camera)
  }))
}

fn draw(edit frame: Frame, app: App, camera: Camera) {
  picture.draw(edit frame, camera, app.garden, app.pending(), app.finished_preview(), app.flowers())
}

// The key to the colors, for the latest choices.
fn legend(app: App) {
  turns = app.garden.turns
  ui.panel("Choices", height: :fixed(legend_rows + 2), () => {
    for index in max(turns.size - legend_rows, 0)..turns.size {
      forced = app.garden.tiles_brought_by(index) - 1
      ui.label(legend_row(index + 1, turns[index].choice.shape, forced), style: Style {
        color: picture.color_of(index),
      })
    }
  })
}

// At 80 columns there are 25 for this, and a count below a billion can take 11.
fn legend_row(number: Size, shape: Shape, forced: Size) -> Text {
  "█ {"{number}".pad_start(2)} {shape.name.pad_end(5)} +{forced.with_commas()}"
}
