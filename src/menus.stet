// The dialogs that open over the garden, each with its own keys.
import extra/term_ui as ui
import extra/tui { Style }
import ./challenge { Challenge }
import ./game { Action, Game }
import ./record { Summary }
import ./shelf { BadName }
import ./status

const free_garden = "Free garden"

const help_text = """
  Two tiles can share an edge only if their arrows on it match: single (→) or double (⇒), and the same way round. Choose one tile, and every gap with only one legal filling is filled in that choice's color.

  ← →     walk the cursor around the patch
  ↑ ↓     run around it
  Space   offer the other shape, thick or thin
  Enter   lay the tile, or hurry the ones that it forces
  f       hurry those tiles, and never lay one
  u       undo the last choice, and all that it forced
  p       preview what the tile would force, or stop
  h       get a hint that keeps a challenge's par in reach
  + - 0   zoom in, zoom out, show the whole patch
  c       start a challenge, or a new free garden
  s o     save the patch, or open a saved one
  ?       show this help
  q       quit
  """

pub fn show(edit game: Game) {
  match copy game.dialog {
    none => {}
    some(:help) => notice_dialog(edit game, "How to play", help_text)
    some(:challenges(selected)) => challenge_dialog(edit game, selected)
    some(:discard(action, has_file_changed)) => discard_dialog(edit game, action, has_file_changed)
    some(:save(name, problem)) => save_dialog(edit game, name, problem)
    some(:overwrite(name, held)) => overwrite_dialog(edit game, name, held)
    some(:open(names, selected)) => open_dialog(edit game, names, selected)
    some(:notice(title, message)) => notice_dialog(edit game, title, message)
  }

  opening_dialog(edit game)
}

pub fn key_line(keys: Str) { ui.label(keys, style: Style { dim: true }) }

// A dialog that Escape closes.
fn dialog(edit game: Game, title: Str, keys: Str, content: fn(edit Game)) {
  ui.dialog(title, title, width: :fixed(62), () => {
    content(edit game)
    ui.label("")
    key_line(keys)
    if ui.is_pressed(:escape) { game.dialog = none }
  })
}

fn notice_dialog(edit game: Game, title: Str, message: Str) {
  dialog(edit game, title, "Enter close", (edit current) => {
    ui.text(message)
    if ui.is_pressed(:enter) or ui.is_pressed(:char('?')) { current.dialog = none }
  })
}

// The menu's first row is the free garden.
fn challenge_at(row: Size) -> Challenge? { Challenge.all.get(row - 1) }

// The menu opens at the present challenge, or at the next one once that's won.
pub fn next_challenge_row(game: Game) -> Size {
  challenge = game.app.challenge else return 1
  row = Int(challenge) + 1
  if challenge.is_won(game.app.garden) { (row + 1) % (Challenge.all.size + 1) } else { row }
}

fn challenge_dialog(edit game: Game, selected: Size) {
  dialog(edit game, "Challenges", "↑↓ choose  Enter start  Esc back", (edit current) => {
    count = Challenge.all.size + 1
    row = ui.list("challenges", count, selected, height: :fixed(count), row => {
      ui.label(challenge_label(challenge_at(row)))
    })

    current.dialog = :challenges(row)
    if ui.is_pressed(:enter) { current.request(:start(challenge_at(row))) }
  })
}

fn challenge_label(choice: Challenge?) -> Text {
  challenge = choice else return free_garden
  flowers = challenge.flowers().size.with_noun("flower", "flowers")
  "{challenge.title.pad_end(18)}{flowers.pad_end(14)}par {challenge.par}"
}

fn discard_dialog(edit game: Game, action: Action, has_file_changed: Bool) {
  dialog(edit game, "This patch isn't saved", "y discard it  n keep it", (edit current) => {
    if has_file_changed { ui.text("Its file is gone or has changed.") }
    ui.text(if action is :quit { "Quit anyway?" } else { "Leave it for another?" })
    if ui.is_pressed(:char('y')) { current.perform(action, is_confirmed: true) }
    if ui.is_pressed(:char('n')) { current.dialog = none }
  })
}

fn save_dialog(edit game: Game, typed: Str, problem: BadName?) {
  dialog(edit game, "Save the patch as", "Enter save  Esc back", (edit current) => {
    var name: Text = typed
    is_entered = ui.text_input("name", edit name, placeholder: "a name")
    if problem is some(refused) { ui.text(refused.message, style: Style { color: :red }) }
    if name != typed { current.dialog = :save(name, none) }
    if is_entered and not name.is_blank() { current.save(name) }
  })
}

fn overwrite_dialog(edit game: Game, name: Str, held: Summary?) {
  present = game.record().summary()
  dialog(edit game, "That name is taken", "y replace it  n choose another name", (edit current) => {
    ui.text("Replace the patch that's saved as {name}?")
    ui.text("That one: {held.map(summary_label) else "can't be read as a patch"}")
    ui.text("This one: {summary_label(present)}")
    if ui.is_pressed(:char('y')) { current.overwrite(name) }
    if ui.is_pressed(:char('n')) { current.dialog = :save(name, none) }
  })
}

fn summary_label(summary: Summary) -> Text {
  "{summary.challenge?.title else free_garden}, {status.choice_count(summary.choices)}"
}

fn open_dialog(edit game: Game, names: [Text], selected: Size) {
  dialog(edit game, "Open a patch", "↑↓ choose  Enter open  Esc back", (edit current) => {
    height: ui.Length = :fixed(min(names.size, 12))
    row = ui.list("patches", names.size, selected, height: height, row => ui.label(names[row]))
    current.dialog = :open(names, row)
    if ui.is_pressed(:enter) { current.request(:open(names[row])) }
  })
}

fn opening_dialog(edit game: Game) {
  opening = game.opening else return
  title = "Opening {opening.name}"
  count = opening.replay.garden.patch.tiles.size.with_commas()
  is_paused = opening.replay.is_paused()
  ui.dialog("opening", title, () => {
    if is_paused {
      ui.label("Paused after {count} tiles.")
      key_line("Enter carry on  Esc stop")
      if ui.is_pressed(:enter) { game.resume_opening() }
    } else {
      ui.label("{count} tiles have grown back.")
      key_line("Esc stop")
      if ui.every("replay", 1ms) { game.continue_opening() }
    }

    if ui.is_pressed(:escape) { game.cancel_opening() }
  })
}
