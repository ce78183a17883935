// The status line, under the pictures.
import extra/tui { Run, Style }
import ./app { Advice, App, Keeping }
import ./preview { Preview }

const triumph = Style { color: :green, bold: true }
const alarm = Style { color: :red }

// The first of these that applies has the line.
pub fn line(app: App) -> Run {
  garden = app.garden
  if app.advice is some(advice) { return Run { text: hint_words(advice) } }
  if app.challenge is some(challenge) and challenge.is_won(garden) {
    return Run { text: verdict(garden.turns.size, challenge.par, app.keeping), style: triumph }
  }

  if app.is_looking_ahead() { return Run { text: "Looking ahead…" } }
  if app.finished_preview() is some(ahead) {
    return Run { text: "This {ahead.choice.shape.name} tile would {forecast(app, ahead)}." }
  }

  if garden.turns.is_empty() { return Run { text: invitation(app) } }
  Run { text: progress(app), style: if garden.state is :stuck(_) { alarm } else { Style {} } }
}

fn hint_words(advice: Advice) -> Text {
  match advice {
    :thinking(_) => "Thinking…"
    :given(:lay(_, to_go)) => "Hint: lay this tile. {choice_count(to_go)} to go."
    :given(:undo(count)) => "Hint: undo {choice_count(count)} to reach par."
    :needs_challenge => "Hints are for challenges."
  }
}

fn verdict(choices: Size, par: Size, keeping: Keeping?) -> Text {
  remark = if choices <= par { "Nobody could do it in fewer!" } else { "It can be done in {par}." }
  ending = match keeping {
    some(:kept) => "Saved. Press c for another."
    some(:unkept) => "Not saved. Press s to save."
    some(:eligible) | none => "Press c for another."
  }

  "Covered in {choices} choices. {remark} {ending}"
}

pub fn forecast(app: App, ahead: Preview) -> Text {
  count = ahead.forced().size
  if ahead.outlook is :dead_end(_) { return "lead to a dead end" }
  if ahead.outlook is :too_far { return "force more than {tile_count(count)}" }

  forces = if count == 0 { "force nothing" } else { "force {tile_count(count)}" }
  if app.challenge is none { return forces }
  flowers = app.flowers()
  covered = ahead.count_covered(app.garden.patch, flowers)
  if covered == flowers.size {
    "{forces} and win"
  } else {
    "{forces} and cover {covered} of {flowers.size}"
  }
}

fn invitation(app: App) -> Text {
  goal = if app.challenge is none { "" } else { "Cover every ❀ with few choices. " }
  "{goal}{offer(app)} Space changes it."
}

fn offer(app: App) -> Text { "Enter lays a {app.shape.name} tile." }

// What has come of the latest choice.
fn progress(app: App) -> Text {
  garden = app.garden
  number = garden.turns.size
  forced = garden.tiles_brought_by(number - 1) - 1
  match garden.state {
    :growing(_) if app.is_paused() =>
      "Paused after {tile_count(forced)}. Enter grows more, and u undoes them."
    :growing(_) => "Choice {number} has forced {tile_count(forced)} so far. Press f to hurry it."
    :stuck(_) => "Dead end: nothing fits at the ✗. Press u to undo choice {number}."
    :settled(_) if forced == 0 => "Choice {number} forced nothing. {offer(app)}"
    :settled(_) => "Choice {number} forced {tile_count(forced)}. {offer(app)}"
  }
}

pub fn choice_count(count: Size) -> Text { count.with_noun("choice", "choices") }

pub fn tile_count(count: Size) -> Text {
  if count == 1 { "1 tile" } else { "{count.with_commas()} tiles" }
}
