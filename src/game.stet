// What surrounds the play: which garden is open, whether it's saved, and which dialog is showing.
import io
import ./app { App }
import ./challenge { Challenge }
import ./record { Record }
import ./shelf

pub type Dialog =
  | help
  | challenges(selected: Size)
  // Asks before an action that would lose the patch.
  | discard(Action)
  | save(name: Text)
  | overwrite(name: Text)
  | notice(title: Text, message: Text)

// Something that takes the present patch away.
pub type Action = quit | start(Challenge?)

pub data Saved { name: Text, record: Record }

pub type Game {
  pub app: App,
  pub dialog: Dialog? = none,
  // How this garden was last saved.
  pub readonly saved: Saved? = none,
  pub readonly has_quit: Bool = false,
}

pub fn Game.new() -> Game { Game { app: App.new() } }

fn Game.record(self) -> Record { Record.of(@app.garden, @app.challenge) }

fn Game.has_unsaved_work(self) -> Bool {
  not @app.garden.turns.is_empty() and @saved?.record != @record()
}

pub fn Game.request(edit self, action: Action) {
  if @has_unsaved_work() { @dialog = :discard(action) } else { @perform(action) }
}

pub fn Game.perform(edit self, action: Action) {
  @dialog = none
  match action {
    :quit => @has_quit = true
    :start(challenge) => (@app, @saved) = (App.new(challenge), none)
  }
}

// Asks first if the name is taken.
pub fn Game.save(edit self, folder: Path, name: Str) {
  shelf.save_new(folder, name, @record()) catch e {
    @dialog = if e.reason is :exists { :overwrite(name) } else { not_saved(e) }
    return
  }

  @note_saved(name)
}

pub fn Game.overwrite(edit self, folder: Path, name: Str) {
  shelf.overwrite(folder, name, @record()) catch e {
    @dialog = not_saved(e)
    return
  }

  @note_saved(name)
}

fn not_saved(error: io.Error) -> Dialog { :notice("The patch wasn't saved", error.unquoted()) }

fn Game.note_saved(edit self, name: Str) {
  @saved = Saved { name, record: @record() }
  @dialog = :notice("Saved", "The patch is saved as {name}.")
}
