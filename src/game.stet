// What surrounds the play: which garden is open, and which dialog.
import ./app { App }
import ./challenge { Challenge }

pub type Dialog =
  | help
  | challenges(selected: Size)
  // Asks before an action that would lose the patch.
  | discard(Action)

// Something that takes the present patch away.
pub type Action = quit | start(Challenge?)

pub type Game { pub app: App, pub dialog: Dialog? = none, pub readonly has_quit: Bool = false }

pub fn Game.new() -> Game { Game { app: App.new() } }

fn Game.has_unsaved_work(self) -> Bool { not @app.garden.turns.is_empty() }

pub fn Game.request(edit self, action: Action) {
  if @has_unsaved_work() { @dialog = :discard(action) } else { @perform(action) }
}

pub fn Game.perform(edit self, action: Action) {
  @dialog = none
  match action {
    :quit => @has_quit = true
    :start(challenge) => @app = App.new(challenge)
  }
}
