// What surrounds the play: which garden is open, which files it has, and which dialog is showing.
// Each job that changes those is in a part of its own.
import io
import json
import ./app { App, max_tiles_per_tick, tiles_between_pauses }
import ./challenge { Challenge }
import ./record { IllegalChoice, Record, Replay }
import ./shelf { BadName }

part game/leaving, game/saving, game/wins, game/opening

pub type Dialog =
  | help
  | challenges(selected: Size)
  // Asks before an action that would lose the patch.
  | discard(Action, has_file_changed: Bool)
  // `problem` is why that name has just been refused.
  | save(name: Text, problem: BadName?)
  // `held` is what that file had when this came up, or none if it couldn't be read as a patch.
  | overwrite(name: Text, held: Summary?)
  | open(names: List<Text>, selected: Size)
  | notice(title: Text, message: Text)

// Something that takes the present patch away.
pub type Action = quit | start(Challenge?) | open(name: Text)

// What can be said of a patch without growing it.
pub data Summary { challenge: Challenge?, choices: Size }

// `earlier_names` has the garden's other files, the latest first.
pub data Saved { name: Text, record: Record, earlier_names: List<Text> = [] }

pub type Game {
  // Holds the saved patches.
  folder: Path,
  pub app: App,
  pub dialog: Dialog? = none,
  // How this garden was last saved.
  pub readonly saved: Saved? = none,
  pub readonly opening: Opening? = none,
  pub readonly has_quit: Bool = false,
  // For an opening. Only tests change it.
  tiles_between_pauses: Size = tiles_between_pauses,
}

pub fn Game.new(take folder: Path) -> Game { Game { folder, app: App.new() } }

fn Game.record(self) -> Record { Record.of(@app.garden, @app.challenge) }

// What was last saved or opened is the patch on the screen, choice for choice.
spec fn Game.is_saved(self) -> Bool {
  @saved is some(saved) and saved.record.describes(@app.garden, @app.challenge)
}

// The patch's file has just been read, and holds the patch on the screen.
spec fn Game.is_in_file(self) -> Bool {
  @saved is some(saved) and any shelf.load(_, name) returned record {
    name == saved.name and record.describes(@app.garden, @app.challenge)
  }
}

// Every file that this garden has been saved to or opened from, the latest first.
fn Game.own_names(self) -> List<Text> {
  saved = @saved else return []
  [saved.name] + saved.earlier_names
}

fn Game.saved_as(self, name: Str) -> Saved {
  Saved { name, record: @record(), earlier_names: @own_names().filter(other => other != name) }
}
