// What surrounds the play: which garden is open, which files it has, and which dialog is showing.
// Each job that changes those is in a part of its own.
import io
import json
import ./app { App, max_tiles_per_tick, tiles_between_pauses }
import ./challenge { Challenge }
import ./own_files { OwnFiles }
import ./record { IllegalChoice, Record, Replay, Summary }
import ./shelf { BadName }

part game/leaving, game/saving, game/wins, game/opening

pub type Dialog =
  | help
  | challenges(selected: Size)
  // Asks before an action that would lose the patch.
  | discard(Action, has_file_changed: Bool)
  // `problem` is why that name has just been refused.
  | save(name: Text, problem: BadName?)
  // `held` is what that file had when this came up, or none if it couldn't be read as a patch.
  | overwrite(name: Text, held: Summary?)
  | open(names: List<Text>, selected: Size)
  | notice(title: Text, message: Text)

// Something that takes the present patch away.
pub type Action = quit | start(Challenge?) | open(name: Text)

pub type Game {
  // Holds the saved patches.
  folder: Path,
  pub app: App,
  pub dialog: Dialog? = none,
  pub readonly own_files: OwnFiles = OwnFiles.new(),
  pub readonly opening: Opening? = none,
  pub readonly has_quit: Bool = false,
  // For an opening. Only tests change it.
  tiles_between_pauses: Size = tiles_between_pauses,
}

pub fn Game.new(take folder: Path) -> Game { Game { folder, app: App.new() } }

// The patch on the screen.
pub fn Game.record(self) -> Record { Record.of(@app.garden, @app.challenge) }

// The game remembers the patch on the screen, choice for choice, as the last that it saved or
// opened. This says nothing of what's on the disk now.
spec fn Game.matches_last_record(self) -> Bool {
  @own_files.last_record is some(record) and record.describes(@app.garden, @app.challenge)
}

// The garden's latest file has just been read, and holds the patch on the screen.
spec fn Game.was_found_on_disk(self) -> Bool {
  @own_files.latest() is some(latest) and any shelf.load(_, name) returned record {
    name == latest and record.describes(@app.garden, @app.challenge)
  }
}
