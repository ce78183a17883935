// What surrounds the play: which garden is open, whether it's saved, and which dialog is showing.
import io
import json
import ./app { App, max_tiles_per_tick }
import ./challenge { Challenge }
import ./record { IllegalChoice, Record, Replay }
import ./shelf

pub type Dialog =
  | help
  | challenges(selected: Size)
  // Asks before an action that would lose the patch.
  | discard(Action)
  | save(name: Text)
  | overwrite(name: Text)
  | open(names: List<Text>, selected: Size)
  | notice(title: Text, message: Text)

// Something that takes the present patch away.
pub type Action = quit | start(Challenge?) | open(name: Text)

pub data Saved { name: Text, record: Record }

// A saved patch that's growing back. The present one stays until that has succeeded.
pub data Opening { name: Text, replay: Replay }

pub type Game {
  // Holds the saved patches.
  folder: Path,
  pub app: App,
  pub dialog: Dialog? = none,
  // How this garden was last saved.
  pub readonly saved: Saved? = none,
  pub readonly opening: Opening? = none,
  pub readonly has_quit: Bool = false,
}

pub fn Game.new(take folder: Path) -> Game { Game { folder, app: App.new() } }

fn Game.record(self) -> Record { Record.of(@app.garden, @app.challenge) }

// What was last saved or opened is the patch on the screen, choice for choice.
spec fn Game.is_saved(self) -> Bool {
  @saved is some(saved) and saved.record.describes(@app.garden, @app.challenge)
}

// The patch's file has just been read, and holds the patch on the screen.
spec fn Game.is_in_file(self) -> Bool {
  @saved is some(saved) and any shelf.load(_, name) returned record {
    name == saved.name and record.describes(@app.garden, @app.challenge)
  }
}

// Leaving the patch would lose nothing.
spec fn Game.is_safe(self) -> Bool { @app.garden.patch.tiles.is_empty() or @is_in_file() }

fn Game.has_unsaved_work(self) -> Bool {
  claim result == (not @app.garden.patch.tiles.is_empty() and not @is_saved())

  not @app.garden.turns.is_empty() and @saved?.record != @record()
}

pub fn Game.request(edit self, action: Action) {
  // An unsaved patch only gets a question, and any other is left with none.
  claim if (old self).is_safe() {
    @dialog is not some(:discard(_)) and (action is not :quit or @has_quit)
  } else {
    identical(self, Game { ..old self, dialog: :discard(action) })
  }

  if @has_unsaved_work() { @dialog = :discard(action) } else { @perform(action) }
}

// For Ctrl-C. Returns whether the program should end at once.
pub fn Game.interrupt(edit self) -> Bool {
  claim result == (old @dialog is some(:discard(:quit)) or (old self).is_safe())
  claim result or identical(self, Game { ..old self, dialog: :discard(:quit), opening: none })

  if @dialog is some(:discard(:quit)) or not @has_unsaved_work() { return true }
  @cancel_opening()
  @dialog = :discard(:quit)
  false
}

pub fn Game.perform(edit self, action: Action) {
  // A new garden has never been saved. Otherwise the patch stays for now.
  claim if action is :start(challenge) {
    @saved is none and @app.challenge == challenge
  } else {
    identical(@app, old @app) and @saved == old @saved
  }

  @dialog = none
  match action {
    :quit => @has_quit = true
    :start(challenge) => (@app, @saved) = (App.new(challenge), none)
    :open(name) => @start_opening(name)
  }
}

// Asks first if the name is taken.
pub fn Game.save(edit self, name: Str) {
  claim never uses files except [io.make_folders, io.save_new]

  // A patch counts as saved only once it has been written.
  claim identical(@app, old @app)
  claim @saved == old @saved
    or (@is_saved() and any shelf.save_new(_, written, record) returned _ {
      written == name and record.describes(@app.garden, @app.challenge)
    })

  shelf.save_new(@folder, name, @record()) catch e {
    @dialog = if e.reason is :exists { :overwrite(name) } else { not_saved(e) }
    return
  }

  @note_saved(name)
}

pub fn Game.overwrite(edit self, name: Str) {
  claim identical(@app, old @app)
  claim @saved == old @saved
    or (@is_saved() and any shelf.overwrite(_, written, record) returned _ {
      written == name and record.describes(@app.garden, @app.challenge)
    })

  shelf.overwrite(@folder, name, @record()) catch e {
    @dialog = not_saved(e)
    return
  }

  @note_saved(name)
}

fn not_saved(error: io.Error) -> Dialog { :notice("The patch wasn't saved", error.unquoted()) }

fn Game.note_saved(edit self, name: Str) {
  @saved = Saved { name, record: @record() }
  @dialog = :notice("Saved", "The patch is saved as {name}. Press o in the garden to open it.")
}

pub fn Game.list_saved(edit self) {
  names = shelf.names(@folder) catch e {
    @dialog = :notice("The saved patches can't be listed", e.unquoted())
    return
  }

  @dialog = if names.is_empty() {
    :notice("No patches are saved yet", "Press s in the garden to save one.")
  } else {
    :open(names, 0)
  }
}

fn Game.start_opening(edit self, name: Str) {
  // What grows back is all that was read from the file of that name.
  claim identical(@opening, old @opening) or any shelf.load(_, loaded) returned record {
    loaded == name and @opening?.replay.record == record
  }

  record = shelf.load(@folder, name) catch e {
    @dialog = not_opened(match e {
      io.Error(error) => error.unquoted()
      json.Error(error) => "That file doesn't hold a patch: {error}"
    })

    return
  }

  @opening = Opening { name, replay: Replay.new(record) }
}

pub fn Game.continue_opening(edit self) {
  // The present patch gives way only to one that has all of the file's choices.
  claim (identical(@app, old @app) and @saved == old @saved)
    or (old @opening is some(opening) and @is_saved() and @saved?.record == opening.replay.record)
  claim @opening is none or @opening?.replay.record == (old @opening)?.replay.record

  var opening = @opening.take() else return
  opening.replay.advance(max_tiles_per_tick) catch IllegalChoice(illegal) {
    @dialog = not_opened("Its choice {illegal.number} breaks the rules.")
    return
  }

  if not opening.replay.is_done() {
    @opening = opening
    return
  }

  record = opening.replay.record
  @saved = Saved { name: opening.name, record }
  @app = App.new(record.challenge, opening.replay.into_garden())
}

pub fn Game.cancel_opening(edit self) { @opening = none }

fn not_opened(reason: Str) -> Dialog { :notice("The patch wasn't opened", reason) }
