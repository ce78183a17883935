// What surrounds the play: which garden is open, whether it's saved, and which dialog is showing.
import io
import json
import ./app { App, max_tiles_per_tick, tiles_between_pauses }
import ./challenge { Challenge }
import ./record { IllegalChoice, Record, Replay }
import ./shelf { BadName }

pub type Dialog =
  | help
  | challenges(selected: Size)
  // Asks before an action that would lose the patch.
  | discard(Action, has_file_changed: Bool)
  // `problem` is why that name has just been refused.
  | save(name: Text, problem: BadName?)
  // `held` is what that file had when this came up, or none if it couldn't be read as a patch.
  | overwrite(name: Text, held: Summary?)
  | open(names: List<Text>, selected: Size)
  | notice(title: Text, message: Text)

// Something that takes the present patch away.
pub type Action = quit | start(Challenge?) | open(name: Text)

// What can be said of a patch without growing it.
pub data Summary { challenge: Challenge?, choices: Size }

// `earlier_names` has the garden's other files, the latest first.
pub data Saved { name: Text, record: Record, earlier_names: List<Text> = [] }

// A saved patch that's growing back. The present one stays until that has succeeded.
// `is_confirmed` says that the player has agreed to discard it.
pub data Opening { name: Text, replay: Replay, is_confirmed: Bool }

pub type Game {
  // Holds the saved patches.
  folder: Path,
  pub app: App,
  pub dialog: Dialog? = none,
  // How this garden was last saved.
  pub readonly saved: Saved? = none,
  pub readonly opening: Opening? = none,
  pub readonly has_quit: Bool = false,
  // For an opening. Only tests change it.
  tiles_between_pauses: Size = tiles_between_pauses,
}

pub fn Game.new(take folder: Path) -> Game { Game { folder, app: App.new() } }

fn Game.record(self) -> Record { Record.of(@app.garden, @app.challenge) }

// What was last saved or opened is the patch on the screen, choice for choice.
spec fn Game.is_saved(self) -> Bool {
  @saved is some(saved) and saved.record.describes(@app.garden, @app.challenge)
}

// The patch's file has just been read, and holds the patch on the screen.
spec fn Game.is_in_file(self) -> Bool {
  @saved is some(saved) and any shelf.load(_, name) returned record {
    name == saved.name and record.describes(@app.garden, @app.challenge)
  }
}

// Leaving the patch would lose nothing.
spec fn Game.is_safe(self) -> Bool { @app.garden.patch.tiles.is_empty() or @is_in_file() }

// Returns what to ask before the action takes the patch away, or none if that would lose nothing.
fn Game.question_before(self, action: Action) -> Dialog? {
  claim (result is none) == @is_safe()
  claim result is none or (result is some(:discard(asked, _)) and asked == action)

  if @app.garden.turns.is_empty() { return none }
  saved = @saved else return :discard(action, false)

  // Another window may have replaced the file, so it's read every time.
  found = shelf.load(@folder, saved.name) catch _ { return :discard(action, true) }
  if found == @record() { none } else { :discard(action, found != saved.record) }
}

pub fn Game.request(edit self, action: Action) {
  // An unsaved patch only gets a question, and any other is left with none.
  claim if @dialog is some(:discard(asked, _)) {
    asked == action
      and not (old self).is_safe()
      and identical(self, Game { ..old self, dialog: @dialog })
  } else {
    (old self).is_safe() and (action is not :quit or @has_quit)
  }

  claim before Game.perform(_, _, is_confirmed) { not is_confirmed and (old self).is_safe() }

  @dialog = @question_before(action)
  if @dialog is none { @perform(action, is_confirmed: false) }
}

// For Ctrl-C. Returns whether the program should end at once.
pub fn Game.interrupt(edit self) -> Bool {
  claim result == (old @dialog is some(:discard(:quit, _)) or (old self).is_safe())
  claim result
    or (@dialog is some(:discard(:quit, _))
      and identical(self, Game { ..old self, dialog: @dialog, opening: none }))

  if @dialog is some(:discard(:quit, _)) { return true }
  @dialog = @question_before(:quit)
  @cancel_opening()
  @dialog is none
}

pub fn Game.perform(edit self, action: Action, is_confirmed: Bool) {
  // A new garden has never been saved. Otherwise the patch stays for now.
  claim if action is :start(challenge) {
    @saved is none and @app.challenge == challenge
  } else {
    identical(@app, old @app) and @saved == old @saved
  }

  claim @dialog is not some(:discard(_, _)) and (action is not :quit or @has_quit)

  @dialog = none
  match action {
    :quit => @has_quit = true
    :start(challenge) =>
      (@app, @saved) = (App.new(challenge, is_preview_on: @app.is_preview_on), none)
    :open(name) => @start_opening(name, is_confirmed)
  }
}

// Only a patch that has just been written turns "Not saved." into "Saved.", and it always does.
spec fn Game.has_verdict_after_save(self, before: Game, is_written: Bool) -> Bool {
  if is_written and before.app.keeping is some(:not_saved) {
    @app.keeping is some(:saved)
  } else {
    @app.keeping == before.app.keeping
  }
}

// Asks first if the name is taken, and leaves a bad one as it was typed, to be corrected.
pub fn Game.save(edit self, typed: Str) {
  claim never uses files except [files.read, io.make_folders, io.save_new]

  // A patch counts as saved only once it has been written.
  claim @app.differs_only_in_keeping(old @app)
  claim @saved == old @saved
    or (@is_saved() and any shelf.save_new(_, written, record) returned _ {
      written == typed.trim() and record.describes(@app.garden, @app.challenge)
    })

  claim @has_verdict_after_save(old self, shelf.save_new returned _)

  // The question tells what that very file has just been found to hold.
  claim if @dialog is some(:overwrite(asked, held)) {
    asked == typed.trim()
      and if held is some(summary) {
        any shelf.load(_, loaded) returned record {
          loaded == asked
            and summary.challenge == record.challenge
            and summary.choices == record.choices.size
        }
      } else {
        shelf.load(_, asked) failed
      }
  }

  name = typed.trim()
  shelf.save_new(@folder, name, @record()) catch e {
    @dialog = match e {
      BadName(problem) => :save(typed, problem)
      io.Error { reason: :exists, .. } => :overwrite(name, @summary_of_file(name))
      io.Error(error) => not_saved(error)
    }

    return
  }

  @note_saved(name)
}

fn Game.summary_of_file(self, name: Str) -> Summary? {
  record = shelf.load(@folder, name) catch _ { return none }
  Summary { challenge: record.challenge, choices: record.choices.size }
}

pub fn Game.overwrite(edit self, name: Str) {
  claim @app.differs_only_in_keeping(old @app)
  claim @saved == old @saved
    or (@is_saved() and any shelf.overwrite(_, written, record) returned _ {
      written == name and record.describes(@app.garden, @app.challenge)
    })

  claim @has_verdict_after_save(old self, shelf.overwrite returned _)

  shelf.overwrite(@folder, name, @record()) catch e {
    @dialog = not_saved(e)
    return
  }

  @note_saved(name)
}

fn not_saved(error: io.Error) -> Dialog { :notice("The patch wasn't saved", error.unquoted()) }

// Every file that this garden has been saved to or opened from, the latest first.
fn Game.own_names(self) -> List<Text> {
  saved = @saved else return []
  [saved.name] + saved.earlier_names
}

fn Game.saved_as(self, name: Str) -> Saved {
  Saved { name, record: @record(), earlier_names: @own_names().filter(other => other != name) }
}

fn Game.note_saved(edit self, name: Str) {
  @saved = @saved_as(name)
  @app.note_save()
  @dialog = :notice("Saved", "The patch is saved as {name}. Press o in the garden to open it.")
}

// Lays the next few forced tiles, and saves the patch if they settle into a new win.
pub fn Game.tick(edit self) {
  // No new win is passed over, and any dialog stays open.
  claim if (old self).app.keeping is some(:awaited) and @app.is_won() { shelf.save_new called }
  claim @dialog == old @dialog

  @app.tick()
  if @app.has_new_win() { @keep_win() }
}

// The record is of the patch on the screen, which has won the challenge with this title.
spec fn Game.is_win_named(self, name: Str, record: Record) -> Bool {
  @app.challenge is some(challenge)
    and challenge.is_won(@app.garden)
    and name == challenge.title
    and record.describes(@app.garden, challenge)
}

fn Game.keep_win(edit self) {
  proved require @app.has_new_win()
  claim before shelf.save_new(_, name, record) { (old self).is_win_named(name, record) }

  // A win counts as saved only when a file has it.
  claim if @app.keeping is some(:saved) {
    @is_saved()
      and ((any shelf.save_unless_taken(_, name, record) returned true {
        @is_win_named(name, record) and @saved?.name == name
      }) or @is_in_file())
  } else {
    @app.keeping is some(:not_saved) and @saved == old @saved and shelf.save_new never returned _
  }

  // It's called not saved only after a look for it in each of this garden's files.
  claim if @app.keeping is some(:not_saved) {
    shelf.holds never returned true
      and every name in (old self).own_names() { shelf.holds(_, name, (old self).record()) called }
  }

  challenge = @app.challenge else panic("only a challenge is won")
  is_under_title = shelf.save_unless_taken(@folder, challenge.title, @record()) catch _ { false }
  holder: Text? = if is_under_title { challenge.title } else { @find_own_file() }
  if holder is some(name) { @saved = @saved_as(name) }
  @app.note_win(holder is not none)
}

// The latest of this garden's files that holds the patch now, such as one saved in mid-growth.
fn Game.find_own_file(self) -> Text? {
  record = @record()
  for name in @own_names() {
    if (shelf.holds(@folder, name, record) catch _ { false }) { return name }
  }

  none
}

pub fn Game.list_saved(edit self) {
  names = shelf.names(@folder) catch e {
    @dialog = :notice("The saved patches can't be listed", e.unquoted())
    return
  }

  @dialog = if names.is_empty() {
    :notice("No patches are saved yet", "Press s in the garden to save one.")
  } else {
    :open(names, 0)
  }
}

fn Game.start_opening(edit self, name: Str, is_confirmed: Bool) {
  // What grows back is all that was read from the file of that name.
  claim identical(@opening, old @opening) or any shelf.load(_, loaded) returned record {
    loaded == name and @opening?.replay.record == record
  }

  claim identical(@opening, old @opening) or @opening?.replay.pause_at == @tiles_between_pauses

  record = shelf.load(@folder, name) catch e {
    @dialog = not_opened(match e {
      io.Error(error) => error.unquoted()
      json.Error(error) => "That file doesn't hold a patch: {error}"
    })

    return
  }

  @opening = Opening { name, replay: Replay.new(record, @tiles_between_pauses), is_confirmed }
}

pub fn Game.continue_opening(edit self) {
  // The present patch gives way only to one that has all of the file's choices.
  claim (identical(@app, old @app) and @saved == old @saved)
    or (old @opening is some(opening) and @is_saved() and @saved?.record == opening.replay.record)
  claim @opening is none or @opening?.replay.record == (old @opening)?.replay.record

  // Time alone never takes an opening past a pause.
  claim @opening is none or @opening?.replay.pause_at == (old @opening)?.replay.pause_at

  // The present patch gives way only if it's safe to leave even now, or the player has said yes.
  claim identical(@app, old @app) or (old @opening)?.is_confirmed == true or (old self).is_safe()

  // An opened patch's last choice isn't a new win.
  claim identical(@app, old @app) or @app.keeping is none

  var opening = @opening.take() else return
  opening.replay.advance(max_tiles_per_tick) catch IllegalChoice(illegal) {
    @dialog = not_opened("Its choice {illegal.number} breaks the rules.")
    return
  }

  if not opening.replay.is_done() {
    @opening = opening
    return
  }

  // An opening can take minutes, in which the present patch's file may have gone.
  if not opening.is_confirmed and @question_before(:open(opening.name)) is some(question) {
    @dialog = question
    return
  }

  record = opening.replay.record
  @saved = Saved { name: opening.name, record }
  @app = App.new(record.challenge, opening.replay.into_garden(), @app.is_preview_on)
}

pub fn Game.resume_opening(edit self) {
  if edit @opening is some(opening) { opening.replay.carry_on() }
}

pub fn Game.cancel_opening(edit self) {
  claim identical(self, Game { ..old self, opening: none })

  @opening = none
}

fn not_opened(reason: Str) -> Dialog { :notice("The patch wasn't opened", reason) }
