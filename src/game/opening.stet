// Listing the saved patches, and growing one back in place of the present one.
part of game

// A saved patch that's growing back. The present one stays until that has succeeded.
// `is_confirmed` says that the player has agreed to discard it.
pub data Opening { name: Text, replay: Replay, is_confirmed: Bool }

pub fn Game.list_saved(edit self) {
  names = shelf.names(@folder) catch e {
    @dialog = :notice("The saved patches can't be listed", e.unquoted())
    return
  }

  @dialog = if names.is_empty() {
    :notice("No patches are saved yet", "Press s in the garden to save one.")
  } else {
    :open(names, 0)
  }
}

fn Game.start_opening(edit self, name: Str, is_confirmed: Bool) {
  // What grows back is all that was read from the file of that name.
  claim identical(@opening, old @opening) or any shelf.load(_, loaded) returned record {
    loaded == name and @opening?.replay.record == record
  }

  claim identical(@opening, old @opening) or @opening?.replay.pause_at == @tiles_between_pauses

  record = shelf.load(@folder, name) catch e {
    @dialog = open_failure_notice(match e {
      io.Error(error) => error.unquoted()
      json.Error(error) => "That file doesn't hold a patch: {error}"
    })

    return
  }

  @opening = Opening { name, replay: Replay.new(record, @tiles_between_pauses), is_confirmed }
}

pub fn Game.continue_opening(edit self) {
  // The present patch gives way only to one that has all of the file's choices.
  claim (identical(@app, old @app) and @own_files == old @own_files)
    or (old @opening is some(opening)
      and @matches_last_record()
      and @own_files.last_record == opening.replay.record)
  claim @opening is none or @opening?.replay.record == (old @opening)?.replay.record

  // Time alone never takes an opening past a pause.
  claim @opening is none or @opening?.replay.pause_at == (old @opening)?.replay.pause_at

  // The present patch gives way only if it's safe to leave even now, or the player has said yes.
  claim identical(@app, old @app)
    or (old @opening)?.is_confirmed == true
    or (old self).has_nothing_to_lose()

  // An opened patch's last choice isn't a new win.
  claim identical(@app, old @app) or @app.keeping is none

  var opening = @opening.take() else return
  opening.replay.advance(max_tiles_per_tick) catch IllegalChoice(illegal) {
    @dialog = open_failure_notice("Its choice {illegal.number} breaks the rules.")
    return
  }

  if not opening.replay.is_done() {
    @opening = opening
    return
  }

  // An opening can take minutes, in which the present patch's file may have gone.
  if not opening.is_confirmed and @question_before(:open(opening.name)) is some(question) {
    @dialog = question
    return
  }

  record = opening.replay.record
  @own_files = OwnFiles.new()
  @own_files.add(opening.name, record)
  @app = App.new(record.challenge, opening.replay.into_garden(), @app.is_preview_on)
}

pub fn Game.resume_opening(edit self) {
  if edit @opening is some(opening) { opening.replay.carry_on() }
}

pub fn Game.cancel_opening(edit self) {
  claim identical(self, Game { ..old self, opening: none })

  @opening = none
}

fn open_failure_notice(reason: Str) -> Dialog { :notice("The patch wasn't opened", reason) }
