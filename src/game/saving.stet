// Saving under a name that the player has typed.
part of game

// Only a patch that has just been written turns "Not saved." into "Saved.", and it always does.
spec fn Game.has_verdict_after_save(self, before: Game, is_written: Bool) -> Bool {
  if is_written and before.app.keeping is some(:unkept) {
    @app.keeping is some(:kept)
  } else {
    @app.keeping == before.app.keeping
  }
}

// Asks first if the name is taken, and leaves a bad one as it was typed, to be corrected.
pub fn Game.save(edit self, typed: Str) {
  claim never uses files except [files.read, io.make_folders, io.save_new]

  // A patch counts as saved only once it has been written.
  claim @app.differs_only_in_keeping(old @app)
  claim @own_files == old @own_files
    or (@matches_last_record() and any shelf.save_new(_, written, record) returned _ {
      written == typed.trim() and record.describes(@app.garden, @app.challenge)
    })

  claim @has_verdict_after_save(old self, shelf.save_new returned _)

  // The question tells what that very file has just been found to hold.
  claim if @dialog is some(:overwrite(asked, held)) {
    asked == typed.trim()
      and if held is some(summary) {
        any shelf.load(_, loaded) returned record {
          loaded == asked
            and summary.challenge == record.challenge
            and summary.choices == record.choices.size
        }
      } else {
        shelf.load(_, asked) failed
      }
  }

  name = typed.trim()
  shelf.save_new(@folder, name, @record()) catch e {
    @dialog = match e {
      BadName(problem) => :save(typed, problem)
      io.Error { reason: :exists, .. } => :overwrite(name, @summary_of_file(name))
      io.Error(error) => save_failure_notice(error)
    }

    return
  }

  @finish_save(name)
}

fn Game.summary_of_file(self, name: Str) -> Summary? {
  record = shelf.load(@folder, name) catch _ { return none }
  record.summary()
}

pub fn Game.overwrite(edit self, name: Str) {
  claim @app.differs_only_in_keeping(old @app)
  claim @own_files == old @own_files
    or (@matches_last_record() and any shelf.overwrite(_, written, record) returned _ {
      written == name and record.describes(@app.garden, @app.challenge)
    })

  claim @has_verdict_after_save(old self, shelf.overwrite returned _)

  shelf.overwrite(@folder, name, @record()) catch e {
    @dialog = save_failure_notice(e)
    return
  }

  @finish_save(name)
}

fn save_failure_notice(error: io.Error) -> Dialog {
  :notice("The patch wasn't saved", error.unquoted())
}

fn Game.finish_save(edit self, name: Str) {
  @own_files.add(name, @record())
  @app.count_win_as_kept()
  @dialog = :notice("Saved", "The patch is saved as {name}. Press o in the garden to open it.")
}
