// Quitting, or leaving for another garden, and the question that comes first.
part of game

spec fn Game.has_nothing_to_lose(self) -> Bool {
  @app.garden.patch.tiles.is_empty() or @was_found_on_disk()
}

// Returns what to ask before the action takes the patch away, or none if that would lose nothing.
fn Game.question_before(self, action: Action) -> Dialog? {
  claim (result is none) == @has_nothing_to_lose()
  claim result is none or (result is some(:discard(asked, _)) and asked == action)

  if @app.garden.turns.is_empty() { return none }
  name = @own_files.latest() else return :discard(action, false)

  // Another window may have replaced the file, so it's read every time.
  found = shelf.load(@folder, name) catch _ { return :discard(action, true) }
  if found == @record() { none } else { :discard(action, found != @own_files.last_record) }
}

pub fn Game.request(edit self, action: Action) {
  // An unsaved patch only gets a question, and any other is left with none.
  claim if @dialog is some(:discard(asked, _)) {
    asked == action
      and not (old self).has_nothing_to_lose()
      and identical(self, Game { ..old self, dialog: @dialog })
  } else {
    (old self).has_nothing_to_lose() and (action is not :quit or @has_quit)
  }

  claim before Game.perform(_, _, is_confirmed) {
    not is_confirmed and (old self).has_nothing_to_lose()
  }

  @dialog = @question_before(action)
  if @dialog is none { @perform(action, is_confirmed: false) }
}

// For Ctrl-C. Returns whether the program should end at once.
pub fn Game.interrupt(edit self) -> Bool {
  claim result == (old @dialog is some(:discard(:quit, _)) or (old self).has_nothing_to_lose())
  claim result
    or (@dialog is some(:discard(:quit, _))
      and identical(self, Game { ..old self, dialog: @dialog, opening: none }))

  if @dialog is some(:discard(:quit, _)) { return true }
  @dialog = @question_before(:quit)
  @cancel_opening()
  @dialog is none
}

pub fn Game.perform(edit self, action: Action, is_confirmed: Bool) {
  // A new garden has never been saved. Otherwise the patch stays for now.
  claim if action is :start(challenge) {
    @own_files.names.is_empty() and @app.challenge == challenge
  } else {
    identical(@app, old @app) and @own_files == old @own_files
  }

  claim @dialog is not some(:discard(_, _)) and (action is not :quit or @has_quit)

  @dialog = none
  match action {
    :quit => @has_quit = true
    :start(challenge) => {
      @app = App.new(challenge, is_preview_on: @app.is_preview_on)
      @own_files = OwnFiles.new()
    }
    :open(name) => @start_opening(name, is_confirmed)
  }
}
