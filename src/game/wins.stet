// Keeping a new win, which is the one thing that's saved unasked.
part of game

// Lays the next few forced tiles, and keeps the patch if they settle into a new win.
pub fn Game.tick(edit self) {
  // No new win is passed over, and any dialog stays open.
  claim if (old self).app.keeping is some(:eligible) and @app.is_won() { shelf.save_new called }
  claim @dialog == old @dialog

  @app.tick()
  if @app.has_new_win() { @keep_win() }
}

// The record is of the patch on the screen, which has won the challenge with this title.
spec fn Game.is_win_named(self, name: Str, record: Record) -> Bool {
  @app.challenge is some(challenge)
    and challenge.is_won(@app.garden)
    and name == challenge.title
    and record.describes(@app.garden, challenge)
}

fn Game.keep_win(edit self) {
  proved require @app.has_new_win()
  claim before shelf.save_new(_, name, record) { (old self).is_win_named(name, record) }

  // A win is called kept only when a file has it.
  claim if @app.keeping is some(:kept) {
    @matches_last_record()
      and ((any shelf.save_unless_taken(_, name, record) returned true {
        @is_win_named(name, record) and @own_files.latest() == name
      }) or @was_found_on_disk())
  } else {
    @app.keeping is some(:unkept)
      and @own_files == old @own_files
      and shelf.save_new never returned _
  }

  // It's called unkept only after a look for it in each of this garden's files.
  claim if @app.keeping is some(:unkept) {
    shelf.confirm_on_disk never returned true and every name in (old self).own_files.names {
      shelf.confirm_on_disk(_, name, (old self).record()) called
    }
  }

  challenge = @app.challenge else panic("only a challenge is won")
  is_under_title = shelf.save_unless_taken(@folder, challenge.title, @record()) catch _ { false }
  holder: Text? = if is_under_title { challenge.title } else { @find_own_file() }
  if holder is some(name) { @own_files.add(name, @record()) }
  @app.judge_new_win(holder is not none)
}

// The latest of this garden's files that holds the patch now, such as one saved in mid-growth.
fn Game.find_own_file(self) -> Text? {
  record = @record()
  for name in @own_files.names {
    if (shelf.confirm_on_disk(@folder, name, record) catch _ { false }) { return name }
  }

  none
}
