// Wins are saved without asking, and nothing else is.
import io
import sim
import system { FakeDisk }
import tasks
import /test/key
import ./app { App, Keeping }
import ./challenge { Challenge }
import ./controls
import ./game { Game }
import ./helpers { dead_end }
import ./player { Player, saved_choices }
import ./record { Record }
import ./shelf

with Fs, Disk, FileInfo, FileControl = FakeDisk.new()

const at_par = "Covered in 2 choices. Nobody could do it in fewer!"
const saved = "Saved. Press c for another."
const not_saved = "Not saved. Press s to save."
const plain = "Press c for another."

fn player_in(challenge: Challenge) -> Player {
  var ann = Player.new()
  ann.start(challenge)
  ann
}

// Returns the verdict.
fn Player.win_first_flower(edit self) -> Text {
  @start(:first_flower)
  @press_and_wait(key.space + key.enter)
  @status_after(key.enter)
}

// Runs the game again, and opens the patch that's in this row of the list.
fn player_who_opened(row: Size) -> Player {
  var bo = Player.new()
  bo.press_and_wait(key.open + key.down.repeat(row) + key.enter)
  bo
}

fn saved_names() -> List<Text> { shelf.names("gardens") }

test "a win is saved under its challenge's title, as an ordinary save" {
  var ann = Player.new()
  expect ann.win_first_flower() == "{at_par} {saved}"
  expect ann.game.dialog is none and Fs.files.keys() == ["gardens/First flower.json"]
  ann.press(key.quit)
  expect ann.session.has_quit()

  var bo = Player.new()
  bo.press(key.open)
  expect bo.screen().contains("Open a patch") and bo.screen().contains("First flower")
  expect bo.status_after(key.enter) == "{at_par} {plain}"
  expect bo.screen().contains("2 choices, 13 tiles")
}

test "a win over par is saved, but not a choice on top of it" {
  var ann = player_in(:border)
  ann.walk_to(3)
  expect ann.screen().contains("3 of 5 covered") and Fs.files.is_empty()
  ann.walk_to(4)
  expect ann.status() == "Covered in 4 choices. It can be done in 3. {saved}"
  expect saved_choices("The border") == 4
  ann.walk_to(5)
  expect ann.status() == "Covered in 5 choices. It can be done in 3. {plain}"
  ann.press(key.quit)
  expect saved_choices("The border") == 4 and ann.screen().contains("Quit anyway?")
  expect ann.status_after(key.no + key.undo) == "Covered in 4 choices. It can be done in 3. {plain}"
  ann.press(key.quit)
  expect ann.session.has_quit()
}

test "with the win's file gone, neither a choice on top nor an undo back to it writes another" {
  var ann = Player.new()
  _ = ann.win_first_flower()
  io.remove("gardens/First flower.json")
  expect ann.status_after(key.enter).starts_with("Covered in 3") and Fs.files.is_empty()
  if each(false, true) { ann.press(key.enter) } else { ann.press_and_wait(key.enter) }
  expect ann.status_after(key.undo.repeat(2)) == "{at_par} {plain}" and Fs.files.is_empty()

  // Laying the winning choice again does.
  expect ann.status_after(key.undo + key.enter) == "{at_par} {saved}"
    and saved_choices("First flower") == 2
}

test "a preview that wins isn't saved, and the win leaves an earlier save as it was" {
  set_time_limit(120s)
  var ann = player_in(:far_away)
  ann.lay_hinted(2)
  ann.save_as("rose")
  ann.close_notice()
  ann.lay_hinted(1)
  ann.press_and_wait(key.hint)
  expect ann.status_after(key.preview) == "This thin tile would force 2,000 tiles and win."
  expect saved_names() == ["rose"]
  ann.press_and_wait(key.enter)
  expect ann.offered_name() == "Far away"

  var far = player_who_opened(0), rose = player_who_opened(1)
  expect far.screen().contains("4 choices, 2,299 tiles")
  expect rose.screen().contains("2 choices, 31 tiles")
}

test "a win that's undone as it grows isn't saved, and one that settles behind the help is" {
  set_time_limit(120s)
  var ann = player_in(:far_away)
  ann.lay_hinted(3)
  ann.press_and_wait(key.hint)
  ann.press(key.enter)
  ann.session.advance(controls.growth_period)
  expect ann.status().contains("so far")
  ann.press_and_wait(key.undo)
  expect Fs.files.is_empty()

  ann.press(key.enter + key.help)
  while ann.game.app.is_growing() {
    expect Fs.files.is_empty()
    ann.session.advance(controls.growth_period)
    _ = ann.frame()
  }

  expect ann.screen().contains("How to play") and saved_choices("Far away") == 4
}

test "any dialog stays as it is while a win is saved" {
  var ann = player_in(:first_flower)
  ann.press_and_wait(key.space + key.enter)
  ann.save_as("rose")
  ann.close_notice()
  ann.press(key.enter)
  ann.press(
    each(
      key.help,
      key.challenges,
      key.challenges + key.enter,
      key.quit,
      key.save + "a",
      key.save + "/" + key.enter,
      key.save + key.enter,
      key.open,
    )
  )
  before = copy ann.game.dialog
  ann.wait()
  expect before is not none and ann.game.dialog == before
  expect saved_choices("First flower") == 2 and saved_choices("rose") == 1
}

test "opening a win writes nothing, though its last choice grows in the garden" {
  var ann = Player.new()
  _ = ann.win_first_flower()
  ann.save_as("rose")
  ann.close_notice()
  ann.press(key.quit)
  expect ann.session.has_quit()
  io.remove("gardens/First flower.json")

  var bo = player_who_opened(0)
  expect bo.status() == "{at_par} {plain}" and saved_names() == ["rose"]
}

test "neither a dead end nor a free garden is saved" {
  var ann = Player.new()
  if each(false, true) { ann.start(:heart) }
  ann.play(dead_end)
  expect ann.status().starts_with("Dead end") and Fs.files.is_empty()
}

test "a win never replaces what has its name, without a yes" {
  var ann = Player.new(), bo = player_in(:first_flower)
  match each("a worse win", "a free garden", "no patch") {
    "a worse win" => for keys in [key.space + key.enter, key.space + key.enter, key.enter] {
      bo.press_and_wait(keys)
    }
    "a free garden" => {
      ann.save_as("First flower")
      ann.close_notice()
    }
    else => Fs.files["gardens/First flower.json"] = copy "notes".bytes
  }

  before = io.read("gardens/First flower.json")
  expect ann.win_first_flower() == "{at_par} {not_saved}"
  expect ann.game.dialog is none and io.read("gardens/First flower.json") == before
  ann.press(key.quit)
  expect ann.screen().contains("Quit anyway?") and saved_names() == ["First flower"]
  ann.press(key.no)
  expect ann.offered_name() == ""
  ann.save_as("First flower")
  ann.press(key.yes)
  expect saved_choices("First flower") == 2
}

test "a win that its file already holds counts as saved" {
  var ann = Player.new(), bo = Player.new()
  _ = ann.win_first_flower()
  expect bo.win_first_flower() == "{at_par} {saved}"
  bo.press(key.quit)
  expect bo.session.has_quit() and saved_names() == ["First flower"]
}

test "a win that can't be written says so, and is unsaved" {
  match each("the folder is a file", "full", "denied") {
    "the folder is a file" => Fs.files["gardens"] = []
    "full" => Fs.free_bytes = 0
    else => Fs.denied.push("gardens")
  }

  var ann = Player.new()
  expect ann.win_first_flower() == "{at_par} {not_saved}" and ann.game.dialog is none
  ann.press(key.quit)
  expect ann.screen().contains("Quit anyway?") and not Fs.files.has("gardens/First flower.json")
}

test "either ending lasts until the patch next changes, except that a save ends Not saved" {
  is_full = each(false, true)
  if is_full { Fs.free_bytes = 0 }
  var ann = Player.new()
  verdict = ann.win_first_flower()
  expect verdict.ends_with(if is_full { not_saved } else { saved })
  Fs.free_bytes = 1_000_000
  idle_keys = [
    key.right,
    key.space,
    key.preview,
    key.hint,
    key.hurry,
    key.zoom_in,
    key.help + key.enter,
  ]
  for keys in idle_keys { expect ann.status_after(keys) == verdict }
  expect ann.status_after(key.save + "2" + key.escape) == verdict

  ann.save_as("rose")
  ann.close_notice()
  expect ann.status() == "{at_par} {saved}"
  for keys in idle_keys { expect ann.status_after(keys) == "{at_par} {saved}" }
  ann.save_as("lily")
  ann.close_notice()
  expect ann.status() == "{at_par} {saved}"

  expect ann.status_after(each(key.enter + key.undo, key.open + key.enter)) == "{at_par} {plain}"
}

// The border's file has her win in 4 choices, and she has just won in 3.
fn player_with_better_win() -> Player {
  var ann = player_in(:border)
  ann.walk_to(4)
  ann.press(key.undo.repeat(4))
  ann.lay_hinted(3)
  ann
}

// The border's file has a win in 3 choices, and she has just won in 4.
fn player_with_worse_win() -> Player {
  var ann = player_in(:border), bo = player_in(:border)
  bo.lay_hinted(3)
  ann.walk_to(4)
  ann
}

test "a win is called saved once it has replaced another, and not if she backs out" {
  var ann = player_with_better_win()
  verdict = "Covered in 3 choices. Nobody could do it in fewer!"
  expect ann.status() == "{verdict} {not_saved}"
  ann.save_again()
  ann.press(key.no)
  expect ann.status_after(key.escape) == "{verdict} {not_saved}"
    and saved_choices("The border") == 4
  ann.save_again()
  ann.press(key.yes)
  ann.close_notice()
  expect ann.status() == "{verdict} {saved}" and saved_choices("The border") == 3
  ann.press(key.quit)
  expect ann.session.has_quit()
}

test "a win is called saved once it's saved under another name, but an opened one never is" {
  var ann = player_with_worse_win()
  verdict = "Covered in 4 choices. It can be done in 3."
  expect ann.offered_name() == ""
  ann.save_as("The border")
  ann.press(key.no + key.escape)
  ann.save_as("rose")
  ann.close_notice()
  expect ann.status() == "{verdict} {saved}" and saved_choices("The border") == 3

  expect ann.status_after(key.open + key.down + key.enter) == "{verdict} {plain}"
  ann.save_as("lily")
  ann.close_notice()
  expect ann.status() == "{verdict} {plain}" and saved_choices("lily") == 4
}

test "the question about replacing a win says which is the better" {
  is_better = each(true, false)
  var ann = if is_better { player_with_better_win() } else { player_with_worse_win() }
  ann.save_as("The border")
  (that, this) = if is_better { (4, 3) } else { (3, 4) }
  expect ann.screen().contains("Replace the patch that's saved as The border?")
  expect ann.comparison()
    == ["That one: The border, {that} choices", "This one: The border, {this} choices"]
}

test "a save in mid-growth counts, if its file still holds the win when the tiles settle" {
  set_time_limit(120s)
  var ann = player_in(:far_away)
  ann.lay_hinted(2)
  ann.save_as("Far away")
  ann.close_notice()
  ann.lay_hinted(1)
  ann.press_and_wait(key.hint)
  ann.press(key.enter)
  ann.save_as("rose")
  ann.close_notice()
  expect ann.game.app.is_growing() and saved_choices("rose") == 4

  is_deleted = each(false, true)
  if is_deleted { io.remove("gardens/rose.json") }
  expect ann.status_after("").ends_with(if is_deleted { not_saved } else { saved })
  expect ann.screen().contains("2,299 tiles") and saved_choices("Far away") == 2
  ann.press(key.quit)
  expect ann.screen().contains("Quit anyway?") == is_deleted
  expect ann.session.has_quit() == not is_deleted
}

test "a win that's laid again is found in the latest of her files that still holds it" {
  var ann = player_in(:first_flower)
  ann.save_as("First flower")
  ann.close_notice()
  ann.press_and_wait(key.space + key.enter)
  expect ann.status_after(key.enter).ends_with(not_saved)
  for name in ["rose", "lily"] {
    ann.save_as(name)
    ann.close_notice()
  }

  ann.press(key.undo)
  is_deleted = each(false, true)
  if is_deleted { io.remove("gardens/lily.json") }
  expect ann.status_after(key.enter).ends_with(saved)
  expect ann.offered_name() == if is_deleted { "rose" } else { "lily" }
  ann.press(key.quit)
  expect ann.session.has_quit() and saved_choices("First flower") == 0
}

test "a save that fails leaves the win called not saved" {
  Fs.files["gardens"] = []
  var ann = Player.new()
  _ = ann.win_first_flower()
  ann.save_as("rose")
  expect ann.screen().contains("The patch wasn't saved")
  ann.close_notice()
  expect ann.status() == "{at_par} {not_saved}"
  ann.press(key.quit)
  expect ann.screen().contains("Quit anyway?")
}

fn record_of(game: Game) -> Record { Record.of(game.app.garden, game.app.challenge) }

// First flower is won, at par or one over it, and the game's next tick will save that. It has no
// screen, so that a simulation can afford many more runs.
fn game_with_new_win(is_at_par: Bool) -> Game {
  var game = Game.new("gardens")
  game.app = App.new(:first_flower)
  for number in 1..=if is_at_par { 2 } else { 3 } {
    if number == 1 or (number == 2 and not is_at_par) { game.app.flip_shape() }
    game.app.proceed()
    game.app.hurry()
    game.app.tick()
  }

  game
}

fn keeping_after_tick(take game: Game) -> Keeping? {
  game.tick()
  game.app.keeping
}

test "whatever fails, a win that's called saved outlasts a power cut, and none is left in part" {
  game = game_with_new_win(true)
  keeping = simulate(() => sim.with_crashes(() => keeping_after_tick(game)))
  expect keeping is some(:kept | :unkept)

  Disk.restart(Sim.below(9))
  if keeping is some(:kept) or not saved_names().is_empty() {
    expect saved_names() == ["First flower"]
    expect shelf.load("gardens", "First flower") == record_of(game)
  }
}

test "when three players win at once, each is told truly whether the file has her win" {
  games = [game_with_new_win(true), game_with_new_win(false), game_with_new_win(true)]
  simulate(only: [], () => {
    keepings = tasks.map(games, game => keeping_after_tick(game))
    kept = shelf.load("gardens", "First flower")
    expect games.any(game => record_of(game) == kept)
    for index, game in games {
      expected: Keeping = if record_of(game) == kept { :kept } else { :unkept }
      expect keepings[index] == expected
    }
  })
}

// She saves as rose, before her win's tiles settle or after.
fn keeping_after_save(take game: Game, is_early: Bool) -> Keeping? {
  if not is_early { game.tick() }
  game.save("rose")
  keeping_after_tick(game)
}

test "whatever fails, a win that's called saved under a name of her own outlasts a power cut" {
  Fs.files["gardens/First flower.json"] = copy "notes".bytes
  game = game_with_new_win(true)
  is_early = each(false, true)
  keeping = simulate(() => sim.with_crashes(() => keeping_after_save(game, is_early)))
  expect keeping is some(:kept | :unkept)

  Disk.restart(Sim.below(9))
  if keeping is some(:kept) { expect shelf.load("gardens", "rose") == record_of(game) }
}

test "when two players save their wins under one name at once, only the one who got it is told so" {
  Fs.files["gardens/First flower.json"] = copy "notes".bytes
  games = [game_with_new_win(true), game_with_new_win(false)]
  is_early = each(false, true)
  simulate(only: [], () => {
    keepings = tasks.map(games, game => keeping_after_save(game, is_early))
    kept = shelf.load("gardens", "rose")
    for index, game in games {
      expected: Keeping = if record_of(game) == kept { :kept } else { :unkept }
      expect keepings[index] == expected
    }
  })
}

// The model of the verdict: which wins are saved unasked, and what each is then called.
table VerdictFile | title: Str {
  challenge       | "First flower"
  rose            | "rose"
  lily            | "lily"
}

// These leave the patch as it is, so they can happen while its tiles grow.
type Errand =
  | save(VerdictFile, says_yes: Bool)
  | fill_disk(Bool)
  // These two happen in another window.
  | delete(VerdictFile)
  | replace(VerdictFile)

type VerdictStep =
  | lay(is_flipped: Bool, meanwhile: List<Errand>)
  | lay_and_undo
  | undo
  | open
  | run(Errand)

// What the folder should hold, and how the verdict should end.
data VerdictModel {
  files: Map<Text, Record> = Map(),
  // Those that this garden has been saved to or opened from.
  own_files: List<Text> = [],
  is_full: Bool = false,
  ending: Text = plain,
}

fn VerdictModel.run(edit self, edit ann: Player, errand: Errand) {
  match errand {
    :save(name, says_yes) => {
      ann.save_as(name.title)
      is_taken = @files.has(name.title)
      if is_taken and says_yes { ann.press(key.yes) }
      ann.press(key.escape)
      if not @is_full and (says_yes or not is_taken) {
        @files[name.title] = record_of(ann.game)
        @own_files.push(name.title)
        if @ending == not_saved { @ending = saved }
      }
    }
    :fill_disk(fills) => @is_full = fills
    :delete(name) => {
      io.remove("gardens/{name.title}.json")
      _ = @files.swap_remove(name.title)
    }
    :replace(name) => {
      @files[name.title] = Record { challenge: :first_flower, choices: [] }
      Fs.files["gardens/{name.title}.json"] = @files[name.title].encode().into_bytes()
    }
  }

  Fs.free_bytes = if @is_full { 0 } else { 1_000_000 }
}

fn VerdictModel.win(edit self, win: Record) {
  title = "First flower"
  if not @files.has(title) and not @is_full { @files[title] = win }
  if @files.get(title) == win { @own_files.push(title) }
  @ending = if @own_files.any(name => @files.get(name) == win) { saved } else { not_saved }
}

// Takes the steps in First flower, and checks each against the model.
fn follow_verdict_model(steps: [VerdictStep]) {
  var ann = player_in(:first_flower), model = VerdictModel {}
  ann.press_and_wait(key.space + key.enter)
  for step in steps {
    was_won = ann.status().starts_with("Covered in")
    can_lay = ann.game.app.garden.turns.size < 3
    match step {
      :lay(is_flipped, meanwhile) => if can_lay {
        ann.press(if is_flipped { key.space + key.enter } else { key.enter })
        model.ending = plain
        for errand in meanwhile.first_items(4) { model.run(edit ann, errand) }
        is_won = ann.status_after("").starts_with("Covered in")
        if is_won and not was_won { model.win(record_of(ann.game)) }
      }
      :lay_and_undo => if can_lay {
        ann.press(key.enter + key.undo)
        model.ending = plain
      }
      :undo => {
        ann.press(key.undo)
        model.ending = plain
      }
      :open => if model.files.keys().min() is some(first) {
        ann.press(key.open + key.enter + key.yes)
        (model.ending, model.own_files) = (plain, [first])
      }
      :run(errand) => model.run(edit ann, errand)
    }

    line = ann.status_after("")
    if line.starts_with("Covered in") {
      expect line.ends_with("! {model.ending}") or line.ends_with("2. {model.ending}")
    }

    expect saved_names() == model.files.keys().sorted()
    for name, record in model.files { expect shelf.load("gardens", name) == record }
  }
}

test "whatever she does, just the choices that win are saved unasked, and the verdict is true" (
  steps: List<VerdictStep>,
) {
  set_time_limit(120s)
  follow_verdict_model(steps.first_items(20))
}

// Few generated runs get this far.
test "whatever happens around a win whose title is taken, the verdict is true" {
  set_time_limit(120s)
  errands: List<Errand> = [
    :save(:lily, false),
    :save(:challenge, false),
    :save(:challenge, true),
    :fill_disk(true),
    :delete(:rose),
    :replace(:lily),
  ]
  others = [each(errands), each(errands)]
  win: VerdictStep = :lay(false, [])
  steps: List<VerdictStep> = match each("in mid-growth", "afterward", "before it's laid again") {
    "in mid-growth" => [:lay(false, [:save(:rose, false), others[0], others[1]])]
    "afterward" => [win, :run(others[0]), :run(others[1])]
    else => [win, :run(:save(:rose, false)), :undo, :run(others[0]), :run(others[1]), win]
  }

  follow_verdict_model([VerdictStep.run(:replace(:challenge))] + steps)
}
