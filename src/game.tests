import file_details
import system { FakeDisk }
import /test/key
import ./garden
import ./helpers { Move, small_patch }
import ./player { Player, player_who_saved_rose, saved_choices }

with Fs, Disk, FileInfo, FileControl = FakeDisk.new()

fn player_after(choices: Size) -> Player {
  var ann = Player.new()
  ann.play(small_patch[..choices])
  ann
}

// She has saved this many choices as rose, and then undone the last.
fn player_who_undid_rose(choices: Size) -> Player {
  var ann = player_after(choices)
  ann.save_as("rose")
  ann.close_notice()
  ann.press(key.undo)
  ann
}

test "a saved patch can be left without a question, until it changes" {
  var ann = player_after(2)
  ann.save_as(" quince ")
  expect ann.screen().contains("The patch is saved as quince.") and saved_choices("quince") == 2

  is_changed = each(false, true)
  ann.close_notice()
  if is_changed { ann.press(key.undo) }
  ann.press(key.quit)
  expect ann.session.has_quit() == not is_changed
}

test "a different choice in place of a saved one is unsaved work" {
  var ann = player_who_undid_rose(2)
  (move, is_same) = each(
    (small_patch[1], true),
    (Move { ..small_patch[1], shape: :thin }, false),
    (Move { ..small_patch[1], place: 3 }, false),
  )
  ann.play([move])
  ann.press(key.quit)
  expect ann.session.has_quit() == is_same
}

test "a new garden doesn't inherit the last one's save" {
  var ann = player_after(2)
  ann.save_as("rose")
  ann.close_notice()
  ann.press(each(key.challenges + key.up + key.enter, key.challenges + key.enter))
  ann.play(small_patch[..2])
  ann.press(key.quit)
  expect ann.screen().contains("This patch isn't saved")

  ann.press(key.no)
  expect ann.offered_name() == ""
  ann.save_as("daisy")
  expect shelf.names("gardens") == ["daisy", "rose"]
}

test "another player's patch is replaced only after a yes" {
  var ann = player_after(2), bo = player_after(3)
  ann.save_as("rose")
  bo.save_as("rose")
  expect bo.screen().contains("Replace the patch that's saved as rose?")

  // Enter is no answer, and a no leaves the name to be added to.
  bo.press(key.enter + key.no)
  bo.press("2" + key.enter)
  bo.close_notice()
  expect saved_choices("rose") == 2 and saved_choices("rose2") == 3
  expect bo.offered_name() == "rose2"
  bo.save_as("rose")
  bo.press(key.yes)
  expect saved_choices("rose") == 3
}

const unreadable = "That one: can't be read as a patch"

test "the question about a name says what its file holds each time that it's asked" {
  var ann = Player.new()
  ann.press_and_wait(key.enter)
  ann.save_as("rose")
  ann.close_notice()
  ann.start(:first_flower)
  ann.press_and_wait(key.space + key.enter)
  expect ann.offered_name() == ""
  ann.save_as("rose")
  this_one = "This one: First flower, 1 choice"
  expect ann.comparison() == ["That one: Free garden, 1 choice", this_one]

  ann.press(key.no)
  io.remove("gardens/rose.json")
  if each(true, false) {
    io.save("gardens/rose.json", "notes")
  } else {
    io.make_folders("gardens/rose.json")
  }

  ann.press(key.enter)
  expect ann.comparison() == [unreadable, this_one]
}

// What the question should say of a patch.
fn words_for(record: Record) -> Text {
  count = record.choices.size
  "{record.challenge?.title else "Free garden"}, {count} choice{if count == 1 { "" } else { "s" }}"
}

type Few = Int where 0 <= it <= 2

// The choices needn't be legal, and the file may change while the question is showing.
test "whatever a file holds, the question says so, and only a yes replaces it" (
  held: Record,
  is_cut_short: Bool,
  challenge: Challenge?,
  choices: Few,
  says_yes: Bool,
) {
  var ann = Player.new()
  ann.game.app = App.new(challenge, helpers.garden_after(small_patch[..choices]))
  whole = held.encode()
  Fs.files["gardens/rose.json"] = copy whole.bytes[..whole.size - if is_cut_short { 1 } else { 0 }]
  ann.save_as("rose")
  expected: List<Text> = [
    if is_cut_short { unreadable } else { "That one: {words_for(held)}" },
    "This one: {words_for(patch_on_screen(ann))}",
  ]
  expect ann.comparison() == expected

  io.save("gardens/rose.json", "notes")
  expect ann.comparison() == expected
  ann.press(if says_yes { key.yes } else { key.no })
  expect io.read_text("gardens/rose.json")
    == if says_yes { patch_on_screen(ann).encode() } else { "notes" }
}

const file_warning = "gone or has changed"

test "a patch is unsaved once another window replaces its file" {
  var ann = player_who_saved_rose(), bo = Player.new()
  bo.walk_to(2)
  bo.save_as("rose")
  bo.press(key.yes)
  bo.close_notice()
  for keys in [key.quit, key.challenges + key.enter, key.open + key.enter, key.ctrl_c] {
    ann.press(keys)
    expect ann.screen().contains("This patch isn't saved") and ann.screen().contains(file_warning)
    ann.press(key.no)
    expect ann.screen().contains("3 choices, 50 tiles") and not ann.session.has_quit()
  }

  bo.press(key.quit)
  expect bo.session.has_quit()
}

test "a patch is unsaved while its file is gone or unreadable, and saved once that's back" {
  var ann = player_who_saved_rose()
  saved = io.read_text("gardens/rose.json")
  match each("deleted", "damaged", "denied") {
    "deleted" => io.remove("gardens/rose.json")
    "damaged" => io.save("gardens/rose.json", saved.first_bytes(40))
    else => Fs.denied.push("gardens/rose.json")
  }

  ann.press(key.quit)
  expect ann.screen().contains("Quit anyway?") and ann.screen().contains(file_warning)

  // It's the patch that counts, and not how the file spells it.
  Fs.denied.clear()
  io.save("gardens/rose.json", each(saved, saved.replace(",", ",\n")))
  ann.press(key.no + key.quit)
  expect ann.session.has_quit()
}

test "a file that goes while another patch is opening is asked about too" {
  var ann = player_who_saved_rose()
  io.save("gardens/daisy.json", player_after(2).game.record().encode())
  ann.press(key.open + key.enter)
  expect ann.screen().contains("Opening daisy")
  io.remove("gardens/rose.json")
  ann.wait()
  expect ann.screen().contains(file_warning) and ann.screen().contains("3 choices, 50 tiles")

  says_yes = each(false, true)
  ann.press(if says_yes { key.yes } else { key.no })
  ann.wait()
  expect ann.game.app.garden.turns.size == if says_yes { 2 } else { 3 }
  expect ann.game.dialog is none
}

test "a blank name isn't taken" {
  var ann = player_after(1)
  ann.save_as("  ")
  expect ann.screen().contains("Save the patch as") and Fs.files.is_empty()
}

const has_slash = "A name can't have a slash in it."
const is_too_long = "That name is too long."

test "a name with a slash is explained, and can be corrected" {
  var ann = Player.new()
  ann.walk_to(2)
  ann.save_as("a/b")
  expect ann.screen().contains(has_slash) and ann.screen().contains("a/b")
  expect Fs.files.is_empty() and not Fs.is_folder("gardens")
  ann.press(key.backspace.repeat(2))
  expect not ann.screen().contains(has_slash)
  ann.press("b" + key.enter)
  expect ann.screen().contains("The patch is saved as ab.") and saved_choices("ab") == 2
}

test "a name of 300 letters is too long, and one of 100 saves" {
  var ann = Player.new((40, 12))
  ann.walk_to(2)
  ann.save_as("a".repeat(300))
  expect ann.screen().contains(is_too_long) and Fs.files.is_empty() and not Fs.is_folder("gardens")
  if each(false, true) {
    ann.press(key.escape)
    ann.press(key.quit)
    expect ann.screen().contains("Quit anyway?")
  } else {
    ann.press(key.backspace.repeat(200) + key.enter)
    expect saved_choices("a".repeat(100)) == 2
  }
}

// Pastes the name into the dialog and presses Enter. The disk itself says which names can be saved.
fn try_name(pasted: Str) {
  var ann = player_after(1)
  ann.press(key.save + key.paste(pasted))
  some(:save(typed, _)) = copy ann.game.dialog else panic("she's typing")
  name = typed.trim()
  if name.is_empty() { return }

  io.make_folders("elsewhere")
  is_possible = {
    io.save("elsewhere/{name}.json", "")
    true
  } catch _ {
    false
  }

  ann.press(key.enter)
  if is_possible {
    expect shelf.names("gardens") == [name] and ann.game.own_files.latest() == name
  } else {
    unless_slash = if name.contains("\0") { "can't have a null character" } else { is_too_long }
    expect ann.screen().contains(if name.contains("/") { has_slash } else { unless_slash })
    expect ann.game.dialog is some(:save(kept, _)) and kept == typed
    expect Fs.files.is_empty() and ann.game.own_files.names.is_empty()
  }
}

test "any name either saves, or is explained and left to correct" (name: Text) { try_name(name) }

test "so does a name that's odd, or close to the disk's limit" {
  piece = each("a", "é", "花", "🌹", ".", "\\", "a/", "a\0", "a\t")
  count = each(1, 2, 250 / piece.size, 250 / piece.size + 1, 251, 5000)
  try_name(each("", " ") + piece.repeat(count))
}

test "a name can't lead out of the folder" {
  var ann = player_after(1)
  ann.save_as(each("../rose", "/rose", "a/b"))
  expect ann.screen().contains(has_slash) and Fs.files.is_empty()
}

test "a failed save says so, keeps the old file, and doesn't count as saved" {
  var ann = player_who_undid_rose(2)
  Fs.free_bytes = 0
  if each(true, false) {
    ann.save_again()
    ann.press(key.yes)
  } else {
    ann.save_as("rose2")
  }

  expect ann.screen().contains("The patch wasn't saved") and saved_choices("rose") == 2
  ann.close_notice()
  ann.press(key.quit)
  expect ann.screen().contains("This patch isn't saved")
}

test "a patch opens as it was saved, with its challenge and its undo" {
  var ann = Player.new()
  ann.start(:border)
  ann.play(small_patch)
  ann.save_as("rose")
  ann.close_notice()
  var bo = player_after(1)
  bo.save_as("daisy")
  bo.close_notice()
  bo.press(key.open + key.down + key.enter)
  bo.wait()
  expect bo.game.app.garden.patch == ann.game.app.garden.patch
  expect bo.screen().contains("The border") and bo.game.question_before(:quit) is none

  ann.press(key.undo)
  bo.press(key.undo)
  expect bo.screen() == ann.screen()
}

test "opening asks before it discards a patch, and can be stopped" {
  var ann = player_who_undid_rose(3)
  before = ann.screen()
  ann.press(key.open + key.enter)
  expect ann.screen().contains("This patch isn't saved")
  ann.press(key.yes)
  expect ann.screen().contains("Opening rose")
  ann.press(key.escape)
  ann.wait()
  expect ann.screen() == before
}

// She has 3 unsaved choices, and has agreed to open the walk's first 6, which make 298 tiles. A
// damaged file has a copy of its first choice after those.
fn player_who_is_opening(between: Size, is_damaged: Bool) -> Player {
  var ann = Player.new(), bo = Player.new()
  bo.walk_to(6)
  var record = bo.game.record()
  if is_damaged { record.choices.push(record.choices[0]) }
  shelf.save_new("gardens", "large", record)
  ann.game.tiles_between_pauses = between
  ann.walk_to(3)
  ann.press(key.open + key.enter + key.yes)
  ann
}

// Lets the screen's timers run.
fn watch(edit ann: Player) -> Text {
  for _ in 0..3 {
    ann.session.advance(1s)
    _ = ann.frame()
  }

  ann.screen()
}

test "opening pauses again and again, and giving up changes nothing" {
  var ann = player_who_is_opening(100, is_damaged: true)
  before = copy ann.game.app

  // An Enter that comes early doesn't skip a pause.
  ann.press(key.enter)
  expect watch(edit ann).contains("Paused after 100 tiles")
  ann.press(key.enter.repeat(2))
  expect watch(edit ann).contains("Paused after 200 tiles")
  ann.press(each(key.escape, key.ctrl_c + key.no))
  expect watch(edit ann).contains("3 choices, 50 tiles") and ann.game.opening is none
  expect ann.game.app.garden.patch == before.garden.patch and ann.game.own_files.names.is_empty()
  ann.press(key.quit)
  expect ann.screen().contains("Quit anyway?")
}

test "an opening that's carried on through every pause ends as it would with none" {
  (between, is_damaged) = (each(49, 50, 51, 149), each(false, true))
  var ann = player_who_is_opening(between, is_damaged), pauses = 0
  ann.wait()
  while ann.game.opening is not none {
    pauses += 1
    expect ann.screen().contains("Paused after {pauses * between} tiles")
    ann.press(key.enter)
    ann.wait()
  }

  if is_damaged {
    expect ann.screen().contains("Its choice 7 breaks the rules.") and pauses == 298 / between
  } else {
    // The last choice's tiles grow in the garden.
    expect ann.screen().contains("6 choices, 298 tiles")
    expect pauses == ann.game.app.garden.turns[5].first_tile / between
  }
}

test "an opening's pauses are a million tiles apart" {
  var ann = player_who_saved_rose()
  ann.press(key.open + key.enter)
  replay = ann.game.opening?.replay else panic("it's opening")
  expect replay.pause_at == 1_000_000 and replay.tiles_between_pauses == 1_000_000
}

test "while a patch is opening, no key changes the one that it will replace" {
  var ann = player_after(3)
  ann.save_as("rose")
  ann.close_notice()
  ann.press(key.open + key.enter)
  before = patch_on_screen(ann)
  ann.press(each(key.enter, key.undo, key.challenges + key.enter, key.quit))
  expect ann.screen().contains("Opening rose") and patch_on_screen(ann) == before
  expect ann.game.dialog is none and not ann.session.has_quit()
}

test "a damaged file is explained, and the garden stays as it was" {
  var ann = player_after(3)
  ann.save_as("rose")
  ann.close_notice()
  before = ann.screen()
  saved = io.read_text("gardens/rose.json")
  cut_short: Text = saved.first_bytes(40)  // It ends in the middle of the first choice.
  (damaged, reason) = each(
    (cut_short, "doesn't hold a patch"),
    (saved.replace(`"direction":0`, `"direction":10`), "doesn't hold a patch"),
    (saved.replace(`"direction":0`, `"direction":1`), "Its choice 1 breaks the rules."),
  )
  io.save("gardens/rose.json", damaged)
  ann.press(key.open + key.enter)
  expect ann.screen().contains(file_warning)
  ann.press(key.yes)
  ann.wait()
  expect ann.screen().contains(reason)
  ann.press(key.enter)
  expect ann.screen() == before
}

test "with nothing saved, opening says so" {
  var ann = Player.new()
  if each(false, true) { Fs.files["gardens/notes.txt"] = [] }
  ann.press(key.open)
  expect ann.screen().contains("No patches are saved yet")
}

test "saves are listed by their files' names, with capitals first" {
  var ann = Player.new()
  ann.press_and_wait(key.enter)
  for name in ["rose", "Zinnia", "aster", "rose 2"] {
    ann.save_as(name)
    ann.close_notice()
  }

  ann.press(key.open)
  expect ann.dialog_rows("Zinnia", 5) == ["Zinnia", "aster", "rose 2", "rose", ""]
}

test "a folder that's an ordinary file can't be listed, and is left alone" {
  io.save("gardens", "notes")
  var ann = Player.new()
  ann.press(key.open)
  expect ann.screen().contains("The saved patches can't be listed")
  expect io.read_text("gardens") == "notes"
}

test "a link that leads out of the folder is neither opened nor replaced" {
  outside = player_after(2).game.record().encode()
  io.save("outside.json", outside)
  io.make_folders("gardens")
  file_details.make_symlink("../outside.json", "gardens/rose.json")

  var ann = Player.new()
  ann.press_and_wait(key.open + key.enter)
  expect ann.screen().contains("The patch wasn't opened")
  ann.close_notice()
  ann.press_and_wait(key.enter)
  ann.save_as("rose")
  expect ann.comparison()[0] == unreadable
  ann.press(key.yes)
  expect ann.screen().contains("The patch wasn't saved")
  expect file_details.link_target("gardens/rose.json") == "../outside.json"
  expect io.read_text("outside.json") == outside

  ann.close_notice()
  ann.press(key.quit)
  expect ann.screen().contains("Quit anyway?")
}

// The keys that lead to each screen, from an unsaved patch that was once saved as rose.
const screens: List<Text> = [
  "",
  key.space + key.enter,
  key.help,
  key.challenges,
  key.challenges + key.enter,
  key.quit,
  key.save,
  key.save + key.enter,
  key.save + "/" + key.enter,
  key.open,
  key.open + key.enter,
  key.open + key.enter + key.yes,
]

// The terminal library has keys of its own, so this tries them all, and not just ours.
test "no key on any screen ends the program with an unsaved patch, before she's been asked" {
  set_time_limit(120s)
  keys = each(screens)
  prefix = each("", key.escape)  // A terminal sends that for Alt.
  var ann = Player.new((40, 12))
  ann.play(small_patch[..2])
  ann.save_as("rose")
  ann.close_notice()
  ann.press(key.undo + keys)
  is_asked = ann.screen().contains("Quit anyway?")
  for byte in u8(0)..128 {
    var bo = copy ann
    pressed = "{prefix}{Char(byte)}"
    bo.press(pressed)
    expect bo.session.has_quit() == (is_asked and (pressed == key.yes or pressed == key.ctrl_c))
  }
}

test "on any screen, Ctrl-C gives way to the question, and a no goes back to the garden" {
  var ann = player_who_undid_rose(2)
  before = ann.screen()
  ann.press(each(screens.filter(keys => keys != key.quit and keys != key.space + key.enter)))
  ann.press(key.ctrl_c)
  expect ann.screen().contains("Quit anyway?") and ann.game.opening is none
  ann.press(each(key.no, key.escape))
  expect ann.screen() == before and not ann.session.has_quit()
}

test "every dialog outlasts a window that's too small for it" {
  var ann = player_who_undid_rose(2)
  ann.press(
    each(
      key.help,
      key.challenges,
      key.quit,
      key.save,
      key.save + key.enter,
      key.save + "/" + key.enter,
      key.open,
      key.open + key.enter + key.yes,
    )
  )
  before = ann.screen()
  ann.session.resize((each(0, 1, 7), each(0, 1, 5)))
  _ = ann.frame()
  ann.session.resize((80, 24))
  expect ann.screen() == before
}

// The keys that a generated player presses. None of them quits.
table RandomKey | bytes: Str {
  enter         | key.enter
  space         | key.space
  right         | key.right
  left          | key.left
  up            | key.up
  down          | key.down
  escape        | key.escape
  undo          | key.undo
  hurry         | key.hurry
  preview       | key.preview
  hint          | key.hint
  zoom_in       | key.zoom_in
  zoom_out      | key.zoom_out
  challenges    | key.challenges
  save          | key.save
  open          | key.open
  yes           | key.yes
  no            | key.no
}

test "whatever is pressed, the garden is the one that its choices make" (
  steps: List<(RandomKey, Bool)>,
) {
  set_time_limit(120s)
  var ann = Player.new((40, 12))
  for (pressed, waits) in steps.first_items(30) {
    if ann.game.app.garden.patch.tiles.size > 100 { break }
    ann.press(pressed.bytes)
    if waits { ann.wait() }
  }

  ann.wait()
  var expected = garden.Garden.new()
  for choice in ann.game.record().choices {
    expected.choose(choice)
    helpers.grow_fully(edit expected)
  }

  expect ann.game.app.garden.patch == expected.patch
}

// The model of leaving: when she's asked before a patch is lost, or a file replaced.
type LeavingFile = rose | daisy

type LeavingStep =
  | lay(is_flipped: Bool, is_moved: Bool)
  | undo
  | save(LeavingFile, says_yes: Bool)
  | start(is_free: Bool, says_yes: Bool)
  | open(says_yes: Bool)
  | quit(is_ctrl_c: Bool, says_yes: Bool)
  // These two happen in another window.
  | delete(LeavingFile)
  | replace(LeavingFile, is_same_patch: Bool)

// Reads the patch straight from the garden, without the code that saves it.
fn patch_on_screen(ann: Player) -> Record {
  var choices = List<garden.Choice>()
  for turn in ann.game.app.garden.turns { choices.push(turn.choice) }
  Record { challenge: ann.game.app.challenge, choices }
}

// What this garden was last saved as, or opened from.
data LastFile { name: Text, record: Record }

// Presses keys that take the patch away, and returns whether they did.
fn leave(
  edit ann: Player,
  keys: Str,
  says_yes: Bool,
  kept: LastFile?,
  files: Map<Text, Record>,
) -> Bool {
  before = patch_on_screen(ann)
  in_file: Record? = if kept is some(saved) { files.get(saved.name) } else { none }
  ann.press(keys)
  is_asked = ann.screen().contains("This patch isn't saved")
  expect is_asked == (before.choices.size > 0 and in_file != before)
  if not is_asked { return true }

  expect ann.screen().contains(file_warning) == (in_file != kept?.record)
  expect patch_on_screen(ann) == before and not ann.session.has_quit()
  ann.press(if says_yes { key.yes } else { key.no })
  if not says_yes {
    expect patch_on_screen(ann) == before and ann.game.opening is none
  }

  says_yes
}

// Takes the steps by their keys, and checks each against a plain model of the folder.
fn follow_leaving_model(steps: [LeavingStep]) {
  var ann = Player.new((70, 14)), files = Map<Text, Record>(), kept: LastFile? = none
  for step in steps {
    match step {
      :lay(is_flipped, is_moved) => if ann.game.app.garden.turns.size < 2 {
        if is_flipped { ann.press(key.space) }
        if is_moved { ann.press(key.right) }
        ann.press(key.enter)

        // No challenge is won in one choice, so this one can't be on top of a win.
        if ann.status_after("").starts_with("Covered in") {
          won = LastFile { name: "First flower", record: patch_on_screen(ann) }
          if files.get_or_insert(won.name, won.record) == won.record { kept = won }
        }
      }
      :undo => ann.press(key.undo)
      :save(name, says_yes) => {
        ann.save_as(name.name)
        is_taken = files.has(name.name)
        expect ann.screen().contains("That name is taken") == is_taken
        if files.get(name.name) is some(held) {
          expect ann.comparison()
            == ["That one: {words_for(held)}", "This one: {words_for(patch_on_screen(ann))}"]
        }

        if is_taken and says_yes { ann.press(key.yes) }
        if says_yes or not is_taken {
          files[name.name] = patch_on_screen(ann)
          kept = LastFile { name: name.name, record: patch_on_screen(ann) }
        }

        ann.press(key.escape)
      }
      :start(is_free, says_yes) => {
        keys = key.start_row(if is_free { 0 } else { 1 })
        if leave(edit ann, keys, says_yes, kept, files) {
          kept = none
          expect ann.game.app.garden.turns.is_empty()
        }
      }
      :open(says_yes) => if files.keys().min() is some(first) {
        if leave(edit ann, key.open + key.enter, says_yes, kept, files) {
          ann.wait()
          kept = LastFile { name: first, record: files[first] }
          expect patch_on_screen(ann) == files[first]
        }
      }
      :quit(is_ctrl_c, says_yes) => {
        expect leave(edit ann, if is_ctrl_c { key.ctrl_c } else { key.quit }, says_yes, kept, files)
          == ann.session.has_quit()
        if ann.session.has_quit() { return }
      }
      :delete(name) => {
        io.remove("gardens/{name}.json")
        _ = files.swap_remove(name.name)
      }
      :replace(name, is_same_patch) => {
        other = Record.of(helpers.garden_after(small_patch[..1]), :heart)
        files[name.name] = if is_same_patch { patch_on_screen(ann) } else { other }
        io.make_folders("gardens")
        io.save("gardens/{name}.json", files[name.name].encode())
      }
    }

    ann.wait()
    expect shelf.names("gardens") == files.keys().sorted()
    for name, record in files { expect shelf.load("gardens", name) == record }
  }
}

test "whatever she does, no patch is lost or replaced without a yes" (steps: List<LeavingStep>) {
  set_time_limit(120s)
  follow_leaving_model(steps.first_items(25))
}

// Few generated runs get this far.
test "whatever happens after a save, she's asked just when the file doesn't hold the patch" {
  set_time_limit(120s)
  changes: List<LeavingStep> = [
    :undo,
    :delete(:rose),
    :delete(:daisy),
    :replace(:rose, false),
    :replace(:rose, true),
  ]
  exits: List<LeavingStep> = [
    :quit(false, true),
    :quit(true, false),
    :start(true, true),
    :open(true),
  ]
  lay: LeavingStep = :lay(true, false)
  follow_leaving_model([
    lay,
    :save(:daisy, true),
    lay,
    :save(:rose, true),
    each(changes),
    each(changes),
    each(exits),
  ])
}
