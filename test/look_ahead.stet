// Previews, hints and the last challenge's wins, at their largest, in the built program.
import ./key
import ./window { Window }

fn preview_large_choices() {
  var window = Window.open()
  window.walk(9)
  window.press(key.preview + key.up.repeat(2), "This thin tile would force 13,093 tiles.")
  window.press(key.enter, "Press f to hurry it.")
  window.wait_for("tile would")
  window.wait_for("10 choices, 16,465 tiles")
  window.press(key.up.repeat(2), "This thin tile would force more than 20,000 tiles.")
  window.press(key.enter, "Press f to hurry it.")
  window.press(key.hurry, "tile would")
  window.press(key.hurry + key.preview, "Choice 11 forced 98,276 tiles")
  window.wait_for("11 choices, 114,742 tiles")
  window.quit(key.quit + key.yes)
}

fn expect_hint(edit window: Window, words: Str) {
  asked = Clock.monotonic()
  window.press(key.hint, words)
  if Clock.monotonic() - asked > 5s { panic("{words} took over five seconds") }
}

fn hint_on_the_whole_lawn() {
  var window = Window.open()
  window.press(key.challenges + key.down.repeat(6) + key.enter, "The whole lawn: 0 of 10")
  for number in 1..=5 {
    expect_hint(edit window, "Hint: lay this tile. {6 - number} choice")
    window.press(
      key.enter + key.hurry,
      if number == 5 { "Covered in 5 choices" } else { "Choice {number} forced" },
    )
  }

  window.wait_for("Saved. Press c for another.")
  window.quit(key.quit)
}

fn hint_in_a_large_patch() {
  var window = Window.open()
  window.press(key.challenges + key.down.repeat(6) + key.enter, "The whole lawn: 0 of 10")
  window.walk(8)
  window.press(key.up.repeat(2) + key.enter, "Covered in 9 choices")

  // The win at par already has this one's name.
  window.wait_for("Not saved. Press s to save.")
  window.press(key.up.repeat(2) + key.enter, "Covered in 10 choices")
  expect_hint(edit window, "Hint: undo 8 choices to reach par.")
  window.quit(key.quit + key.yes)
}

fn main() {
  preview_large_choices()
  hint_on_the_whole_lawn()
  hint_in_a_large_patch()
}
