// What a terminal sends for each key, for the tests in src/ and the scripts. Join them with +.

pub const left: Text = "\x1b[D"
pub const right: Text = "\x1b[C"
pub const up: Text = "\x1b[A"
pub const down: Text = "\x1b[B"
pub const enter: Text = "\r"
pub const space: Text = " "
pub const escape: Text = "\x1b"
pub const backspace: Text = "\x7f"
pub const ctrl_c: Text = "\x03"

// The rest are named for their jobs.
pub const hurry: Text = "f"
pub const undo: Text = "u"
pub const preview: Text = "p"
pub const hint: Text = "h"
pub const zoom_in: Text = "+"
pub const zoom_out: Text = "-"
pub const show_whole: Text = "0"
pub const challenges: Text = "c"
pub const save: Text = "s"
pub const open: Text = "o"
pub const help: Text = "?"
pub const quit: Text = "q"
pub const yes: Text = "y"
pub const no: Text = "n"

// Opens the menu of challenges, and starts what's in this row. Row 0 is the free garden.
pub fn start_row(row: Size) -> Text { challenges + up.repeat(8) + down.repeat(row) + enter }

// Makes the choice of this number in "the walk", whose patch grows fast.
pub fn walk(number: Size) -> Text {
  if number == 1 { space + enter } else { up + up + enter }
}

// Text that arrives all at once, as the terminal marks it.
pub fn paste(text: Str) -> Text { "\x1b[200~{text}\x1b[201~" }
