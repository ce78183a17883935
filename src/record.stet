// What's saved of a patch. Only the choices are kept, since they decide every other tile. So a file
// can't hold an illegal patch: each choice is checked as it's played again.
import json { Json }
import ./challenge { Challenge }
import ./garden { Choice, Garden }

pub data Record { challenge: Challenge?, choices: List<Choice> }
pub Record is Json { is_saved = true }

// The record has this challenge, and the garden's choices in their order.
pub spec fn Record.describes(self, garden: Garden, challenge: Challenge?) -> Bool {
  @challenge == challenge
    and @choices.size == garden.turns.size
    and every i in 0..@choices.size { @choices[i] == garden.turns[i].choice }
}

pub fn Record.of(garden: Garden, challenge: Challenge?) -> Record {
  claim result.describes(garden, challenge)

  Record { challenge, choices: garden.turns.map(turn => turn.choice) }
}

// What can be said of a patch without growing it.
pub data Summary { challenge: Challenge?, choices: Size }

pub fn Record.summary(self) -> Summary { Summary { challenge: @challenge, choices: @choices.size } }

pub fn Record.encode(self) -> Text { json.encode(self) }

pub fn Record.decode(bytes: [u8]) -> Record {
  // Whatever was saved is accepted, and comes back unchanged.
  claim every saved: Record {
    if bytes == saved.encode().bytes { succeeds and result == saved }
  }

  json.decode_strict<Record>(bytes)
}

// Grows a garden from a record, a little at a time, since a large one takes a while.
pub type Replay {
  pub readonly record: Record,
  pub readonly garden: Garden,
  pub readonly tiles_between_pauses: Size,
  // It waits for the player once this many tiles have grown back.
  pub readonly pause_at: Size,
}
  claim @garden.patch.tiles.size <= @pause_at
  // The garden has the record's first choices, and no others.
  claim @garden.turns.size <= @record.choices.size
    and every i in 0..@garden.turns.size { @garden.turns[i].choice == @record.choices[i] }

pub fn Replay.new(take record: Record, tiles_between_pauses: Size) -> Replay {
  Replay { record, garden: Garden.new(), tiles_between_pauses, pause_at: tiles_between_pauses }
}

// The last choice's tiles are left to grow on the screen, where the player can pause or undo them.
pub fn Replay.is_done(self) -> Bool { @garden.turns.size == @record.choices.size }

pub fn Replay.is_paused(self) -> Bool { @garden.patch.tiles.size == @pause_at }

pub fn Replay.carry_on(edit self) {
  // Only a pause that has been reached is put off, and only as far as the next one.
  claim identical(self, Replay { ..old self, pause_at: @pause_at })
  claim @pause_at
    == old @pause_at
      + if @garden.patch.tiles.size == old @pause_at { @tiles_between_pauses } else { 0 }

  if @is_paused() { @pause_at += @tiles_between_pauses }
}

// Choices are numbered from 1.
pub data IllegalChoice { number: Size }

// Each step lays at most one tile. It stops short at a pause.
pub fn Replay.advance(edit self, steps: Size) {
  // A record is refused only at a choice that couldn't be made, once the earlier tiles have grown.
  claim if fails {
    @garden.state is not :growing(_)
      and @record.choices.get(@garden.turns.size) is some(choice)
      and not @garden.rim().has(choice.edge)
  }

  for _ in 0..steps {
    if @is_paused() { return }
    made = @garden.turns.size
    choice = @record.choices.get(made) else return
    if @garden.state is :growing(_) {
      @garden.grow()
    } else {
      @garden.choose(choice) catch _ { fail IllegalChoice { number: made + 1 } }
    }
  }
}

pub fn Replay.into_garden(take self) -> Garden { take @garden }
