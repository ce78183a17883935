import ./helpers { Move, dead_end, garden_after, grow_fully, small_patch }
import ./plane { Golden }

fn regrown(bytes: [u8]) -> Garden {
  var replay = Replay.new(Record.decode(bytes), 10)
  while not replay.is_done() {
    replay.advance(7)
    replay.carry_on()
  }

  var garden = replay.into_garden()
  grow_fully(edit garden)
  garden
}

test "a saved patch grows back tile for tile" (moves: List<Move>, challenge: Challenge?) {
  garden = garden_after(moves, enough_tiles: 50)
  saved = Record.of(garden, challenge).encode()
  expect Record.decode(saved).challenge == challenge
  expect regrown(saved).patch == garden.patch and regrown(saved).turns == garden.turns
}

test "a dead end is saved too, but no choice can follow it" {
  garden = garden_after(dead_end)
  var record = Record.of(garden, none)
  expect regrown(record.encode()).patch == garden.patch

  record.choices.push(record.choices[3])
  expect regrown(record.encode()) fails IllegalChoice { number: 5 }
}

test "a choice that's moved off the rim is refused" {
  var record = Record.of(garden_after(small_patch), none)
  record.choices[1].edge.start.x = Golden { whole: each(77, Int.max_value(), Int.min_value()) }
  expect regrown(record.encode()) fails IllegalChoice { number: 2 }
}

test "a file in the first format still opens" {
  start = `{"x":{"whole":0,"phi":0},"y":{"whole":0,"phi":0}}`
  edge = `{"start":` + start + `,"direction":0,"mark":"double_backward"}`
  saved = `{"challenge":"heart","choices":[{"edge":` + edge + `,"shape":"thin"}]}`
  expect regrown(saved).patch.tiles.size == 3 and Record.decode(saved).encode() == saved
}

test "other JSON isn't taken for a patch" {
  expect Record.decode(each("", `{}`, `[]`, `{"choices":[],"tiles":[]}`)) fails json.Error { .. }
}
