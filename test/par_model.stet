// Checks hints against a slow model, which tries every sequence of choices and takes no shortcuts.
import cores
import /src/challenge { Challenge }
import /src/garden { Choice, Garden }
import /src/hint { Hint, Search }
import /src/tile { Edge, Shape }

// A patch is known by how many choices made it, and by its rim.
data Position { choices: Size, rim: List<Edge> }

// `way` is one sequence of choices that leads there.
data Known {
  way: List<Choice>,
  in_reach: Set<Challenge>,
  keeps_in_reach: Map<Choice, Set<Challenge>>,
}

fn position_of(garden: Garden) -> Position {
  Position {
    choices: garden.turns.size,
    rim: garden.rim().sorted_by(edge => (edge.middle().x, edge.middle().y)),
  }
}

fn play(edit garden: Garden, choice: Choice) {
  garden.choose(choice) catch _ { panic("the choice is on the rim") }
  while garden.state is :growing(_) { garden.grow() }
}

// Returns the challenges whose par can be reached from here, in up to this many choices in all.
fn explore(
  edit garden: Garden,
  max_choices: Size,
  edit model: Map<Position, Known>,
) -> Set<Challenge> {
  made = garden.turns.size
  var in_reach =
    Set.of(Challenge.all.filter(challenge => made <= challenge.par and challenge.is_won(garden)))
  if made == max_choices or garden.state is :stuck(_) { return in_reach }
  position = position_of(garden)
  if model.get(position) is some(known) { return known.in_reach }

  var keeps_in_reach = Map<Choice, Set<Challenge>>()
  for edge in position.rim {
    for shape in Shape.all {
      play(edit garden, Choice { edge, shape })
      after = explore(edit garden, max_choices, edit model)
      in_reach.add_all(after)
      keeps_in_reach[Choice { edge, shape }] = after
      _ = garden.undo()
    }
  }

  model[position] = Known { way: garden.turns.map(turn => turn.choice), in_reach, keeps_in_reach }
  in_reach
}

// What a hint has to offer, when par is in reach.
fn expected_choice(
  challenge: Challenge,
  known: Known,
  rim: [Edge],
  cursor: Size,
  shape: Shape,
) -> Choice {
  offer = Choice { edge: rim[cursor], shape }
  if known.keeps_in_reach[offer].has(challenge) { return offer }
  for moved in 0..rim.size {
    for other in [Shape.thick, :thin] {
      choice = Choice { edge: rim[(cursor + moved) % rim.size], shape: other }
      if known.keeps_in_reach[choice].has(challenge) { return choice }
    }
  }

  panic("par is in reach")
}

fn check_hint(challenge: Challenge, garden: Garden, offer: Choice, expected: Hint) {
  var search = Search.new(challenge, garden, offer)

  // A step takes about 10 µs, so this is two seconds of the five that a hint is allowed.
  found = search.advance(200_000)
  if found != expected {
    way = garden.turns.map(turn => turn.choice)
    if found is some(hint) {
      panic("{challenge.title}: after {way}, the hint is {hint}, and not {expected}")
    }

    panic("{challenge.title}: after {way}, the hint is too slow")
  }
}

// Returns how many hints were checked.
fn check_patch(
  challenge: Challenge,
  known: Known,
  model: Map<Position, Known>,
  cursors: Size,
) -> Size {
  var garden = Garden.new(), undos = 0
  for choice in known.way {
    play(edit garden, choice)
    undos = if model[position_of(garden)].in_reach.has(challenge) { 0 } else { undos + 1 }
  }

  rim = garden.rim()
  if undos > 0 {
    check_hint(challenge, garden, Choice { edge: rim[0], shape: :thick }, :undo(undos))
    return 1
  }

  var count = 0
  for cursor in 0..rim.size by rim.size.ceil_div(cursors) {
    for shape in Shape.all {
      choice = expected_choice(challenge, known, rim, cursor, shape)
      check_hint(
        challenge,
        garden,
        Choice { edge: rim[cursor], shape },
        :lay(choice, challenge.par - known.way.size),
      )
      count += 1
    }
  }

  count
}

// Asks for a hint at every patch that's short of par, in each challenge up to this par. Where par
// is in reach, it asks with the cursor at up to this many places, and with both shapes.
pub fn check_hints(max_par: Size, cursors: Size) {
  var garden = Garden.new(), model = Map<Position, Known>()
  _ = explore(edit garden, max_par, edit model)
  cases = Challenge.all.filter(challenge => challenge.par <= max_par).flat_map(challenge => {
    model.keys()
      .filter(position => position.choices < challenge.par)
      .map(position => (challenge, position))
  })

  counts = cores.map(
    cases,
    ((challenge, position)) => check_patch(challenge, model[position], model, cursors),
  )
  Console.print("{counts.sum()} hints were checked, at {model.size} patches")
}
