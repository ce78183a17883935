import ./helpers { choice_for, dead_end, garden_after, grow_fully, thick, thin }

fn hint_for(challenge: Challenge, garden: Garden, offer: Choice? = none) -> Hint {
  var search = Search.new(challenge, garden, offer)
  loop {
    if search.advance(100) is some(hint) { return hint }
  }
}

test "following the hints wins at par" {
  set_time_limit(120s)
  challenge = each(Challenge.all)
  var garden = Garden.new()
  for made in 0..challenge.par {
    :lay(choice, to_go) = hint_for(challenge, garden) else panic("par is in reach")
    expect to_go == challenge.par - made
    garden.choose(choice)
    grow_fully(edit garden)
  }

  expect challenge.is_won(garden)
}

test "a hint keeps an offer that will do, and else takes the next that will" {
  garden = garden_after([thin])
  choices =
    garden.rim().flat_map(edge => [Choice { edge, shape: :thick }, Choice { edge, shape: :thin }])
  winners = choices.filter(choice => {
    var tried = copy garden
    tried.choose(choice)
    grow_fully(edit tried)
    Challenge.first_flower.is_won(tried)
  })

  for index, offer in choices {
    from_cursor = choices[index - index % 2..] + choices
    expected = if winners.has(offer) {
      offer
    } else {
      from_cursor.filter(choice => winners.has(choice))[0]
    }

    expect hint_for(:first_flower, garden, offer) == :lay(expected, 1)
  }
}

test "a hint goes back no further than a win at par" {
  garden = garden_after([thin, thin, thin, thick], enough_tiles: 1000)
  expect garden.turns.size == 4 and hint_for(:first_flower, garden) == :undo(2)
}

test "a lost first choice has to be undone, with all that came after it" {
  moves = [thick, thick, thin][..each(1..=3)]
  garden = garden_after(moves)
  expect hint_for(each(Challenge.first_flower, :border), garden, choice_for(garden, thin))
    == :undo(moves.size)
}

test "a dead end has to be undone, back to the choice that lost par" {
  expect hint_for(:heart, garden_after(dead_end)) == :undo(2)
}
