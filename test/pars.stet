// Tries every sequence of choices, to check that no challenge can be won in fewer than its par.
import /src/challenge { Challenge }
import /src/garden { Choice, Garden }
import /src/tile { Edge, Shape }

// `reached` has the fewest choices that have led to each rim. Many sequences make the same patch.
fn explore(edit garden: Garden, max_choices: Size, edit reached: Map<List<Edge>, Size>) {
  choices = garden.turns.size
  rim = garden.rim().sorted_by(edge => (edge.middle().x, edge.middle().y))
  if reached.get(rim) is some(fewest) and fewest <= choices { return }
  reached[rim] = choices

  for challenge in Challenge.all {
    if choices < challenge.par and challenge.is_won(garden) {
      panic("{challenge.title} can be won in {choices} choices")
    }
  }

  if choices == max_choices { return }
  for edge in rim {
    for shape in Shape.all {
      garden.choose(Choice { edge, shape })
      while garden.state is :growing(_) { garden.grow() }
      if garden.state is :settled(_) { explore(edit garden, max_choices, edit reached) }
      _ = garden.undo()
    }
  }
}

fn main() {
  highest_par =
    Challenge.all.map(challenge => challenge.par).max() else panic("there's a challenge")
  var garden = Garden.new(), reached = Map<List<Edge>, Size>()
  explore(edit garden, highest_par - 1, edit reached)
  Console.print("{reached.size} patches were tried")
}
