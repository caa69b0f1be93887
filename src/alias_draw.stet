// Draws an alias for someone who is new to a thread. Nothing here knows who they are, so an alias
// can't say anything about its writer.
import random
import ../share/aliases { Alias, Animal, Color }

// Returns a free alias that's as unlike the thread's `others` as can be.
pub fn draw(seed: Int, others: [Alias], is_taken: pure fn(Alias) -> Bool) -> Alias {
  claim not is_taken(result)

  choices = best_first(seed, others)
  var round = 1
  loop {
    for choice in choices {
      alias = Alias { ..choice, round }
      if not is_taken(alias) { return alias }
    }

    round += 1
  }
}

// Readers go by the animal more than the color, so a repeated animal comes last.
fn best_first(seed: Int, others: [Alias]) -> List<Alias> {
  var choices = Color.all.flat_map(color => Animal.all.map(animal => Alias { color, animal }))
  var generator = random.new(seed)
  generator.shuffle(edit choices)
  animals = Set.of(others.map(other => other.animal))
  colors = Set.of(others.map(other => other.color))
  choices.sort_by(choice => (animals.has(choice.animal), colors.has(choice.color)))
  choices
}
