test "the first 32 writers in a thread share neither a color nor an animal" {
  seed = each(0..3)
  var drawn = List<Alias>()
  for turn in 0..32 { drawn.push(draw(seed + turn, drawn, _ => false)) }
  expect Set.of(drawn.map(alias => alias.color)).size == 32
  expect Set.of(drawn.map(alias => alias.animal)).size == 32
}

test "an alias has a number only once all the plain ones have gone" {
  last = Alias { color: :gray, animal: :heron }
  expect draw(7, [], alias => alias.round == 1 and alias != last) == last
  expect draw(7, [], alias => alias.round <= 2).round == 3
}

test "the seed decides the alias" {
  expect Set.of(List.filled_by(20, seed => draw(seed, [], _ => false))).size >= 19
}

test "no two aliases have the same name" {
  expect Set.of(best_first(0, []).map(alias => alias.name())).size == 32 * 64
}
