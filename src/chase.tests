import ./helpers { spell, spell_all }

// Starts Loki at the first of these words, and casts each of the nets.
fn played(words: Str, nets: Str) -> Chase {
  list = spell_all(words)
  var chase = Chase.new(Frozen.of(list), list[0]), rng = random.new(1)
  for net in spell_all(nets) { chase.cast(net, edit rng) }
  chase
}

test "the distance is measured before Loki moves" {
  chase = played("cold cord word", "word")
  expect chase.clues == [Clue { net: spell("word"), distance: 2, changed: 2 }]
  expect chase.revealed_route() is none
}

test "closing his last way out catches him, and reveals his route" {
  chase = played("cold cord word", "word cold")
  expect chase.outcome is :caught
  expect chase.clues.last() == Clue { net: spell("cold"), distance: 1, changed: none }
  expect chase.revealed_route() == spell_all("cold cord")
}

test "he leaps clear of a net that lands on him, but can't come back to it" {
  expect played("cold cord lynx", "cold").clues[0]
    == Clue { net: spell("cold"), distance: 0, changed: 2 }
  expect played("cold cord lynx", "cold").outcome is :under_way
  expect played("cold cord lynx", "cold lynx").outcome is :caught
}

test "a net stands for five turns, and not for a sixth" {
  // He shuttles between cold and cord, and is at cord for every second cast.
  expect played("cold cord word lynx", "lynx word lynx lynx lynx cold").outcome is :caught

  chase = played("cold cord word lynx", "word lynx lynx lynx lynx cold")
  expect chase.outcome is :under_way and chase.route.last() == spell("word")
}

test "a word that isn't in the river costs nothing" {
  var chase = played("cold cord word", "word"), rng = random.new(1)
  expect chase.cast(spell("zzzz"), edit rng) fails NotInRiver { .. }
  expect chase == played("cold cord word", "word")
}

test "giving up reveals where he is" {
  var chase = played("cold cord word", "word")
  chase.give_up()
  expect chase.revealed_route() == spell_all("cold cord")
}
