import ./helpers { spell, spell_all }

test "the built-in list is in order, and has no word twice" {
  words = built_in().words
  expect words.size > 2000
  for at in 1..words.size { expect words[at - 1].text() < words[at].text() }
}

test "a net closes one way out" {
  words = built_in().words
  expect ways_out(words, spell("fish"), []) == spell_all("dish fist wish")
  expect ways_out(words, spell("fish"), spell_all("fist fish")) == spell_all("dish wish")
  expect ways_out(words, spell("lynx"), []).is_empty()
}
