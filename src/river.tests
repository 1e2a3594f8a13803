import ./helpers { spell, spell_all }

test "the built-in list is in order, and has no word twice" {
  expect built_in.size > 2000
  for at in 1..built_in.size { expect built_in[at - 1].text() < built_in[at].text() }
}

test "a net closes one way out" {
  expect ways_out(built_in, spell("fish"), []) == spell_all("dish fist wish")
  expect ways_out(built_in, spell("fish"), spell_all("fist fish")) == spell_all("dish wish")
  expect ways_out(built_in, spell("lynx"), []).is_empty()
}
