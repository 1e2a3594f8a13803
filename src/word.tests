import ./testing/chases { spell }

test "only four lower-case letters make a word" {
  expect spell("pike").text() == "pike"
  expect Word.parse(each("", "eel", "trout", "Pike", "pi e", "pik3", "piñ")) is none
}

test "distance compares letters in place" {
  expect spell("pike").distance(spell("pike")) == 0
  expect spell("pike").distance(spell("pile")) == 1
  expect spell("stop").distance(spell("pots")) == 4
}

test "a changed position is found only between neighbors" {
  expect spell("pike").changed_position(spell("like")) == 0
  expect spell("pike").changed_position(spell("pile")) == 2
  expect spell("pike").changed_position(spell(each("pike", "lake"))) is none
}
