import crc
import ./testing/chases { spell, spell_all }

test "each edition is in order, and has no word twice" {
  words = built_in(each(Edition.all)).words
  expect words.size > 2000
  for at in 1..words.size { expect words[at - 1].text() < words[at].text() }
}

test "the river has every word that it ever had" {
  expect Set.of(built_in().words).has_all(Set.of(built_in(each(Edition.all)).words))
}

// Saved hunts depend on these very lists. To add words, add an edition.
test "no edition has changed" {
  (edition, size, checksum) =
    each((Edition.first, 2102, 0xf47abc3c), (Edition.second, 2142, 0x9e0990ea))
  words = built_in(edition).words
  expect words.size == size
  expect crc.crc32(0, words.map(place => place.text()).join(" ")) == checksum
}

test "a net closes one way out" {
  words = built_in().words
  expect ways_out(words, spell("fish"), []) == spell_all("dish fist wish")
  expect ways_out(words, spell("fish"), spell_all("fist fish")) == spell_all("dish wish")
  expect ways_out(words, spell("lynx"), []).is_empty()
}
