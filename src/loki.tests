import ./testing/chases { spell, spell_all }

// From cold, he can go to bold, which has three ways out, to cord, which has two, or to colt, which
// has one.
const fork = "cold bold bald bond cord word colt"

// Returns every word that he goes to from cold in many tries.
fn choices(nets: Str, distance: Int, rules: Rules = :usual) -> List<Text> {
  var rng = random.new(1), seen = Set<Text>()
  for _ in 0..50 {
    next = next_word(rules, spell_all(fork), spell("cold"), spell_all(nets), distance, edit rng)
    if next is some(to) { seen.add(to.text()) }
  }

  seen.keys().sorted()
}

test "after a distant net, he takes any open way" {
  expect choices("", each(2, 3, 4)) == ["bold", "colt", "cord"]
  expect choices("cord", 2) == ["bold", "colt"]
}

test "after a near net, he takes the narrowest way" {
  expect choices("", each(0, 1)) == ["colt"]
  expect choices("colt", 1) == ["cord"]
}

test "nets make a way narrower, and he picks at random among equals" {
  expect choices("bald bond", 1) == ["bold", "colt"]
}

test "the oldest of five nets doesn't make a way narrower, but he can't swim into it" {
  expect choices("word lynx lynx lynx", 1) == ["colt", "cord"]
  expect choices("word lynx lynx lynx lynx", 1) == ["colt"]
  expect choices("colt lynx lynx lynx lynx", 1) == ["cord"]

  // A word that's cast again is closed by its newer net.
  expect choices("word lynx lynx lynx word", 1) == ["colt", "cord"]
}

test "he has no move at a dead end" {
  expect choices("bold cord colt", each(0..=4), each(Rules.all)).is_empty()
}

test "in the Pool, a net within two letters frightens him" {
  expect choices("", each(0, 1, 2), :pool) == ["colt"]
  expect choices("", each(3, 4), :pool) == ["bold", "colt", "cord"]
}

test "in the Reeds, he gets as far from the newest net as he can, unless it frightens him" {
  expect choices("bald", 2, :reeds) == ["colt", "cord"]
  expect choices("bald cart", 3, :reeds) == ["bold"]
  expect choices("bold cart", 3, :reeds) == ["colt", "cord"]
  expect choices("bolt cola", 1, :reeds) == ["colt"]
}

test "in the Reeds, CART sends him from COLD to any word that's four letters from it" {
  ways = moves(:reeds, river.built_in().words, spell("cold"), spell_all("cart"), 3)
  expect ways == spell_all("bold fold gold hold mold sold told")
}

test "in the Rapids, the oldest of four nets doesn't make a way narrower" {
  expect choices("word lynx lynx", 1, :rapids) == ["colt", "cord"]
  expect choices("word lynx lynx lynx", 1, :rapids) == ["colt"]
  expect choices("colt lynx lynx lynx", 1, :rapids) == ["cord"]
}

test "at the Falls, only a net right on him frightens him" {
  expect choices("", 0, :falls) == ["colt"]
  expect choices("", each(1..=4), :falls) == ["bold", "colt", "cord"]
}
