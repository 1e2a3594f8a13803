import codec
import ./hunt { Score, is_same }
import ./move { Move }
import ./testing/chases { from_maps, spell, spell_all }
import ./testing/hunts { after_casts, five_cast_catch, seeded, sensible_moves }

test "after each move of a whole hunt and into the next, its bytes give the same hunt" {
  set_time_limit(120s)
  seed = each(0, 4)
  var hunt = seeded(seed, Score { reaches: 2, casts: 40 })
  for move in sensible_moves(seed) + [Move.go_on, :cast(spell("fish")), :give_up, :go_on] {
    hunt.play(move)
    expect decode(encode(hunt.history)) is some(resumed) and is_same(resumed, hunt)
  }
}

test "any history reads back from Stet's format" (history: History) {
  expect bytes.try_decode<History>(bytes.encode(history)) == history
}

test "the longest hunt fits" {
  moves = List.filled(90, Move.cast(spell("fish"))) + List.filled(4, Move.go_on)
  expect encode(History { ..seeded(1).history, moves }).size < max_bytes / 4
}

test "bytes that are cut short, added to or damaged aren't a hunt" {
  whole = encode(after_casts(seeded(from_maps), five_cast_catch).history)
  expect decode("hello") is none and decode(whole + [0]) is none
  for at in 0..whole.size {
    var damaged = copy whole
    damaged[at] ^= 1
    expect decode(whole[..at]) is none and decode(damaged) is none
  }
}

test "moves that the rules don't allow aren't a hunt" {
  moves: List<Move> = each(
    [Move.cast(spell("qzxj"))],
    [Move.go_on],
    List.filled(2, Move.give_up),
    List.filled(31, Move.cast(spell("lynx"))),
  )
  expect decode(encode(History { ..seeded(1).history, moves })) is none
}

// A saved hunt is played again as it's read, so changing the words, the rules or how Loki draws on
// his luck would change players' hunts and records. If this fails, they need a way to carry over.
test "a hunt that the first version saved is still the same hunt" {
  saved = codec.from_hex(first_version) else panic("that isn't hex")
  var hunt = decode(saved) else panic("it can't be read")
  expect hunt.casts_by_reach() == [5, 3] and hunt.record == Score { reaches: 1, casts: 5 }

  hunt.play(:give_up)
  expect hunt.chase.revealed_route() == spell_all("hire here hero zero")
}

const first_version = "83fc013407e9ece069c16bfa81fecb447a617073c16bfa81fecb44616d7073c16bfa81fecb44"
  + "67616c61c16bfa81fecb4462656c6cc16bfa81fecb4467656c73c03ce2c16bfa81fecb446669"
  + "7368c16bfa81fecb4470696b65c16bfa81fecb44626f6c64012babce53"

test "a hunt that was saved in the second edition is still the same hunt" {
  saved = codec.from_hex(second_edition) else panic("that isn't hex")
  var hunt = decode(saved) else panic("it can't be read")
  expect hunt.casts_by_reach() == [5, 3] and hunt.record == Score { reaches: 1, casts: 5 }

  hunt.play(:give_up)
  expect hunt.chase.revealed_route() == spell_all("good rood good goad")
}

const second_edition = "84fc0119053407e9ece0c0257f69c16bfa81fecb447a617073c16bfa81fecb44616d7073c1"
  + "6bfa81fecb4467616c61c16bfa81fecb4462656c6cc16bfa81fecb4467656c73c03ce2c16bfa"
  + "81fecb4477696b69c16bfa81fecb4476617065c16bfa81fecb447a696e651a8b7b047e7ebc29"
