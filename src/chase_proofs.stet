// The lemma behind Chase's claim that the hiding places follow from the clues.
part of chase

// `before` has the places that fit the earlier clues and the latest distance, and `after` has the
// words that they lead to. Those are just the ones that fit all of the clues.
proof fn keeps_fitting_clues(
  words: [Word],
  earlier: [Clue],
  clues: [Clue],
  nets: [Word],
  before: [Word],
  after: [Word],
) {
  require clues.size == earlier.size + 1 and clues[..earlier.size] == earlier
  require every net: Word {
    nets.has(net) == any turn, cast in clues { clues.size - turn <= 5 and cast.net == net }
  }

  spec clue = clues[earlier.size]

  require every from: Word {
    before.has(from)
      == (fits_clues(words, earlier, from) and letters_apart(clue.net, from) == clue.distance)
  }

  require clue.changed is some(at) and every to: Word {
    after.has(to)
      == (words.has(to) and not nets.has(to) and any from in before {
        letters_apart(from, to) == 1 and from.letters[at] != to.letters[at]
      })
  }

  claim words.filter(to => after.has(to)) == words.filter(to => fits_clues(words, clues, to))

  // One step of `fits_clues` is just what a turn works out.
  prove every to in words { after.has(to) == fits_clues(words, clues, to) } by {
    unfold fits_clues(words, clues, to) 1
  }

  // Two filters that agree on each word give one list, in one order.
  filter_same(words, to => after.has(to), to => fits_clues(words, clues, to))
}
