// The lemma behind Chase's claim that the hiding places follow from the clues.
part of chase

// `before` has the places that fit the earlier clues and the latest distance, and `after` has the
// words that they lead to. Those are just the ones that fit all of the clues.
proof fn keeps_fitting_clues(
  rules: Rules,
  words: [Word],
  starts: [Word],
  earlier: [Clue],
  clues: [Clue],
  nets: [Word],
  before: [Word],
  after: [Word],
) {
  require clues.size == earlier.size + 1 and clues[..earlier.size] == earlier
  require nets == last_nets(clues, standing(rules))

  spec clue = clues[earlier.size]

  require every from: Word {
    before.has(from)
      == (fits_clues(rules, words, starts, earlier, from)
        and letters_apart(clue.net, from) == clue.distance)
  }

  require clue.changed is some(at) and every to: Word {
    after.has(to) == any from in before {
      loki.may_swim(rules, words, from, to, nets, clue.distance)
        and from.letters[at] != to.letters[at]
    }
  }

  claim words.filter(to => after.has(to))
    == words.filter(to => fits_clues(rules, words, starts, clues, to))

  // One step of `fits_clues` is just what a turn works out.
  prove every to in words { after.has(to) == fits_clues(rules, words, starts, clues, to) }

  // Two filters that agree on each word give one list, in one order.
  filter_same(words, to => after.has(to), to => fits_clues(rules, words, starts, clues, to))
}
