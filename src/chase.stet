// One chase: where Loki has been, the nets that were cast, and what the player was told.
part chase_proofs

import random { Rng }
import ./hiding
import ./loki
import ./river { Edition }
import ./rules { Rules, frightens, standing }
import ./word { Position, Word, letters_apart }

// What the player learned from one cast. `changed` is none if Loki couldn't move.
pub data Clue { net: Word, distance: Int, changed: Position? }

// He has `escaped` when a hunt's casts have run out.
pub type Outcome = under_way | caught | given_up | escaped

pub type NotInRiver { pub word: Word }

// `route[turn]` is where Loki was when the net of `clues[turn]` landed.
pub type Chase {
  pub readonly rules: Rules,
  pub readonly words: Frozen<List<Word>>,
  // The words that he might have started at, as far as the player knows.
  pub readonly starts: Frozen<List<Word>>,
  pub readonly clues: List<Clue> = [],
  pub readonly outcome: Outcome = :under_way,
  // Every word that fits the rules and the clues, in the order of `words`.
  pub readonly hiding_places: List<Word>,
  route: List<Word>,
}
  // He has moved once for each cast, apart from the one that caught him.
  claim @route.size >= 1 and @route.size == @clues.size + (if @outcome is :caught { 0 } else { 1 })

  // He has only been at words in the list.
  claim every place in @route { @words.has(place) }

  // Each distance that the player heard was true.
  claim every turn, clue in @clues { clue.distance == letters_apart(clue.net, @route[turn]) }

  // Each move changed one letter, at the position that the player was told.
  claim every turn in 0..@route.size - 1 {
    letters_apart(@route[turn], @route[turn + 1]) == 1
      and @clues[turn].changed is some(at)
      and @route[turn].letters[at] != @route[turn + 1].letters[at]
  }

  // He has never swum into a net that was standing in that turn.
  claim every turn in 0..@route.size - 1 {
    every cast in 0..=turn {
      turn - cast >= standing(@rules) or @clues[cast].net != @route[turn + 1]
    }
  }

  // The hiding places include the true one.
  claim @hiding_places.has(@route[@route.size - 1])

  // During the chase, the hiding places are just the words that fit the clues, in the list's order.
  claim if @outcome is :under_way {
    @hiding_places == @words.filter(place => fits_clues(@rules, @words, @starts, @clues, place))
  }

  // The past is never rewritten, and a chase that's over stays as it ended.
  claim every method {
    if (old @outcome) is :under_way { @continues(old self) } else { identical(self, old self) }
  }

// The words of the latest casts, the oldest first.
spec fn last_nets(clues: [Clue], count: Size) -> [Word] {
  clues.last_items(count).map(clue => clue.net)
}

// Whether some route that the rules allow, from one of `starts` to `place`, gives these clues.
spec fn fits_clues(
  rules: Rules,
  words: [Word],
  starts: [Word],
  clues: [Clue],
  place: Word,
) -> Bool {
  claim if result { words.has(place) }

  clue = clues.last() else return words.has(place) and starts.has(place)
  clue.changed is some(at) and any from in words {
    fits_clues(rules, words, starts, clues[..clues.size - 1], from)
      and letters_apart(clue.net, from) == clue.distance
      and loki.may_swim(rules, words, from, place, last_nets(clues, standing(rules)), clue.distance)
      and from.letters[at] != place.letters[at]
  }
}

pub fn Chase.new(
  take words: Frozen<List<Word>>,
  take starts: Frozen<List<Word>>,
  start: Word,
  rules: Rules = :usual,
) -> Chase {
  require words.has(start) and starts.has(start)

  claim result.route == [start] and result.outcome is :under_way and result.words == words
  claim result.starts == starts and result.rules == rules

  hiding_places = words.filter(place => starts.has(place))
  Chase { rules, words, starts, hiding_places, route: [start] }
}

// Whether he started at a word with more than five neighbors, and might have started at any such.
pub spec fn Chase.began_in_open_water(self) -> Bool {
  river.way_count(@words, @route[0], []) > 5 and every place in @words {
    @starts.has(place) == (river.way_count(@words, place, []) > 5)
  }
}

// Starts a chase in the built-in river, at a word with more ways out than there are nets.
pub fn Chase.begin(edit rng: Rng, rules: Rules = :usual, edition: Edition = river.latest) -> Chase {
  claim result.words[..] == river.built_in(edition).words
    and result.outcome is :under_way
    and result.clues.is_empty()
  claim result.began_in_open_water() and result.rules == rules

  water = river.built_in(edition)
  loop {
    start = rng.choice(water.words) else panic("the built-in list has words")
    if water.open_water.has(start) {
      return Chase.new(Frozen.of(water.words), Frozen.of(water.open_water), start, rules)
    }
  }
}

// Returns the words of the latest casts, the oldest first.
pub fn Chase.latest_nets(self, count: Size) -> List<Word> {
  claim every net: Word {
    result.has(net) == any turn, clue in @clues { @clues.size - turn <= count and clue.net == net }
  }

  @clues.last_items(count).map(clue => clue.net)
}

// Returns the nets that will still be standing after another cast.
pub fn Chase.lasting_nets(self) -> List<Word> { @latest_nets(@rules.lasting_count()) }

// Returns the words that he could swim to from `place`, unless the next net lands on them. The
// oldest of a full set of nets is lifted before he next moves, so it doesn't close anything here.
pub fn Chase.ways_out(self, place: Word) -> List<Word> {
  claim every to: Word {
    result.has(to)
      == (@words.has(to)
        and letters_apart(place, to) == 1
        and every turn, clue in @clues { @clues.size - turn >= standing(@rules) or clue.net != to })
  }

  claim result.size == river.way_count(@words, place, last_nets(@clues, standing(@rules) - 1))

  river.ways_out(@words, place, @lasting_nets())
}

// Whether casting `net` next leaves Loki with nowhere to go.
spec fn Chase.is_closed_by(self, net: Word) -> Bool {
  every to in @words {
    letters_apart(@route[@route.size - 1], to) != 1
      or to == net
      or any turn, clue in @clues { @clues.size - turn < standing(@rules) and clue.net == to }
  }
}

// Whether this is the chase that `earlier` was, perhaps some turns later.
pub spec fn Chase.continues(self, earlier: Chase) -> Bool {
  @rules == earlier.rules
    and @words == earlier.words
    and @starts == earlier.starts
    and earlier.route.is_prefix_of(@route)
    and earlier.clues.is_prefix_of(@clues)
}

// Whether this is `earlier` after one more turn, in which `net` was cast.
pub spec fn Chase.is_one_cast_after(self, earlier: Chase, net: Word) -> Bool {
  @continues(earlier)
    and @clues.size == earlier.clues.size + 1
    and @clues[earlier.clues.size].net == net
    and if earlier.is_closed_by(net) {
      @outcome is :caught
    } else {
      @outcome is :under_way | :escaped
    }
}

// Whether his latest move was to the narrowest water that he could reach, going by the ways out
// that the player is shown.
spec fn Chase.has_bolted(self) -> Bool {
  if @route.size < 2 { return false }

  (from, to) = (@route[@route.size - 2], @route[@route.size - 1])
  nets = last_nets(@clues, standing(@rules))
  every other in @words {
    letters_apart(from, other) != 1
      or nets.has(other)
      or @ways_out(to).size <= @ways_out(other).size
  }
}

// Whether his latest move took him as many letters from `net` as he could get.
spec fn Chase.has_avoided(self, net: Word) -> Bool {
  if @route.size < 2 { return false }

  (from, to) = (@route[@route.size - 2], @route[@route.size - 1])
  nets = last_nets(@clues, standing(@rules))
  every other in @words {
    letters_apart(from, other) != 1
      or nets.has(other)
      or letters_apart(net, to) >= letters_apart(net, other)
  }
}

// Plays one turn: the net lands, and Loki moves if he can.
pub fn Chase.cast(edit self, net: Word, edit rng: Rng) {
  require @outcome is :under_way

  claim never panics
  claim fails == not (old @words).has(net)
  claim if fails { identical(self, old self) and identical(rng, old rng) }
  claim if succeeds {
    @is_one_cast_after(old self, net) and @outcome is not :escaped
  }

  // The listed ways out never mislead. At a dead end any cast catches him, with one way left only a
  // net there does, and with more, none does.
  claim if succeeds {
    (@outcome is :caught)
      == every way in (old self).ways_out((old @route)[(old @route).size - 1]) { way == net }
  }

  // When he's said to bolt, he has gone to an open word with the fewest ways out.
  claim if succeeds
      and @outcome is :under_way
      and frightens(@rules, @clues[@clues.size - 1].distance) {
    @has_bolted()
  }

  // Otherwise, in the Reeds, he has gone to an open word that's farthest from this net.
  claim if succeeds and @outcome is :under_way and @rules is :reeds {
    @clues[@clues.size - 1].distance <= 1 or @has_avoided(net)
  }

  if not @words.has(net) { fail NotInRiver { word: net } }

  here = @route[@route.size - 1]
  distance = net.distance(here)
  nets = @lasting_nets() + [net]
  places = hiding.at_distance(@hiding_places, net, distance)
  if loki.next_word(@rules, @words, here, nets, distance, edit rng) is some(next) {
    changed = here.changed_position(next) else panic("Loki moves by one letter")
    @hiding_places = hiding.after_move(@rules, @words, places, nets, distance, changed)
    @clues.push(Clue { net, distance, changed })
    @route.push(next)

    // The nets that he counted are the ones that the panel now counts.
    prove nets == last_nets(@clues, standing(@rules))
      and nets.last_items(standing(@rules) - 1) == last_nets(@clues, standing(@rules) - 1)
    proof keeps_fitting_clues(
      @rules,
      @words,
      @starts,
      old @clues,
      @clues,
      nets,
      places,
      @hiding_places,
    )
  } else {
    // His word is no secret any more.
    @hiding_places = [here]
    @clues.push(Clue { net, distance, changed: none })
    @outcome = :caught
  }
}

pub fn Chase.give_up(edit self) {
  require @outcome is :under_way

  claim identical(self, Chase { ..old self, outcome: :given_up })

  @outcome = :given_up
}

pub fn Chase.let_escape(edit self) {
  require @outcome is :under_way

  claim identical(self, Chase { ..old self, outcome: :escaped })

  @outcome = :escaped
}

// This is the only way for another module to learn where Loki is.
pub fn Chase.revealed_route(self) -> List<Word>? {
  claim if @outcome is :under_way { result is none } else { result == some(@route) }

  if @outcome is :under_way { none } else { @route }
}

// Two chases that are under way and gave the same clues differ in nothing but their private routes.
pub proof fn clues_are_all_that_shows(a: Chase, b: Chase) {
  require a.outcome is :under_way and b.outcome is :under_way
  require a.rules == b.rules
  require identical(a.words, b.words) and identical(a.starts, b.starts) and a.clues == b.clues

  claim identical(Chase { ..a, route: b.route }, b)
}
