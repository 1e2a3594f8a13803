// How Loki chooses where to swim.
import random { Rng }
import ./river { way_count }
import ./rules { Rules, frightens, standing }
import ./word { Word, letters_apart }

// Whether the rules let him swim from `from` to `to`, after a net has landed at this distance.
// `nets` are the standing ones, the oldest first.
pub spec fn may_swim(
  rules: Rules,
  words: [Word],
  from: Word,
  to: Word,
  nets: [Word],
  distance: Int,
) -> Bool {
  if not words.has(to) or letters_apart(from, to) != 1 or nets.has(to) { return false }

  if frightens(rules, distance) {
    // No open word has fewer ways out. The oldest of a full set of nets closes none of those.
    lasting = nets.last_items(standing(rules) - 1)
    every other in words {
      letters_apart(from, other) != 1
        or nets.has(other)
        or way_count(words, to, lasting) <= way_count(words, other, lasting)
    }
  } else if rules is :reeds and nets.last() is some(newest) {
    // No open word is farther from the newest net.
    every other in words {
      letters_apart(from, other) != 1
        or nets.has(other)
        or letters_apart(newest, to) >= letters_apart(newest, other)
    }
  } else {
    true
  }
}

// Returns the words that he chooses among. He wanders, or avoids the newest net, until he's
// frightened, and then bolts for narrow water. That's what lets a player drive him.
pub fn moves(rules: Rules, words: [Word], here: Word, nets: [Word], distance: Int) -> List<Word> {
  claim every to: Word {
    result.has(to) == may_swim(rules, words, here, to, nets, distance)
  }

  claim if result.is_empty() {
    every to in words { letters_apart(here, to) != 1 or nets.has(to) }
  }

  ways = river.ways_out(words, here, nets)
  if rules.is_frightened(distance) {
    narrowest(words, ways, nets.last_items(rules.lasting_count()))
  } else if rules.avoids_nets and nets.last() is some(newest) {
    farthest(ways, newest)
  } else {
    ways
  }
}

// Returns his next word, or none at a dead end.
pub fn next_word(
  rules: Rules,
  words: [Word],
  here: Word,
  nets: [Word],
  distance: Int,
  edit rng: Rng,
) -> Word? {
  claim if result is some(to) { may_swim(rules, words, here, to, nets, distance) }
  claim if result is none {
    every to in words { letters_apart(here, to) != 1 or nets.has(to) }
  }

  rng.choice(moves(rules, words, here, nets, distance))
}

// Returns those of `ways` that are the most letters from the net.
fn farthest(ways: [Word], net: Word) -> List<Word> {
  claim result.is_empty() == ways.is_empty()
  claim every way: Word {
    result.has(way)
      == (ways.has(way)
        and every other in ways { letters_apart(net, way) >= letters_apart(net, other) })
  }

  best = ways.max_by(way => net.distance(way)) else return []
  ways.filter(way => net.distance(way) == net.distance(best))
}

// Returns those of `ways` that have the fewest ways out of their own.
fn narrowest(words: [Word], ways: [Word], nets: [Word]) -> List<Word> {
  claim result.is_empty() == ways.is_empty()
  claim every way: Word {
    result.has(way)
      == (ways.has(way)
        and every other in ways { way_count(words, way, nets) <= way_count(words, other, nets) })
  }

  var best = List<Word>(), fewest = 0
  for at, way in ways {
    invariant best.is_empty() == (at == 0)
    invariant every kept in best { ways.has(kept) and way_count(words, kept, nets) == fewest }
    invariant every other in ways[..at] {
      best.has(other) or fewest < way_count(words, other, nets)
    }

    exits = river.ways_out(words, way, nets).size
    if best.is_empty() or exits < fewest {
      (best, fewest) = ([way], exits)
    } else if exits == fewest {
      best.push(way)
    }
  }

  best
}
