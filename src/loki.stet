// How Loki chooses where to swim.
import random { Rng }
import ./river { way_count }
import ./word { Word, letters_apart }

// A net that lands this near to him, or nearer, frightens him.
const fright_distance = 1

pub fn is_frightened(distance: Int) -> Bool { distance <= fright_distance }

// Whether the rules let him swim from `from` to `to`, after a net has landed at this distance.
// `nets` are the standing ones, the oldest first.
pub spec fn may_swim(words: [Word], from: Word, to: Word, nets: [Word], distance: Int) -> Bool {
  // After a net within one letter, no open word has fewer ways out than the one that he takes. The
  // oldest of five nets closes none of those.
  words.has(to)
    and letters_apart(from, to) == 1
    and not nets.has(to)
    and (distance > 1 or every other in words {
      letters_apart(from, other) != 1
        or nets.has(other)
        or way_count(words, to, nets.last_items(4)) <= way_count(words, other, nets.last_items(4))
    })
}

// Returns the words that he chooses among. He wanders anywhere until he's frightened, and then
// bolts for narrow water. That's what lets a player drive him.
pub fn moves(words: [Word], here: Word, nets: [Word], distance: Int) -> List<Word> {
  claim every to: Word { result.has(to) == may_swim(words, here, to, nets, distance) }
  claim if result.is_empty() {
    every to in words { letters_apart(here, to) != 1 or nets.has(to) }
  }

  ways = river.ways_out(words, here, nets)
  if not is_frightened(distance) { return ways }
  narrowest(words, ways, nets.last_items(river.lasting_count))
}

// Returns his next word, or none at a dead end.
pub fn next_word(words: [Word], here: Word, nets: [Word], distance: Int, edit rng: Rng) -> Word? {
  claim if result is some(to) { may_swim(words, here, to, nets, distance) }
  claim if result is none {
    every to in words { letters_apart(here, to) != 1 or nets.has(to) }
  }

  rng.choice(moves(words, here, nets, distance))
}

// Returns those of `ways` that have the fewest ways out of their own.
fn narrowest(words: [Word], ways: [Word], nets: [Word]) -> List<Word> {
  claim result.is_empty() == ways.is_empty()
  claim every way: Word {
    result.has(way)
      == (ways.has(way)
        and every other in ways { way_count(words, way, nets) <= way_count(words, other, nets) })
  }

  var best = List<Word>(), fewest = 0
  for at, way in ways {
    invariant best.is_empty() == (at == 0)
    invariant every kept in best { ways.has(kept) and way_count(words, kept, nets) == fewest }
    invariant every other in ways[..at] {
      best.has(other) or fewest < way_count(words, other, nets)
    }

    exits = river.ways_out(words, way, nets).size
    if best.is_empty() or exits < fewest {
      (best, fewest) = ([way], exits)
    } else if exits == fewest {
      best.push(way)
    }
  }

  best
}
