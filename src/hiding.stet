// Works out where Loki could be. Nothing here is told where he really is.
import ./loki
import ./rules { Rules }
import ./word { Position, Word, letters_apart }

// Returns those of `places` that are this far from the net.
pub fn at_distance(places: [Word], net: Word, distance: Int) -> List<Word> {
  claim every place: Word {
    result.has(place) == (places.has(place) and letters_apart(net, place) == distance)
  }

  places.filter(place => net.distance(place) == distance)
}

// Returns the words that he could reach from one of `places` by a change at this position, after a
// net at this distance.
pub fn after_move(
  rules: Rules,
  words: [Word],
  places: [Word],
  nets: [Word],
  distance: Int,
  changed: Position,
) -> List<Word> {
  claim every to: Word {
    result.has(to) == any from in places {
      loki.may_swim(rules, words, from, to, nets, distance)
        and from.letters[changed] != to.letters[changed]
    }
  }

  // They're in the order of `words`.
  claim result == words.filter(to => result.has(to))

  var reached = Set<Word>()
  for from in places {
    moves = loki.moves(rules, words, from, nets, distance)
    reached.extend(moves.filter(to => from.letters[changed] != to.letters[changed]))
  }

  words.filter(to => reached.has(to))
}
