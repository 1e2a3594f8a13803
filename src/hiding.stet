// Works out where Loki could be. Nothing here is told where he really is.
import ./word { Position, Word, letters_apart }

// Returns those of `places` that are this far from the net.
pub fn at_distance(places: [Word], net: Word, distance: Int) -> List<Word> {
  claim every place: Word {
    result.has(place) == (places.has(place) and letters_apart(net, place) == distance)
  }

  places.filter(place => net.distance(place) == distance)
}

// Returns the words without a net that one of `places` becomes by a change at this position.
pub fn after_move(words: [Word], places: [Word], changed: Position, nets: [Word]) -> List<Word> {
  claim every to: Word {
    result.has(to)
      == (words.has(to) and not nets.has(to) and any from in places {
        letters_apart(from, to) == 1 and from.letters[changed] != to.letters[changed]
      })
  }

  // They're in the order of `words`.
  claim result == words.filter(to => result.has(to))

  words.filter(to => not nets.has(to) and places.any(from => from.changed_position(to) == changed))
}
