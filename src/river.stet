// The words that Loki can swim between, and the ways from one to another.
import ./rules { Rules }
import ./word { Word, letters_apart }

const word_file: [u8] = embed "words.txt"

pub const built_in: List<Word> = parse(word_file)

// The words that Loki can start at. Each has more ways out than there are nets.
pub const open_water = find_open_water()

// A proof only knows a large constant by its type, so the rule is stated here.
pub type OpenWater { pub readonly places: List<Word> }
  claim every place in built_in { @places.has(place) == (way_count(built_in, place, []) > 5) }

fn find_open_water() -> OpenWater {
  most_nets = Rules.usual.net_count
  OpenWater { places: built_in.filter(place => ways_out(built_in, place, []).size > most_nets) }
}

// The built-in list is parsed during the build, so a misspelled entry stops that.
pub fn parse(text: [u8]) -> List<Word> {
  text.words().map(entry => Word.parse(entry) else panic("a word must be four lower-case letters"))
}

// How many words are one letter from `from` and have no net on them.
pub spec fn way_count(words: [Word], from: Word, nets: [Word]) -> Int {
  words.count(to => letters_apart(from, to) == 1 and not nets.has(to))
}

// Returns the words one letter from `from` that have no net on them.
pub fn ways_out(words: [Word], from: Word, nets: [Word]) -> List<Word> {
  claim every to: Word {
    result.has(to) == (words.has(to) and letters_apart(from, to) == 1 and not nets.has(to))
  }

  claim result.size == way_count(words, from, nets)

  words.filter(to => from.distance(to) == 1 and not nets.has(to))
}
