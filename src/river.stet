// The words that Loki can swim between, and the ways from one to another.
import ./rules { Rules }
import ./word { Word, letters_apart }

// A version of the word list. A saved hunt is played again in the one that it began in, so none can
// ever change.
pub type Edition = first | second

// Every single chase and new hunt is in this one.
pub const latest = Edition.second

const first_edition: [u8] = embed "editions/first.txt"
const added_in_second: [u8] = embed "editions/added_in_second.txt"

const first_river = River.new(parse(first_edition))
const second_river = River.new(parse(first_edition) + parse(added_in_second))

// A proof only knows a large constant by its type, so the rule is stated here.
pub type River {
  pub readonly words: List<Word>,
  // The words that Loki can start at. Each has more ways out than there are nets.
  pub readonly open_water: List<Word>,
}
  claim every place in @words { @open_water.has(place) == (way_count(@words, place, []) > 5) }

fn River.new(take words: List<Word>) -> River {
  words.sort_by(place => place.text())
  most_nets = Rules.usual.net_count
  open_water = words.filter(place => ways_out(words, place, []).size > most_nets)
  River { words, open_water }
}

pub fn built_in(edition: Edition = latest) -> read River {
  match edition {
    :first => first_river
    :second => second_river
  }
}

// The built-in list is parsed during the build, so a misspelled entry stops that.
pub fn parse(text: [u8]) -> List<Word> {
  text.words().map(entry => Word.parse(entry) else panic("a word must be four lower-case letters"))
}

// How many words are one letter from `from` and have no net on them.
pub spec fn way_count(words: [Word], from: Word, nets: [Word]) -> Int {
  words.count(to => letters_apart(from, to) == 1 and not nets.has(to))
}

// Returns the words one letter from `from` that have no net on them.
pub fn ways_out(words: [Word], from: Word, nets: [Word]) -> List<Word> {
  claim every to: Word {
    result.has(to) == (words.has(to) and letters_apart(from, to) == 1 and not nets.has(to))
  }

  claim result.size == way_count(words, from, nets)

  words.filter(to => from.distance(to) == 1 and not nets.has(to))
}
