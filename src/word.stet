// A four-letter word, and how far apart two of them are.

pub const length = 4

// Which of a word's letters, counting from 0.
pub type Position = Int where 0 <= it < length

type Letter = u8 where 'a' <= it <= 'z'

pub data Word { letters: [Letter; 4] }

pub spec fn Word.is_spelled(self, text: [u8]) -> Bool {
  text.size == 4 and every at in 0..4 { text[at] == @letters[at] }
}

// Returns none unless the text is exactly four lower-case letters.
pub fn Word.parse(text: [u8]) -> Word? {
  claim (result is not none) == (text.size == 4 and every letter in text { 'a' <= letter <= 'z' })
  claim if result is some(word) { word.is_spelled(text) }

  [a, b, c, d] = text else return none
  Word { letters: [try Letter.of(a), try Letter.of(b), try Letter.of(c), try Letter.of(d)] }
}

pub fn Word.text(self) -> Text {
  claim @is_spelled(result)

  var text = ""
  for letter in @letters { text.push(letter) }
  text
}

// The number of positions at which two words differ.
pub spec fn letters_apart(a: Word, b: Word) -> Int {
  (if a.letters[0] == b.letters[0] { 0 } else { 1 })
    + (if a.letters[1] == b.letters[1] { 0 } else { 1 })
    + (if a.letters[2] == b.letters[2] { 0 } else { 1 })
    + (if a.letters[3] == b.letters[3] { 0 } else { 1 })
}

pub fn Word.distance(self, other: Word) -> Int {
  claim result == letters_apart(self, other)

  var count = 0
  for at in 0..length {
    if @letters[at] != other.letters[at] { count += 1 }
  }

  count
}

// Returns the position at which the words differ, if there's exactly one.
pub fn Word.changed_position(self, other: Word) -> Position? {
  claim (result is not none) == (letters_apart(self, other) == 1)
  claim if result is some(at) { @letters[at] != other.letters[at] }

  if @distance(other) != 1 { return none }
  for at in 0..length {
    if @letters[at] != other.letters[at] { return at }
  }

  none
}
