// The styles, and the ways of writing a word, a count or a name, that the parts of the screen
// share.
import extra/tui { Run, Style }
import ./hunt { Reach }
import ./word { Position, Word }

pub const plain = Style {}
pub const faint = Style { dim: true }
pub const strong = Style { bold: true }
pub const net = Style { color: :yellow, bold: true }
pub const salmon = Style { color: :numbered(209), bold: true }
pub const warning = Style { color: :red, bold: true }
pub const success = Style { color: :green, bold: true }

pub fn run(text: Str, style: Style = plain) -> Run { Run { text, style } }

pub fn capitals(word: Word) -> Text { word.text().upper_ascii() }

pub fn casts(count: Size) -> Text { count.with_noun("cast", "casts") }

// Writes `to`, and picks out the letter in which it differs from `from`.
pub fn moved_word(from: Word, to: Word) -> List<Run> {
  text = capitals(to)
  at = from.changed_position(to) else panic("a route changes one letter at a time")
  [run(text[..at]), run(text[at..at + 1], Style { ..salmon, underline: true }), run(text[at + 1..])]
}

pub table ordinal(position: Position) -> Str {
  0 => "1st"
  1 => "2nd"
  2 => "3rd"
  3 => "4th"
}

pub table reach_name(reach: Reach) -> Str {
  1 => "Pool"
  2 => "Reeds"
  3 => "Rapids"
  4 => "Falls"
}
