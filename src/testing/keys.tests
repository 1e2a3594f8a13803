// What a terminal sends for each key, a paste and the mouse.
import ../move { Move }

pub const escape = "\x1b"
pub const up = "\x1b[A"
pub const down = "\x1b[B"
pub const page_up = "\x1b[5~"
pub const page_down = "\x1b[6~"

pub fn paste(text: Str) -> Text { "\x1b[200~{text}\x1b[201~" }

// A terminal's report of the mouse at this cell. Button 0 is the left one.
pub fn mouse(button: Int, at: (Int, Int)) -> Text { "\x1b[<{button};{at.0 + 1};{at.1 + 1}M" }

pub fn wheel_up(at: (Int, Int)) -> Text { mouse(64, at) }

pub fn wheel_down(at: (Int, Int)) -> Text { mouse(65, at) }

pub fn keys_for(move: Move) -> Text {
  match move {
    :cast(net) => "{net.text()}\r"
    :give_up => "{escape}gg"
    :go_on => " "
  }
}

// Returns the keys that cast each of these words in turn.
pub fn casting(nets: Str) -> Text { nets.words().map(net => "{net.upper_ascii()}\r").join("") }
