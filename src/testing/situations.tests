// Each kind of screen that the game has, and windows to try it in.
import ./chases { from_fell }
import ./game { Game }
import ./hunts { eight_cast_catch, sensible_moves }
import ./keys { casting, escape, keys_for }

pub type Situation =
  | first_screen
  | net_on_him
  | nine_casts
  | many_places
  | some_places
  | few_places
  | mistyped
  | chase_won
  | chase_given_up
  | long_route
  | hunt_under_way
  | save_failed
  | file_changed
  | reach_cleared
  | out_of_casts
  | given_up_at_the_falls
  | hunt_won

// With the seed `from_fell`, these leave too many hiding places to list with their ways out.
const early_casts = casting("ills egos yurt neap")
const late_casts = early_casts + casting("jape blab reef beef been")

// Plays up to the situation, in a window that has room for everything.
pub fn Situation.game(self) -> Game {
  size = (100, 200)
  var game = match self {
    :net_on_him | :many_places | :mistyped | :chase_won | :chase_given_up => Game.new(size, seed: 0)
    :first_screen | :nine_casts | :some_places | :few_places | :long_route =>
      Game.new(size, seed: from_fell)
    else => Game.hunting(size, seed: 0)
  }

  _ = game.press(match self {
    :first_screen => ""
    :net_on_him => "FISH\rDAME\r"
    :nine_casts => late_casts
    :many_places => "FISH\r\t"
    :some_places => "{early_casts}\t"
    :few_places => "{early_casts}SEED\r\t"
    :mistyped => "FISH\rQZXJ\r"
    :chase_won => ""
    :chase_given_up => "LYNX\r".repeat(12) + "{escape}gg"
    :long_route => late_casts.repeat(3) + "{escape}gg"
    :hunt_under_way | :save_failed => "{casting(eight_cast_catch)} FISH\rPIKE\rBOLD\r"
    :reach_cleared => casting(eight_cast_catch)
    :out_of_casts => "LYNX\r".repeat(30)
    :given_up_at_the_falls => keys_to_win(but_last: 1) + "{escape}gg"
    :hunt_won | :file_changed => keys_to_win(but_last: 0)
  })

  if self is :chase_won { _ = game.win() }
  if self is :save_failed {
    game.saves.is_broken = true
    _ = game.press("CARP\r")
  }

  if self is :file_changed {
    game.saves.has_changed = true
    _ = game.press(" ")
  }

  game
}

fn keys_to_win(but_last: Size) -> Text {
  moves = sensible_moves(0)
  moves[..moves.size - but_last].map(move => keys_for(move)).join("")
}

// These are all large enough. They start at the smallest of each layout, and go on until both
// panels have several rows. The last two have the picture.
pub const windows: List<(Int, Int)> = [40, 63].flat_map(
  columns => List.filled_by(7, more => (columns, 12 + more))
)
  + [64, 80].flat_map(columns => List.filled_by(4, more => (columns, 9 + more)))
  + [(80, 13), (68, 22), (80, 24)]
