// A narrow window doesn't cut off what the player is told.
import ./testing/game { Game }
import ./testing/hunts { sensible_moves }
import ./testing/keys { keys_for, up }
import ./testing/screens { unwrapped }
import ./testing/situations { Situation }

test "the sentence about a net right on him is whole at 40 by 12, and the help has Esc" {
  var game = Game.new((40, 12), seed: 0)
  screen = game.press("FISH\rDAME\r")
  expect unwrapped(screen)
    .contains("DAME lands right on him! He leaps clear and bolts, changing his 4th letter.")
  expect screen.contains("Esc menu")
  expect screen.contains("2 #DAME") and game.press(up).contains("1 #FISH")
}

// Returns the top line without the record, which may be left out, and all that's between the panels
// and the key help.
fn told(screen: Str) -> (Text, Text) {
  lines = screen.lines()
  panels_end = lines.find_last_where(line => line.starts_with("╰")) else panic("there's no panel")
  (
    unwrapped(lines[0].cut_text("record:").0),
    unwrapped(lines[panels_end + 1..lines.size - 1].join(" ")),
  )
}

// Expects the shortest window of each width to tell all that a wide one does.
fn expect_whole(start: Game, widths: [Int]) {
  var game = copy start
  game.session.resize((200, 24))
  whole = told(game.press(""))
  for columns in widths {
    game.session.resize((columns, if columns < 64 { 12 } else { 9 }))
    screen = game.press("")
    expect told(screen) == whole and not screen.contains("…")
    expect screen.lines().last() is some(help) and help.contains("Esc menu")
  }
}

test "in any situation, a large enough window of any width tells all that a wide one does" {
  set_time_limit(120s)
  expect_whole(each(Situation.all).game(), List.filled_by(41, more => 40 + more))
}

test "after every move of a hunt, and its refusal, the smallest windows tell all" {
  set_time_limit(120s)
  seed = each(0, 4)
  var game = Game.hunting(seed: seed)
  for move in sensible_moves(seed) {
    for is_broken in [true, false] {
      game.saves.is_broken = is_broken
      _ = game.press(keys_for(move))
      expect_whole(game, [40, 64])
    }
  }
}
