import extra/tui { Frame }
import ./testing/game { Game }
import ./testing/hunts { five_cast_catch }
import ./testing/keys { casting }
import ./testing/screens { top_line }

fn is_warning(frame: Frame) -> Bool {
  frame.runs()[0].any(run => run.text.contains(" left") and run.style == look.warning)
}

test "five casts or fewer stand out" {
  var game = Game.hunting(each((80, 24), (40, 12)))
  expect not is_warning(game.frame_after("LYNX\r".repeat(24)))
  for _ in 0..6 { expect is_warning(game.frame_after("LYNX\r")) }
}

test "the record is shown whole or not at all" {
  var game = Game.hunting()
  _ = game.press(casting(five_cast_catch))
  for columns in 40..=80 {
    game.session.resize((columns, 12))
    record = if columns >= 69 { " record: 1 reach in 5 casts" } else { "" }
    expect top_line(game.press("")) == "The Pool, reach 1 of 4 45 casts left{record}"
  }
}
