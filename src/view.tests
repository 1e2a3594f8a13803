import ./testing/game { Game }

test "a cast shows its distance and the position that changed" {
  var game = Game.new()
  screen = game.press("fish\r")
  clue = game.state.chase().clues[0]
  changed = clue.changed else panic("he starts in open water")
  pattern = ["◆··· 1st", "·◆·· 2nd", "··◆· 3rd", "···◆ 4th"][changed]
  expect screen.contains("1 #FISH  {clue.distance} away  {pattern}")
  expect screen.contains("FISH lands {clue.distance} letters away") and screen.contains("_ _ _ _")
}

test "a small window leaves out the picture, and can still be played in" {
  var game = Game.new(each((40, 16), (80, 12)))
  screen = game.press("fish\r")
  expect not screen.contains("~") and screen.contains("1 #FISH") and screen.contains("_ _ _ _")
}
