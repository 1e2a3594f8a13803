// A narrow window doesn't cut off what the player is told.
import ./game { Game, up }
import ./hunting { unwrapped }

test "the sentence about a net right on him is whole at 40 by 12, and the help has Esc" {
  var game = Game.new((40, 12), seed: 0)
  screen = game.press("FISH\rDAME\r")
  expect unwrapped(screen)
    .contains("DAME lands right on him! He leaps clear and bolts, changing his 4th letter.")
  expect screen.contains("Esc menu")
  expect screen.contains("2 #DAME") and game.press(up).contains("1 #FISH")
}
