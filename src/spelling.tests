// A slip of the fingers at the prompt costs nothing.
import ./testing/chases { from_maps }
import ./testing/game { Game }

const empty_prompt = "Cast a net at  _ _ _ _"
const wrong_length = "A net needs four letters. Loki hasn't moved."

fn expect_bold_was_first(screen: Str) {
  expect screen.contains("1 #BOLD  4 away  ◆··· 1st") and screen.contains(empty_prompt)
  expect screen.contains("BOLD lands 4 letters away. He slips on, changing his 1st letter.")
}

test "a word with a fifth letter is shown, and then refused" {
  var game = Game.new(seed: from_maps)
  typed = game.press("BOLLD")
  refused = game.press("\r")
  expect game.state.chase().clues.is_empty()
  expect typed.contains("Cast a net at  B O L L D")
  expect refused.contains(empty_prompt) and refused.contains(wrong_length)
  expect_bold_was_first(game.press("BOLD\r"))
}

test "a fifth letter can be erased, and twenty letters cast nothing" {
  var game = Game.new(seed: from_maps)
  expect_bold_was_first(game.press("BOLDS\x7f\r"))
  screen = game.press("FISHabcdefghijklmnop\r")
  expect game.state.chase().clues.size == 1
  expect screen.contains(empty_prompt) and screen.contains(wrong_length)
}

test "the prompt shows twelve letters, and ignores any more" {
  var game = Game.new(each((80, 24), (40, 16)))
  expect game.press("abcdefghijklmnop").contains("  A B C D E F G H I J K L\n")
  expect game.press("\x7f").contains("  A B C D E F G H I J K\n")
}

test "a word that's too short stays at the prompt" {
  var game = Game.new(seed: from_maps)
  screen = game.press("bol\r")
  expect screen.contains("Cast a net at  B O L _") and screen.contains(wrong_length)
  expect_bold_was_first(game.press("d\r"))
}
