// Typing, and the other keys. menu.tests and scroll.tests have the input for those two.
import ./testing/chases { from_maps }
import ./testing/game { Game, screen_after }
import ./testing/keys { down, escape, page_down, up }

const empty_prompt = "Cast a net at  _ _ _ _"
const wrong_length = "A net needs four letters. Loki hasn't moved."

fn expect_bold_was_first(screen: Str) {
  expect screen.contains("1 #BOLD  4 away  ◆··· 1st") and screen.contains(empty_prompt)
  expect screen.contains("BOLD lands 4 letters away. He slips on, changing his 1st letter.")
}

test "a word with a fifth letter is shown, and then refused" {
  var game = Game.new(seed: from_maps)
  typed = game.press("BOLLD")
  refused = game.press("\r")
  expect game.state.chase().clues.is_empty()
  expect typed.contains("Cast a net at  B O L L D")
  expect refused.contains(empty_prompt) and refused.contains(wrong_length)
  expect_bold_was_first(game.press("BOLD\r"))
}

test "a fifth letter can be erased, and twenty letters cast nothing" {
  var game = Game.new(seed: from_maps)
  expect_bold_was_first(game.press("BOLDS\x7f\r"))
  screen = game.press("FISHabcdefghijklmnop\r")
  expect game.state.chase().clues.size == 1
  expect screen.contains(empty_prompt) and screen.contains(wrong_length)
}

test "the prompt shows twelve letters, and ignores any more" {
  var game = Game.new(each((80, 24), (40, 16)))
  expect game.press("abcdefghijklmnop").contains("  A B C D E F G H I J K L\n")
  expect game.press("\x7f").contains("  A B C D E F G H I J K\n")
}

test "a word that's too short stays at the prompt" {
  var game = Game.new(seed: from_maps)
  screen = game.press("bol\r")
  expect screen.contains("Cast a net at  B O L _") and screen.contains(wrong_length)
  expect_bold_was_first(game.press("d\r"))
}

test "only letters are taken, in either case, and Backspace erases one" {
  expect screen_after("F1 ié").contains("Cast a net at  F I _ _")
  expect screen_after("fishy").contains("F I S H Y")
  expect screen_after("\x7ffish\x7f").contains("F I S _")
}

test "a Backspace that arrives as Ctrl-H corrects the word" {
  expect screen_after("fist\x08h\r").contains("1 #FISH")
}

test "a mistyped word isn't a turn, and doesn't change what Loki does next" {
  expect screen_after("fis\r").contains("A net needs four letters.")
  expect screen_after("fsih\r").contains("FSIH isn't in this river.")
  expect screen_after("fsih\rfis\rh\rpike\r") == screen_after("fish\rpike\r")
}

test "Tab shows the hiding places in place of the rules, and hides them again" {
  expect screen_after("\t").contains("ACES AGES") and not screen_after("\t").contains("Drive him!")
  expect screen_after("fi\t\t") == screen_after("fi")
}

test "each key does its job, however the terminal sends it" {
  (usual, other) = each(("\x7f", "\x08"), ("\r", "\x1bOM"), (up, "\x1bOA"), (down, "\x1bOB"))
  before = "lynx\r".repeat(20) + "{up}fish"
  expect screen_after(before + usual) != screen_after(before)
  expect screen_after(before + other) == screen_after(before + usual)
}

test "a key that has no job does nothing" {
  // These are Home, End, Left, Right, Insert, Delete, F1 and Ctrl-G.
  key = each("\x1b[H", "\x1b[F", "\x1b[D", "\x1b[C", "\x1b[2~", "\x1b[3~", "\x1bOP", "\x07")
  before = each("fish\rpike", "fish\r{escape}gg")
  expect screen_after(before + key) == screen_after(before)
}

const any_keys = [
  "a",
  "Q",
  "g",
  "é",
  " ",
  "\r",
  "\t",
  "\x7f",
  "fish\r",
  "lynx\r",
  escape,
  "\x1bg",
  "\x1bgg",
  up,
  page_down,
]

test "any keys can be pressed in a window of any size" (columns: u8, rows: u8, choices: List<u8>) {
  set_time_limit(120s)
  var game = Game.new((Int(columns), Int(rows)))
  for choice in choices { _ = game.press(any_keys[choice % any_keys.size]) }
  expect game.state.typed.size <= 12
}
