// A Session runs the view with no terminal.
const up = "\x1b[A"

type Game { state: App, session: ui.Session }

fn Game.new(size: (Int, Int) = (80, 24), seed: Int = 5) -> Game {
  Game { state: App.new(seed), session: ui.Session.new(size) }
}

// Types the keys, and returns the text on the screen.
fn Game.press(edit self, keys: Str) -> Text {
  @session.send_keys(keys, uses_alt: false)
  edit state = @state
  @session.render((edit provider) => with ui.View = edit provider { show(edit state) }).text()
}

fn screen_after(keys: Str) -> Text {
  var game = Game.new()
  game.press(keys)
}

test "the first screen has all of the rules" {
  expect screen_after("").contains("Loki is a salmon") and screen_after("").contains("Drive him!")
}

test "only four letters are taken, in either case, and Backspace erases one" {
  expect screen_after("F1 ié").contains("Cast a net at  F I _ _")
  expect screen_after("fishy").contains("F I S H")
  expect screen_after("\x7ffishy\x7f").contains("F I S _")
}

test "a cast shows its distance and the position that changed" {
  var game = Game.new()
  screen = game.press("fish\r")
  clue = game.state.chase.clues[0]
  changed = clue.changed else panic("he starts in open water")
  pattern = ["◆··· 1st", "·◆·· 2nd", "··◆· 3rd", "···◆ 4th"][changed]
  expect screen.contains("1 #FISH  {clue.distance} away  {pattern}")
  expect screen.contains("FISH lands {clue.distance} letters away") and screen.contains("_ _ _ _")
}

test "a mistyped word isn't a turn, and doesn't change what Loki does next" {
  expect screen_after("fis\r").contains("A net needs four letters.")
  expect screen_after("fsih\r").contains("FSIH isn't in this river.")
  expect screen_after("fsih\rfis\rh\rpike\r") == screen_after("fish\rpike\r")
}

test "the last five nets are marked as standing" {
  screen = screen_after("fish\rpike\rcarp\rsole\rtuna\rbass\r")
  expect screen.contains("1  FISH") and screen.contains("2 #PIKE") and screen.contains("6 #BASS")
}

test "the casts can be scrolled back, and a new one comes into view" {
  var game = Game.new()
  expect not game.press("fish\r" + "lynx\r".repeat(20)).contains("1  FISH")
  expect game.press(up.repeat(20)).contains("1  FISH")
  expect game.press("onyx\r").contains("22 #ONYX")
}
