// A chase isn't given up or quit by a slip of the fingers.
import ./game { Game, escape, page_down }

// A terminal sends Alt with a key as Esc and then that key.
const alt_backspace = "\x1b\x7f"
const alt_g = "\x1bg"

test "Alt-Backspace and Alt-G don't end the chase" {
  var game = Game.new(seed: 1)
  dragged = game.press("FISH\r{alt_backspace}DRAG\r")
  expect game.state.chase.outcome is :under_way
  expect dragged.contains("2 #DRAG") and dragged.contains("Cast a net at  _ _ _ _")
  expect game.press("{alt_g}X") == dragged
}

test "giving up takes a second G, and then one Q quits" {
  var game = Game.new(seed: 1)
  chasing = game.press("FISH\rPIKE\r")
  asked = game.press("{escape}G")
  expect game.state.chase.outcome is :under_way
  expect asked.contains("Give up?") and asked.contains("Press G again to give up.")
  expect not ["MAPS", "NAPS", "NAGS", "Loki's route"].any(secret => asked.contains(secret))
  expect game.press("Q") == chasing
  expect game.press("{escape}GG").contains("MAPS → NAPS → NAGS") and not game.session.has_quit()
  _ = game.press("{escape}Q")
  expect game.session.has_quit()
}

test "quitting a chase that's under way takes a second Q" {
  var game = Game.new(seed: 1)
  asked = game.press("FISH\r{escape}Q")
  expect not game.session.has_quit()
  expect asked.contains("Quit?") and asked.contains("Press Q again to quit.")
  _ = game.press("Q")
  expect game.session.has_quit()
}

// The last few are Ctrl-G, Ctrl-Q, Shift-Tab and Page Down.
const stray_keys = [
  escape,
  "g",
  "G",
  "q",
  "Q",
  "x",
  " ",
  "\r",
  "\x7f",
  "\x07",
  "\x11",
  "\x1b[Z",
  page_down,
]

test "whatever is pressed, a chase only ends at the answer to a question" (choices: List<u8>) {
  set_time_limit(120s)
  var game = Game.new(), screen = game.press(""), previous = ""
  for choice in choices {
    // Half of the keys are among the first five, or few runs would get as far as a question.
    key = stray_keys[choice / 2 % if choice % 2 == 0 { 5 } else { stray_keys.size }]
    next = game.press(key)
    letter = key.upper_ascii()
    is_confirmed = letter == previous and screen.contains("Press {letter} again")
    expect (game.state.chase.outcome is :given_up) == (is_confirmed and letter == "G")
    expect game.session.has_quit() == (is_confirmed and letter == "Q")
    if is_confirmed { return }
    (screen, previous) = (next, letter)
  }
}
