// A chase isn't given up or quit by a slip of the fingers.
import ./testing/chases { from_maps }
import ./testing/game { Game, screen_after }
import ./testing/hunts { five_cast_catch }
import ./testing/keys {
  casting, down, escape, mouse, page_down, page_up, paste, up, wheel_down, wheel_up,
}
import ./testing/screens { top_line }

// A terminal sends Alt with a key as Esc and then that key.
const alt_backspace = "\x1b\x7f"
const alt_g = "\x1bg"

test "Alt-Backspace and Alt-G don't end the chase" {
  var game = Game.new(seed: from_maps)
  dragged = game.press("FISH\r{alt_backspace}DRAG\r")
  expect game.state.chase().outcome is :under_way
  expect dragged.contains("2 #DRAG") and dragged.contains("Cast a net at  _ _ _ _")
  expect game.press("{alt_g}X") == dragged
}

test "giving up takes a second G, and then one Q quits" {
  var game = Game.new(seed: from_maps)
  chasing = game.press("FISH\rPIKE\r")
  asked = game.press("{escape}G")
  expect game.state.chase().outcome is :under_way
  expect asked.contains("Give up?") and asked.contains("Press G again to give up.")
  expect not ["MAPS", "NAPS", "NAGS", "Loki's route"].any(secret => asked.contains(secret))
  expect game.press("Q") == chasing
  expect game.press("{escape}GG").contains("MAPS → NAPS → NAGS") and not game.session.has_quit()
  _ = game.press("{escape}Q")
  expect game.session.has_quit()
}

test "quitting a chase that's under way takes a second Q" {
  var game = Game.new(seed: from_maps)
  asked = game.press("FISH\r{escape}Q")
  expect not game.session.has_quit()
  expect asked.contains("Quit?") and asked.contains("Press Q again to quit.")
  _ = game.press("Q")
  expect game.session.has_quit()
}

// The keypad's 5 without Num Lock, which the terminal library doesn't know.
const unknown_key = "\x1b[E"

// The four after Backspace are Ctrl-G, Ctrl-Q, Shift-Tab and Page Down.
const stray_keys: List<Text> = [
  escape,
  "g",
  "G",
  "q",
  "Q",
  "x",
  " ",
  "\r",
  "\x7f",
  "\x07",
  "\x11",
  "\x1b[Z",
  page_down,
  unknown_key,
  paste("g"),
  mouse(0, (0, 0)),
  mouse(2, (40, 11)),
]

test "whatever is pressed, a chase only ends at the answer to a question" (choices: List<u8>) {
  set_time_limit(120s)
  var game = Game.new(), screen = game.press(""), previous = ""
  for choice in choices {
    // Half of the keys are among the first five, or few runs would get as far as a question.
    key = stray_keys[choice / 2 % if choice % 2 == 0 { 5 } else { stray_keys.size }]
    next = game.press(key)
    letter = key.upper_ascii()
    is_confirmed = letter == previous and screen.contains("Press {letter} again")
    expect (game.state.chase().outcome is :given_up) == (is_confirmed and letter == "G")
    expect game.session.has_quit() == (is_confirmed and letter == "Q")
    if is_confirmed { return }
    (screen, previous) = (next, letter)
  }
}

test "either case confirms, whichever case asked" {
  var game = Game.new()
  _ = game.press(escape + each("gG", "Gg"))
  expect game.state.chase().outcome is :given_up
  _ = game.press(" {escape}" + each("qQ", "Qq"))
  expect game.session.has_quit()
}

const plain_keys: List<Text> = [
  "x",
  "é",
  " ",
  "\r",
  "\t",
  "\x7f",
  escape,
  up,
  down,
  page_up,
  page_down,
]

// These are Ctrl-G, Ctrl-Q, Ctrl-H, Ctrl-L, Ctrl-Z, Shift-Tab, Ctrl-Up and F1.
const other_keys: List<Text> = [
  "\x07", "\x11", "\x08", "\x0c", "\x1a", "\x1b[Z", "\x1b[1;5A", "\x1bOP",
]

test "any other key or a paste closes the menu or the question, and does nothing else" {
  set_time_limit(120s)
  var game = Game.new((80, 12))

  // Both panels could scroll either way, and Enter would cast a net.
  before = game.press("lynx\r".repeat(8) + "\t{up}{page_down}fish")
  for opened in [escape, "{escape}g", "{escape}q"] {
    for key in plain_keys + other_keys + [unknown_key, paste(""), paste("g\r")] {
      expect game.press(opened) != before and game.press(key) == before
    }
  }

  expect game.press("{escape}gq") == before and game.press("{escape}qg") == before
  expect not game.session.has_quit()
}

test "once the chase is over, G and Space only close the menu" {
  var game = Game.new()
  ended = game.press("fish\r{escape}gg")
  expect game.press(escape + each("g", " ")) == ended
}

test "a click or a paste closes the question, so the next word doesn't answer it" {
  var game = Game.hunting(seed: 0)
  chasing = game.press("FISH\r")
  _ = game.press("{escape}G")
  expect game.press(each(mouse(0, (0, 0)), mouse(0, (40, 11)), paste("pike"), paste("g")))
    == chasing

  cast = game.press("GALA\r")
  expect cast.contains("2 #GALA  3 away") and cast.contains("28 casts left")
}

test "after Esc, Q and a paste, Q is only a letter" {
  var game = Game.hunting(seed: 0)
  expect game.press("FISH\r{escape}Q{paste("pike")}Q").contains("Cast a net at  Q _ _ _")
  expect not game.session.has_quit()
}

// These are the left, middle, right and back buttons, and the left with Shift and with Ctrl.
const buttons = [0, 1, 2, 128, 4, 16]

test "any button closes the menu or the question from any cell, and the rest of the mouse doesn't" {
  set_time_limit(120s)
  size = each((80, 24), (40, 12))
  opened = escape + each("", "g", "q")
  var game = Game.hunting(size)
  before = game.press("lynx\r".repeat(20) + "\t{up}{up}{page_down}fish")
  for row in 0..size.1 {
    // Among these columns are both scrollbars, and the menu's borders.
    for column in [0, 1, 21, 29, size.0 / 2, size.0 - 2, size.0 - 1] {
      at = (column, row)
      asked = game.press(opened)
      (release, drag, move) = (mouse(0, at).replace("M", "m"), mouse(32, at), mouse(35, at))
      expect game.press(release + drag + move + wheel_up(at) + mouse(66, at)) == asked
      expect game.press(wheel_down(at)) == asked
      expect game.press(mouse(buttons[(row + column) % buttons.size], at)) == before
    }
  }
}

test "a small window shows which key confirms" {
  var game = Game.new(each((40, 12), (64, 9)))
  letter = each("G", "Q")
  expect game.press(escape + letter).contains("Press {letter} again")
}

test "the menu opens and closes with Esc, and can quit" {
  var game = Game.new()
  expect game.press("fi{escape}").contains("give up")
  expect game.press(escape) == screen_after("fi") and not game.session.has_quit()
  _ = game.press("{escape}qq")
  expect game.session.has_quit()
}

test "nothing scrolls behind the menu" {
  before = "lynx\r".repeat(20) + "\t"
  key = each(up, page_up, page_down)
  expect screen_after("{before}{escape}{key}") == screen_after(before)
}

test "the menu and its questions don't hide the reach or the casts left" {
  var game = Game.hunting((40, 12))
  screen = game.press(escape + each("", "g", "q"))
  expect top_line(screen) == "The Pool, reach 1 of 4 30 casts left"
}

test "between two reaches there's nothing to give up" {
  var game = Game.hunting()
  cleared = game.press(casting(five_cast_catch))
  expect game.press("{escape}gg") == cleared
}
