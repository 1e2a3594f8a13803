import ./testing/game { Game }
import ./testing/keys { down, escape, mouse, page_down, page_up, paste, up, wheel_down, wheel_up }
import ./testing/screens { unwrapped }

const too_small = "Too small. I need 40x12 or 64x9."

test "a window that's too small shows only the notice, and takes no typing" {
  var game = Game.hunting(seed: 0)
  before = game.press("FISH\rPI")
  game.session.resize(each((40, 11), (39, 24), (63, 11), (80, 8)))
  expect game.press("").trim() == too_small and game.press("KE\r").trim() == too_small
  game.session.resize((80, 24))
  expect game.press("") == before
  expect before.contains("Cast a net at  P I _ _") and before.contains("29 casts left")
}

test "the game needs 40 by 12, or 64 by 9" {
  var game = Game.new()
  for columns in [32, 39, 40, 41, 63, 64, 65, 200] {
    for rows in [1, 8, 9, 10, 11, 12, 13, 100] {
      game.session.resize((columns, rows))
      is_enough = columns >= 40 and rows >= if columns < 64 { 12 } else { 9 }
      expect (game.press("").trim() == too_small) == not is_enough
    }
  }
}

test "as much of the notice is shown as fits" {
  (size, shown) =
    each(((12, 3), too_small), ((20, 1), "Too small. I need"), ((1, 1), "T"), ((0, 0), ""))
  var game = Game.new(size)
  expect unwrapped(game.press("")) == shown
}

test "whatever is done in a small window, enlarging it shows the game as it was" {
  set_time_limit(120s)
  size = each((80, 24), (40, 12))
  var game = Game.hunting(size)
  before = game.press(
    "LYNX\r".repeat(20) + "\t{up}{up}{page_down}fish" + each("", escape, "{escape}g", "{escape}q")
  )
  game.session.resize(each((1, 1), (39, 200), (300, 8)))
  keys: List<Text> = ["g", "q", "\r", "\t", "\x7f", " ", escape, up, down, page_up, page_down]
  for input in keys + [paste("g"), mouse(0, (0, 0)), wheel_up((0, 0)), wheel_down((0, 0))] {
    _ = game.press(input)
  }

  game.session.resize(size)
  expect game.press("") == before and not game.session.has_quit()
}

test "Ctrl-C quits in a small window" {
  var game = Game.new((20, 5))
  _ = game.press("\x03")
  expect game.session.has_quit()
}

test "input in a small window leaves the question open" {
  var game = Game.hunting(seed: 0)
  _ = game.press("FISH\r{escape}G")
  game.session.resize((39, 24))
  _ = game.press("X{paste("g")}{mouse(0, (0, 0))}")
  game.session.resize((80, 24))
  expect game.press("").contains("Give up?")
  expect game.press("G").contains("SAME → DAME") and game.route() == ["SAME", "DAME"]
}
