// A window that's too small takes no input, and one that's large enough cuts nothing off.
import ./testing/game { Game }
import ./testing/hunts { eight_cast_catch, sensible_moves }
import ./testing/keys {
  casting, down, escape, keys_for, mouse, page_down, page_up, paste, up, wheel_down, wheel_up,
}
import ./testing/screens { unwrapped }
import ./testing/situations { Situation }

const too_small = "Too small. I need 40x12 or 64x9."

test "a window that's too small shows only the notice, and takes no typing" {
  var game = Game.hunting(seed: 0)
  before = game.press("FISH\rPI")
  game.session.resize(each((40, 11), (39, 24), (63, 11), (80, 8)))
  expect game.press("").trim() == too_small and game.press("KE\r").trim() == too_small
  game.session.resize((80, 24))
  expect game.press("") == before
  expect before.contains("Cast a net at  P I _ _") and before.contains("29 casts left")
}

test "the game needs 40 by 12, or 64 by 9" {
  var game = Game.new()
  for columns in [32, 39, 40, 41, 63, 64, 65, 200] {
    for rows in [1, 8, 9, 10, 11, 12, 13, 100] {
      game.session.resize((columns, rows))
      is_enough = columns >= 40 and rows >= if columns < 64 { 12 } else { 9 }
      expect (game.press("").trim() == too_small) == not is_enough
    }
  }
}

test "as much of the notice is shown as fits" {
  (size, shown) =
    each(((12, 3), too_small), ((20, 1), "Too small. I need"), ((1, 1), "T"), ((0, 0), ""))
  var game = Game.new(size)
  expect unwrapped(game.press("")) == shown
}

test "whatever is done in a small window, enlarging it shows the game as it was" {
  set_time_limit(120s)
  size = each((80, 24), (40, 12))
  var game = Game.hunting(size)
  before = game.press(
    "LYNX\r".repeat(20) + "\t{up}{up}{page_down}fish" + each("", escape, "{escape}g", "{escape}q")
  )
  game.session.resize(each((1, 1), (39, 200), (300, 8)))
  keys: List<Text> = ["g", "q", "\r", "\t", "\x7f", " ", escape, up, down, page_up, page_down]
  for input in keys + [paste("g"), mouse(0, (0, 0)), wheel_up((0, 0)), wheel_down((0, 0))] {
    _ = game.press(input)
  }

  game.session.resize(size)
  expect game.press("") == before and not game.session.has_quit()
}

test "Ctrl-C quits in a small window" {
  var game = Game.new((20, 5))
  _ = game.press("\x03")
  expect game.session.has_quit()
}

test "input in a small window leaves the question open" {
  var game = Game.hunting(seed: 0)
  _ = game.press("FISH\r{escape}G")
  game.session.resize((39, 24))
  _ = game.press("X{paste("g")}{mouse(0, (0, 0))}")
  game.session.resize((80, 24))
  expect game.press("").contains("Give up?")
  expect game.press("G").contains("SAME → DAME") and game.route() == ["SAME", "DAME"]
}

test "the sentence about a net right on him is whole at 40 by 12, and the help has Esc" {
  var game = Game.new((40, 12), seed: 0)
  screen = game.press("FISH\rDAME\r")
  expect unwrapped(screen)
    .contains("DAME lands right on him! He leaps clear and bolts, changing his 4th letter.")
  expect screen.contains("Esc menu")
  expect screen.contains("2 #DAME") and game.press(up).contains("1 #FISH")
}

// Returns the top line without the record, which may be left out, and all that's between the panels
// and the key help.
fn told(screen: Str) -> (Text, Text) {
  lines = screen.lines()
  panels_end = lines.find_last_where(line => line.starts_with("╰")) else panic("there's no panel")
  (
    unwrapped(lines[0].cut_text("record:").0),
    unwrapped(lines[panels_end + 1..lines.size - 1].join(" ")),
  )
}

// Expects the shortest window of each width to tell all that a wide one does.
fn expect_whole(start: Game, widths: [Int]) {
  var game = copy start
  game.session.resize((200, 24))
  whole = told(game.press(""))
  for columns in widths {
    game.session.resize((columns, if columns < 64 { 12 } else { 9 }))
    screen = game.press("")
    expect told(screen) == whole and not screen.contains("…")
    expect screen.lines().last() is some(help) and help.contains("Esc menu")
  }
}

test "in any situation, a large enough window of any width tells all that a wide one does" {
  set_time_limit(120s)
  expect_whole(each(Situation.all).game(), List.filled_by(41, more => 40 + more))
}

test "after every move of a hunt, and its refusal, the smallest windows tell all" {
  set_time_limit(120s)
  seed = each(0, 4)
  var game = Game.hunting(seed: seed)
  for move in sensible_moves(seed) {
    for is_broken in [true, false] {
      game.saves.is_broken = is_broken
      _ = game.press(keys_for(move))
      expect_whole(game, [40, 64])
    }
  }
}

test "the smallest windows show a lost hunt's cast, its route and its total" {
  var game = Game.hunting(each((40, 12), (64, 9)), seed: 0)
  lost = game.press("{casting(eight_cast_catch)} FISH\r{escape}gg")
  [start, end] = game.route() else panic("he moved once")
  expect lost.contains("1 #FISH") and lost.contains("{start} → {end}")
  expect unwrapped(lost)
    .contains("The hunt is lost. Loki laughs, and makes for the sea. He was at {end}.")
  expect unwrapped(lost).contains("Casts made: Pool 8 + Reeds 1 = 9 in all")
}
