import ./look { capitals }
import ./rules { Rules }
import ./testing/chases { from_maps }
import ./testing/game { Game }
import ./testing/keys { down, escape, page_down, page_up, up }
import ./testing/screens { places_shown }

fn screen_after(keys: Str) -> Text {
  var game = Game.new()
  game.press(keys)
}

test "the first screen has all of the rules" {
  expect screen_after("").contains("Loki is a salmon") and screen_after("").contains("Drive him!")
}

test "only letters are taken, in either case, and Backspace erases one" {
  expect screen_after("F1 ié").contains("Cast a net at  F I _ _")
  expect screen_after("fishy").contains("F I S H Y")
  expect screen_after("\x7ffish\x7f").contains("F I S _")
}

test "a Backspace that arrives as Ctrl-H corrects the word" {
  expect screen_after("fist\x08h\r").contains("1 #FISH")
}

test "a cast shows its distance and the position that changed" {
  var game = Game.new()
  screen = game.press("fish\r")
  clue = game.state.chase().clues[0]
  changed = clue.changed else panic("he starts in open water")
  pattern = ["◆··· 1st", "·◆·· 2nd", "··◆· 3rd", "···◆ 4th"][changed]
  expect screen.contains("1 #FISH  {clue.distance} away  {pattern}")
  expect screen.contains("FISH lands {clue.distance} letters away") and screen.contains("_ _ _ _")
}

test "each reach's first screen has all of its rules" {
  (rules, nets, scare) = each(
    (Rules.pool, 5, "A net within two letters"),
    (Rules.reeds, 5, "A net within one letter"),
    (Rules.rapids, 4, "A net within one letter"),
    (Rules.falls, 5, "Only a net right on him"),
  )
  var game = Game.with_rules(rules)
  screen = game.press("")
  expect screen.contains("Your last {nets} nets stay") and screen.contains("{scare} scares him")
  expect screen.contains("as far from it as he can") == (rules is :reeds)
    and screen.contains("Drive him!")
}

test "in the Rapids, the picture has four nets, and the oldest is lifting" {
  var game = Game.with_rules(:rapids)
  expect not game.press("fish\rpike\rcarp\r").contains("lifting")

  lines = game.press("sole\rtuna\r").lines().map(line => "{line}")
  nets = lines[3].words().filter(entry => entry.bytes.all(letter => letter is 'A'..='Z'))
  expect nets.join(" ") == "TUNA SOLE CARP PIKE"
  expect lines[5].cut_text("lifting").0.char_count() == lines[3].cut_text("PIKE").0.char_count() - 2
}

test "a mistyped word isn't a turn, and doesn't change what Loki does next" {
  expect screen_after("fis\r").contains("A net needs four letters.")
  expect screen_after("fsih\r").contains("FSIH isn't in this river.")
  expect screen_after("fsih\rfis\rh\rpike\r") == screen_after("fish\rpike\r")
}

test "the last five nets are marked as standing" {
  screen = screen_after("fish\rpike\rcarp\rsole\rtuna\rbass\r")
  expect screen.contains("1  FISH") and screen.contains("2 #PIKE") and screen.contains("6 #BASS")
}

test "the arrows and the page keys scroll both ways" {
  var game = Game.new()
  screen = game.press("fish\r" + "lynx\r".repeat(20) + "\t")
  expect game.press(up) != screen and game.press(down) == screen
  expect game.press(page_down) != screen and game.press(page_up) == screen
}

test "the casts can be scrolled back, and a new one comes into view" {
  var game = Game.new()
  expect not game.press("fish\r" + "lynx\r".repeat(20)).contains("1  FISH")
  expect game.press(up.repeat(20)).contains("1  FISH")
  expect game.press("onyx\r").contains("22 #ONYX")
}

test "a win shows the whole route in order, and typing ahead doesn't dismiss it" {
  var game = Game.new()
  screen = game.win()
  expect screen.contains("Caught in {game.state.chase().clues.size} casts!")
  expect places_shown(screen) == game.route()
  expect game.press("quit\r\r") == screen
}

test "Space starts a new chase, and the best score is kept" {
  var game = Game.new()
  _ = game.win()
  first = game.state.chase().clues.size
  screen = game.press(" ")
  expect screen.contains("best: {first} casts") and screen.contains("Cast anywhere")

  _ = game.win()
  best = min(first, game.state.chase().clues.size)
  expect game.press(" {escape}gg").contains("best: {best} casts")
}

test "giving up shows the route" {
  var game = Game.new()
  screen = game.press("fish\rpike\rca{escape}gg")
  route = game.route()
  expect route.size == 3 and places_shown(screen) == route
  expect screen.contains("He was at {route[2]}.") and screen.contains("to {route[1]}")
  expect not screen.contains("best") and game.press(" ").contains("_ _ _ _")
}

test "a long route can be scrolled to its end" {
  var game = Game.new()
  screen = game.press("lynx\r".repeat(120) + "{escape}gg")
  route = game.route()
  expect places_shown(screen)[..5] == route[..5] and places_shown(screen).size < 121
  expect places_shown(game.press(page_down.repeat(10))).last_items(5) == route[116..]
}

test "the menu opens and closes with Esc, and can quit" {
  var game = Game.new()
  expect game.press("fi{escape}").contains("give up")
  expect game.press(escape) == screen_after("fi") and not game.session.has_quit()
  _ = game.press("{escape}qq")
  expect game.session.has_quit()
}

test "nothing scrolls behind the menu" {
  before = "lynx\r".repeat(20) + "\t"
  key = each(up, page_up, page_down)
  expect screen_after("{before}{escape}{key}") == screen_after(before)
}

test "each key does its job, however the terminal sends it" {
  (usual, other) = each(("\x7f", "\x08"), ("\r", "\x1bOM"), (up, "\x1bOA"), (down, "\x1bOB"))
  before = "lynx\r".repeat(20) + "{up}fish"
  expect screen_after(before + usual) != screen_after(before)
  expect screen_after(before + other) == screen_after(before + usual)
}

test "a key that has no job does nothing" {
  // These are Home, End, Left, Right, Insert, Delete, F1 and Ctrl-G.
  key = each("\x1b[H", "\x1b[F", "\x1b[D", "\x1b[C", "\x1b[2~", "\x1b[3~", "\x1bOP", "\x07")
  before = each("fish\rpike", "fish\r{escape}gg")
  expect screen_after(before + key) == screen_after(before)
}

test "Tab shows the hiding places in place of the rules, and hides them again" {
  expect screen_after("\t").contains("ACES AGES") and not screen_after("\t").contains("Drive him!")
  expect screen_after("fi\t\t") == screen_after("fi")
}

test "scrolling reaches every hiding place" {
  var game = Game.new(), seen = Set.of(places_shown(game.press("fish\r\t")))
  expect seen.size < game.state.chase().hiding_places.size
  for _ in 0..40 { seen.extend(places_shown(game.press(page_down))) }
  expect seen.keys() == game.state.chase().hiding_places.map(place => capitals(place))
}

test "paging down a short window's hiding places shows the true one" {
  var game = Game.new((80, 10), seed: from_maps)
  var seen = Set.of(places_shown(game.press("fish\rpike\r\t")))
  for _ in 0..40 { seen.extend(places_shown(game.press(page_down))) }
  _ = game.press("{escape}gg")
  expect game.route()[2] == "NAGS" and seen.has("NAGS")
}

test "the list on the screen had Loki's word in it at every turn" {
  var game = Game.new((200, 80), each(0..4))
  first: List<Text> = [game.press("\t")]
  screens = first + game.winning_turns().map(turn => turn.frame.text())
  route = game.route()
  for turn, place in route { expect places_shown(screens[turn]).has(place) }

  // The list also told the player how to finish.
  last_net = game.state.chase().clues[route.size - 1].net.text()
  line = screens[route.size - 1].lines()
      .first_where(line => line.contains("│ {route[route.size - 1]} "))
    else ""
  expect line.contains("1 {last_net}, his last way out") or line.contains("0 a dead end")
}

test "the picture has the standing nets, the newest first, and says which will be lifted" {
  expect not screen_after("fish\rpike\rcarp\rsole\r").contains("lifting")

  screen = screen_after("fish\rpike\rcarp\rsole\rtuna\rbass\r")
  nets = screen.lines()[3].words().filter(entry => entry.bytes.all(letter => letter is 'A'..='Z'))
  expect nets.join(" ") == "BASS TUNA SOLE CARP PIKE"
  expect screen.count("lifting") == 1

  // The label is under the oldest net.
  (before_net, _) = screen.lines()[3].cut_text("PIKE")
  (before_label, _) = screen.lines()[5].cut_text("lifting")
  expect before_label.char_count() == before_net.char_count() - 2
}

test "the salmon's word is hidden until the chase is over" {
  var game = Game.new()
  expect game.press("fish\r").contains("? ? ? ?")
  screen = game.win()
  place = game.route().last() else panic("a route has a start")
  expect screen.contains(place.char_list().map(letter => "{letter}").join(" "))
}

test "the water moves" {
  var game = Game.new()
  before = game.press("")
  game.session.advance(1s)
  expect game.press("") != before
}

test "a small window leaves out the picture, and can still be played in" {
  var game = Game.new(each((40, 16), (80, 12)))
  screen = game.press("fish\r")
  expect not screen.contains("~") and screen.contains("1 #FISH") and screen.contains("_ _ _ _")
}

const any_keys = [
  "a",
  "Q",
  "g",
  "é",
  " ",
  "\r",
  "\t",
  "\x7f",
  "fish\r",
  "lynx\r",
  escape,
  "\x1bg",
  "\x1bgg",
  up,
  page_down,
]

test "any keys can be pressed in a window of any size" (columns: u8, rows: u8, choices: List<u8>) {
  set_time_limit(120s)
  var game = Game.new((Int(columns), Int(rows)))
  for choice in choices { _ = game.press(any_keys[choice % any_keys.size]) }
  expect game.state.typed.size <= 12
}
