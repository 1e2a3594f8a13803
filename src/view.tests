import ./rules { Rules }
import ./testing/game { Game, screen_after }
import ./testing/keys { escape }
import ./testing/screens { places_shown }

test "the first screen has all of the rules" {
  expect screen_after("").contains("Loki is a salmon") and screen_after("").contains("Drive him!")
}

test "a cast shows its distance and the position that changed" {
  var game = Game.new()
  screen = game.press("fish\r")
  clue = game.state.chase().clues[0]
  changed = clue.changed else panic("he starts in open water")
  pattern = ["◆··· 1st", "·◆·· 2nd", "··◆· 3rd", "···◆ 4th"][changed]
  expect screen.contains("1 #FISH  {clue.distance} away  {pattern}")
  expect screen.contains("FISH lands {clue.distance} letters away") and screen.contains("_ _ _ _")
}

test "each reach's first screen has all of its rules" {
  (rules, nets, scare) = each(
    (Rules.pool, 5, "A net within two letters"),
    (Rules.reeds, 5, "A net within one letter"),
    (Rules.rapids, 4, "A net within one letter"),
    (Rules.falls, 5, "Only a net right on him"),
  )
  var game = Game.with_rules(rules)
  screen = game.press("")
  expect screen.contains("Your last {nets} nets stay") and screen.contains("{scare} scares him")
  expect screen.contains("as far from it as he can") == (rules is :reeds)
    and screen.contains("Drive him!")
}

test "in the Rapids, the picture has four nets, and the oldest is lifting" {
  var game = Game.with_rules(:rapids)
  expect not game.press("fish\rpike\rcarp\r").contains("lifting")

  lines = game.press("sole\rtuna\r").lines().map(line => "{line}")
  nets = lines[3].words().filter(entry => entry.bytes.all(letter => letter is 'A'..='Z'))
  expect nets.join(" ") == "TUNA SOLE CARP PIKE"
  expect lines[5].cut_text("lifting").0.char_count() == lines[3].cut_text("PIKE").0.char_count() - 2
}

test "the last five nets are marked as standing" {
  screen = screen_after("fish\rpike\rcarp\rsole\rtuna\rbass\r")
  expect screen.contains("1  FISH") and screen.contains("2 #PIKE") and screen.contains("6 #BASS")
}

test "a win shows the whole route in order, and typing ahead doesn't dismiss it" {
  var game = Game.new()
  screen = game.win()
  expect screen.contains("Caught in {game.state.chase().clues.size} casts!")
  expect places_shown(screen) == game.route()
  expect game.press("quit\r\r") == screen
}

test "Space starts a new chase, and the best score is kept" {
  var game = Game.new()
  _ = game.win()
  first = game.state.chase().clues.size
  screen = game.press(" ")
  expect screen.contains("best: {first} casts") and screen.contains("Cast anywhere")

  _ = game.win()
  best = min(first, game.state.chase().clues.size)
  expect game.press(" {escape}gg").contains("best: {best} casts")
}

test "giving up shows the route" {
  var game = Game.new()
  screen = game.press("fish\rpike\rca{escape}gg")
  route = game.route()
  expect route.size == 3 and places_shown(screen) == route
  expect screen.contains("He was at {route[2]}.") and screen.contains("to {route[1]}")
  expect not screen.contains("best") and game.press(" ").contains("_ _ _ _")
}

test "the list on the screen had Loki's word in it at every turn" {
  var game = Game.new((200, 80), each(0..4))
  first: List<Text> = [game.press("\t")]
  screens = first + game.winning_turns().map(turn => turn.frame.text())
  route = game.route()
  for turn, place in route { expect places_shown(screens[turn]).has(place) }

  // The list also told the player how to finish.
  last_net = game.state.chase().clues[route.size - 1].net.text()
  line = screens[route.size - 1].lines()
      .first_where(line => line.contains("│ {route[route.size - 1]} "))
    else ""
  expect line.contains("1 {last_net}, his last way out") or line.contains("0 a dead end")
}

test "the picture has the standing nets, the newest first, and says which will be lifted" {
  expect not screen_after("fish\rpike\rcarp\rsole\r").contains("lifting")

  screen = screen_after("fish\rpike\rcarp\rsole\rtuna\rbass\r")
  nets = screen.lines()[3].words().filter(entry => entry.bytes.all(letter => letter is 'A'..='Z'))
  expect nets.join(" ") == "BASS TUNA SOLE CARP PIKE"
  expect screen.count("lifting") == 1

  // The label is under the oldest net.
  (before_net, _) = screen.lines()[3].cut_text("PIKE")
  (before_label, _) = screen.lines()[5].cut_text("lifting")
  expect before_label.char_count() == before_net.char_count() - 2
}

test "the salmon's word is hidden until the chase is over" {
  var game = Game.new()
  expect game.press("fish\r").contains("? ? ? ?")
  screen = game.win()
  place = game.route().last() else panic("a route has a start")
  expect screen.contains(place.char_list().map(letter => "{letter}").join(" "))
}

test "the water moves" {
  var game = Game.new()
  before = game.press("")
  game.session.advance(1s)
  expect game.press("") != before
}

test "a small window leaves out the picture, and can still be played in" {
  var game = Game.new(each((40, 16), (80, 12)))
  screen = game.press("fish\r")
  expect not screen.contains("~") and screen.contains("1 #FISH") and screen.contains("_ _ _ _")
}
