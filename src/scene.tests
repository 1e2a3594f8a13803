import ./testing/game { Game, screen_after }

test "the picture has the standing nets, the newest first, and says which will be lifted" {
  expect not screen_after("fish\rpike\rcarp\rsole\r").contains("lifting")

  screen = screen_after("fish\rpike\rcarp\rsole\rtuna\rbass\r")
  nets = screen.lines()[3].words().filter(entry => entry.bytes.all(letter => letter is 'A'..='Z'))
  expect nets.join(" ") == "BASS TUNA SOLE CARP PIKE"
  expect screen.count("lifting") == 1

  // The label is under the oldest net.
  (before_net, _) = screen.lines()[3].cut_text("PIKE")
  (before_label, _) = screen.lines()[5].cut_text("lifting")
  expect before_label.char_count() == before_net.char_count() - 2
}

test "in the Rapids, the picture has four nets, and the oldest is lifting" {
  var game = Game.with_rules(:rapids)
  expect not game.press("fish\rpike\rcarp\r").contains("lifting")

  lines = game.press("sole\rtuna\r").lines().map(line => "{line}")
  nets = lines[3].words().filter(entry => entry.bytes.all(letter => letter is 'A'..='Z'))
  expect nets.join(" ") == "TUNA SOLE CARP PIKE"
  expect lines[5].cut_text("lifting").0.char_count() == lines[3].cut_text("PIKE").0.char_count() - 2
}

test "the salmon's word is hidden until the chase is over" {
  var game = Game.new()
  expect game.press("fish\r").contains("? ? ? ?")
  screen = game.win()
  place = game.route().last() else panic("a route has a start")
  expect screen.contains(place.char_list().map(letter => "{letter}").join(" "))
}

test "the water moves" {
  var game = Game.new()
  before = game.press("")
  game.session.advance(1s)
  expect game.press("") != before
}
