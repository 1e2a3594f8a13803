// Single chases and hunts, played by their keys to each kind of ending.
import ./testing/game { Game }
import ./testing/hunts { eight_cast_catch, last_cast_catch, sensible_moves, thirty_misses }
import ./testing/keys { casting, escape, keys_for }
import ./testing/screens { places_shown, top_line, unwrapped }

test "the chase in README.md runs as shown" {
  var game = Game.new(seed: 2178)
  expect game.press("ZINE\r")
    .contains("ZINE lands right on him! He leaps clear and bolts, changing his 4th letter.")

  places = game.press("\t")
  expect places.contains("╭ Your casts ─────────────────╮╭ 1 hiding place ─")
  expect places.contains("│  1 #ZINE  0 away  ···◆ 4th  ││ ZINC  1 zing, his last way out")

  caught = unwrapped(game.press("ZING\r"))
  expect caught.contains(
    "Caught in 2 casts! With no way out of ZINC, Loki leaps, and you have him by the tail."
  )
  expect caught.contains("ZINE → ZINC")
}

test "a win shows the whole route in order, and typing ahead doesn't dismiss it" {
  var game = Game.new()
  screen = game.win()
  expect screen.contains("Caught in {game.state.chase().clues.size} casts!")
  expect places_shown(screen) == game.route()
  expect game.press("quit\r\r") == screen
}

test "Space starts a new chase, and the best score is kept" {
  var game = Game.new()
  _ = game.win()
  first = game.state.chase().clues.size
  screen = game.press(" ")
  expect screen.contains("best: {first} casts") and screen.contains("Cast anywhere")

  _ = game.win()
  best = min(first, game.state.chase().clues.size)
  expect game.press(" {escape}gg").contains("best: {best} casts")
}

test "giving up shows the route" {
  var game = Game.new()
  screen = game.press("fish\rpike\rca{escape}gg")
  route = game.route()
  expect route.size == 3 and places_shown(screen) == route
  expect screen.contains("He was at {route[2]}.") and screen.contains("to {route[1]}")
  expect not screen.contains("best") and game.press(" ").contains("_ _ _ _")
}

test "the Pool is cleared in five casts, and Space starts the Reeds" {
  var game = Game.hunting()
  expect top_line(game.press("\t")) == "The Pool, reach 1 of 4 30 casts left"

  refused = game.press("QZXJ\r")
  expect refused.contains("QZXJ isn't in this river") and refused.contains("30 casts left")

  first = game.press("ZAPS\r")
  expect first.contains("29 casts left") and first.contains(" 1 hiding place ")

  // From ZIPS he would have bolted to ZITS, which changes another letter.
  expect first.contains("│ GAPS ") and not first.contains("│ YIPS ")

  second = game.press("AMPS\r")
  expect second.contains("AMPS lands 2 letters away. He bolts in fright")
  expect second.contains(" 1 hiding place ") and second.contains("│ GALS ")

  caught = game.press("GALA\rBELL\rGELS\r")
  expect caught.contains("MAPS → GAPS → GALS → GELS → EELS") and caught.contains("Space next reach")
  expect caught.contains("Caught in 5 casts! He had no way out of EELS. You gain 20 casts.")
  expect top_line(caught) == "The Pool, reach 1 of 4 45 casts left record: 1 reach in 5 casts"

  reeds = game.press(" ")
  expect top_line(reeds) == "The Reeds, reach 2 of 4 45 casts left record: 1 reach in 5 casts"
  expect reeds.contains(" 1,384 hiding places ")
    and not reeds.contains("╳")
    and not reeds.contains("#")
}

test "thirty misses lose the hunt, and Space begins a new one" {
  var game = Game.hunting()
  lost = game.press(casting(thirty_misses))
  expect lost.contains("The hunt is lost. Your last cast is spent, and he slips away to EELS.")
  expect lost.contains("Casts made: Pool 30 = 30 in all") and lost.contains("MAPS → GAPS → GALS")
  expect top_line(lost) == "The Pool, reach 1 of 4 0 casts left" and lost.contains("Space new hunt")
  expect game.press("BELL\r") == lost
  expect top_line(game.press(" ")) == "The Pool, reach 1 of 4 30 casts left"
}

test "the last cast catches him, and giving up in the Reeds loses the hunt" {
  var game = Game.hunting()
  expect top_line(game.press(casting(last_cast_catch)))
    == "The Pool, reach 1 of 4 20 casts left record: 1 reach in 30 casts"
  expect game.press(" FISH\r{escape}G").contains("You'll lose the whole hunt.")

  lost = game.press("G")
  expect lost.contains("The hunt is lost. Loki laughs") and lost.contains("Loki's route")
  expect lost.contains("Casts made: Pool 30 + Reeds 1 = 31 in all")
  expect top_line(lost) == "The Reeds, reach 2 of 4 19 casts left record: 1 reach in 30 casts"
}

test "a catch at the Falls wins the hunt, and the smallest window says so" {
  set_time_limit(120s)
  var game = Game.hunting((40, 12), seed: 0), counts: List<Int> = [0], screen = ""
  for move in sensible_moves(0) {
    if move is :go_on { counts.push(0) } else { counts[counts.size - 1] += 1 }
    screen = game.press(keys_for(move))

    cleared = counts.size - if screen.contains("Caught in") { 0 } else { 1 }
    left = (30 + 20 * min(cleared, 3) - counts.sum()).with_noun("cast", "casts")
    name = ["Pool", "Reeds", "Rapids", "Falls"][counts.size - 1]
    expect top_line(screen) == "The {name}, reach {counts.size} of 4 {left} left"
  }

  [pool, reeds, rapids, falls] = counts else panic("there are four reaches")
  expect screen.contains("The hunt is won!") and screen.contains(game.route()[0])
  expect unwrapped(screen).contains(
    "Pool {pool} + Reeds {reeds} + Rapids {rapids} + Falls {falls} = {counts.sum()} in all"
  )

  game.session.resize((80, 24))
  expect top_line(game.press(" "))
    == "The Pool, reach 1 of 4 30 casts left record: 4 reaches in {counts.sum()} casts"
}

test "a reach that's given up before any cast is listed with none" {
  var game = Game.hunting(seed: 0)
  lost = game.press("{casting(eight_cast_catch)} {escape}gg")
  expect game.route() == ["CALL"] and lost.contains("│ CALL ")
  expect lost.contains("Casts made: Pool 8 + Reeds 0 = 8 in all")
  expect top_line(lost) == "The Reeds, reach 2 of 4 42 casts left record: 1 reach in 8 casts"
}
