// The forty words of the second edition are words like any other.
import ./app { app_in_chase }
import ./chase { Chase }
import ./river
import ./rules { Rules }
import ./testing/chases { spell }
import ./testing/game { Game }
import ./testing/keys { escape }

const forty_words = """
  ACED ALGA ANKH ANTI BIOS BLAH CARB CHAI CHIA COED DANG DIBS DOCS DOJO EAVE EXES FAVE FEDS GIBE
  GLAM GYRO HICK KART LITE MEGA MISO MOJO NAAN OHMS PICS POLY REPS ULNA VAPE VLOG WIKI YANG YUAN
  ZINE ZITS
  """

// Puts Loki at this word, even if he couldn't start there.
fn with_him_at(place: Str) -> Game {
  words = Frozen.of(river.built_in().words)
  Game { ..Game.new(), state: app_in_chase(Chase.new(words, words, spell(place)), seed: 0) }
}

test "each of the forty words is cast, and appears in the log" {
  expect forty_words.words().count() == 40
  for net in forty_words.words() {
    var game = Game.new()
    expect game.press("{net}\r").contains("1 #{net}")
  }
}

test "a word that's still not in the river costs nothing" {
  var game = Game.new(), untroubled = Game.new()
  expect game.press("ORZO\r").contains("ORZO isn't in this river. Loki hasn't moved.")
  expect game.state.chase() == untroubled.state.chase()
  expect game.press("FISH\r{escape}gg") == untroubled.press("FISH\r{escape}gg")
}

test "his possible starts count the new words, in alphabetical order" {
  var game = Game.new((200, 120))
  screen = game.press("\t")
  expect screen.contains(" 1,384 hiding places ") and screen.contains("ACED ACES")
  expect screen.contains("VAPE") and screen.contains("PONY") and not screen.contains("EXES")
}

test "he can start at a new word, or at one that has gained its sixth neighbor" {
  (seed, start) = each((2388, "VAPE"), (2741, "PONY"))
  var game = Game.new(seed: seed)
  expect game.press("{escape}gg").contains("He was at {start}.")
}

test "he bolts from MIST to MISO, where MISS catches him" {
  var game = with_him_at("mist")
  expect game.press("MIST\rMISS\r").contains("Caught in 2 casts!")
  expect game.route() == ["MIST", "MISO"]
}

test "MONK no longer catches him at MONO" {
  var game = with_him_at("mono")
  expect game.press("MONK\r{escape}gg").contains("He was at MOJO.")
}

test "he bolts from ZINE to ZINC, whose last way out is ZING" {
  var game = Game.new(seed: 2178)
  screen = game.press("\tZINE\r")
  expect screen.contains("1 #ZINE  0 away  ···◆ 4th") and screen.contains(" 1 hiding place ")
  expect screen.contains("ZINC  1 zing, his last way out")
}

// With this seed, FISH lands 2 away and he changes his 1st letter, under any of the rules.
const two_from_fish = 622

test "one clue leaves new words among the hiding places" {
  var game = Game.new((200, 120), two_from_fish)
  screen = game.press("\tFISH\r")
  expect screen.contains("1 #FISH  2 away  ◆··· 1st") and screen.contains(" 112 hiding places ")
  expect ["DIBS", "ZINE", "ZITS"].all(place => screen.contains(place))
}

test "each reach counts the new words in its hiding places" {
  (rules, count) =
    each((Rules.pool, 10), (Rules.reeds, 97), (Rules.rapids, 112), (Rules.falls, 112))
  var game = Game.with_rules(rules, seed: two_from_fish)
  screen = game.press("\tFISH\r")
  expect screen.contains("1 #FISH  2 away  ◆··· 1st") and screen.contains(" {count} hiding places ")
}
