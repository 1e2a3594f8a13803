// Each move of a hunt is saved before it's shown, or else it isn't made.
import ./hunt { is_same }
import ./saved_hunt
import ./testing/game { Game }
import ./testing/hunts { five_cast_catch }
import ./testing/keys { casting, escape }

const not_saved = "The hunt couldn't be saved"

test "a cast that can't be saved gives no clue, and can be made again" {
  var game = Game.hunting(), untroubled = Game.hunting()
  _ = game.press("\tZAPS\r")
  game.saves.is_broken = true
  refused = game.press("AMPS\r")
  expect refused.contains(not_saved) and refused.contains("29 casts left")
  expect not refused.contains("AMPS") and refused.contains(" 1 hiding place ")
  expect refused.contains("│ GAPS ")

  game.saves.is_broken = false
  expect game.press("AMPS\r") == untroubled.press("\tZAPS\rAMPS\r")
}

test "whichever move can't be saved, the hunt is as it was" {
  set_time_limit(120s)
  (before, keys) = each(
    ("ZAPS\rAMPS\rGALA\rBELL\r", "GELS\r"),
    ("LYNX\r".repeat(29), "LYNX\r"),
    ("FISH\r", "{escape}gg"),
    (casting(five_cast_catch), " "),
    ("{escape}gg", " "),
  )
  size = each((80, 24), (40, 12))
  var game = Game.hunting(size), untroubled = Game.hunting(size)
  title = "{game.press(before).lines()[0]}"
  was = game.hunt()
  game.saves.is_broken = true
  refused = game.press(keys)
  expect refused.contains(not_saved) and refused.lines()[0] == title
  expect is_same(game.hunt(), was)

  game.saves.is_broken = false
  expect game.press(keys) == untroubled.press(before + keys)
}

const any_keys = ["FISH\r", "LYNX\r", "QZXJ\r", "{escape}gg", " ", "{escape}qx", "\t"]

test "whatever is pressed and whichever saves fail, the last save is the hunt on the screen" (
  steps: List<(u8, Bool)>,
) {
  set_time_limit(120s)
  var game = Game.hunting((40, 12))
  _ = game.press(casting(five_cast_catch))
  for (choice, is_broken) in steps {
    game.saves.is_broken = is_broken
    _ = game.press(any_keys[choice % any_keys.size])
    expect game.saves.contents == saved_hunt.encode(game.hunt().history)
  }

  expect saved_hunt.decode(game.saves.contents) is some(resumed) and is_same(resumed, game.hunt())
}

test "a single chase saves nothing" {
  var game = Game.new()
  _ = game.press("fish\r{escape}gg ")
  expect game.saves.contents.is_empty()
}
