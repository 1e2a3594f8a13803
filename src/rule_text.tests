import ./testing/game { Game, screen_after }
import ./testing/keys { page_down }

test opening {
  :usual  => "Something silver turns in the water."
  :pool   => "Here a net within two letters frightens him."
  :reeds  => "Here he gets as far from your net as he can."
  :rapids => "Here only your last four nets stand."
  :falls  => "Here only a net right on him frightens him."
}

test "the first screen has all of the rules" {
  expect screen_after("").contains("Loki is a salmon") and screen_after("").contains("Drive him!")
}

test "each reach's first screen has all of its rules" {
  (rules, nets, scare) = each(
    (Rules.pool, 5, "A net within two letters"),
    (Rules.reeds, 5, "A net within one letter"),
    (Rules.rapids, 4, "A net within one letter"),
    (Rules.falls, 5, "Only a net right on him"),
  )
  var game = Game.with_rules(rules)
  screen = game.press("")
  expect screen.contains("Your last {nets} nets stay") and screen.contains("{scare} scares him")
  expect screen.contains("as far from it as he can") == (rules is :reeds)
    and screen.contains("Drive him!")
}

test "the rules panel explains the stock" {
  var game = Game.hunting()
  expect game.press(page_down.repeat(3)).contains("A hunt is four chases on one stock")
}
