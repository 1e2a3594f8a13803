// The rules, in words for the player.
import ./hunt { reward }
import ./rules { Rules }

pub const about_the_stock = "A hunt is four chases on one stock of casts. Each catch but the last adds {reward}. Run out, and the hunt is lost."

table frightening_net(rules: Rules) -> Str {
  :falls                      => "Only a net right on him"
  :usual or :reeds or :rapids => "A net within one letter"
  :pool                       => "A net within two letters"
}

fn he_avoids(net: Str) -> Text { "he gets as far from {net} as he can" }

// Returns a chase's first sentence. In a hunt, that gives the rule that this reach changes.
pub fn opening(rules: Rules) -> Text {
  match rules {
    :usual => "Something silver turns in the water."
    :pool | :falls => "Here {frightening_net(rules).lower_ascii()} frightens him."
    :reeds => "Here {he_avoids("your net")}."
    :rapids => "Here only your last four nets stand."
  }
}

pub fn how_to_play(rules: Rules) -> Text {
  otherwise = if rules.avoids_nets { " Otherwise {he_avoids("it")}." } else { "" }

  """
    Loki is a salmon, hiding at a four-letter word. Type a word to cast a net there. You hear how many letters away he is. Then he must change one letter, and you see which.

    Your last {rules.net_count} nets stay in the water and block him. He leaps clear of one that lands on him, so only a dead end will hold him.

    {frightening_net(rules)} scares him into the word with the fewest ways out.{otherwise} Drive him!
    """
}
