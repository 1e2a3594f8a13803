// What the player is told below the panels, in a single chase or a hunt.
import extra/tui { Run }
import ./app { App, Refusal }
import ./chase { Clue }
import ./hunt { Hunt, reward }
import ./look { capitals, casts, reach_name, run }
import ./mode { Mode }
import ./rule_text
import ./rules { Rules }

// Says what has just happened.
pub fn latest(state: App) -> List<Run> {
  current = state.chase()
  if state.refusal is some(refusal) {
    about_refusal(refusal)
  } else if current.revealed_route() is some(route) {
    about_ending(state.mode, run(capitals(route[route.size - 1]), look.salmon))
  } else if current.clues.last() is some(clue) {
    about_cast(current.rules, clue)
  } else {
    [run("{rule_text.opening(current.rules)} Cast anywhere to begin.")]
  }
}

fn about_refusal(refusal: Refusal) -> List<Run> {
  (reason, rest) = match refusal {
    :wrong_length => ("A net needs four letters.", "Loki hasn't moved.")
    :unknown(net) => ("{capitals(net)} isn't in this river.", "Loki hasn't moved.")
    :not_saved(:save_failed) => ("The hunt couldn't be saved.", "Nothing has changed.")
    :not_saved(:file_changed) => ("The save file has changed.", "Quit, and start again.")
  }

  [run(reason, look.warning), run(" {rest}")]
}

fn about_cast(rules: Rules, clue: Clue) -> List<Run> {
  net = run(capitals(clue.net), look.net)
  changed = clue.changed else panic("he moves in every turn until he's caught")
  letters = clue.distance.with_noun("letter", "letters")
  landing = if clue.distance == 0 {
    " lands right on him! He leaps clear and bolts"
  } else if rules.is_frightened(clue.distance) {
    " lands {letters} away. He bolts in fright"
  } else if rules.avoids_nets {
    " lands {letters} away. He slips on to avoid it"
  } else {
    " lands {letters} away. He slips on"
  }

  [net, run("{landing}, changing his "), run(look.ordinal(changed), look.salmon), run(" letter.")]
}

// `place` is Loki's last word.
fn about_ending(ended: Mode, place: Run) -> List<Run> {
  match ended.chase().outcome {
    :caught => about_catch(ended, place)
    :given_up => about_loss(ended, "Loki laughs, and makes for the sea. He was at", place)
    :escaped => about_loss(ended, "Your last cast is spent, and he slips away to", place)
    :under_way => panic("the chase is over")
  }
}

fn about_catch(ended: Mode, place: Run) -> List<Run> {
  caught = "Caught in {casts(ended.chase().clues.size)}!"
  (headline, before, after) = match ended {
    :single(_) =>
      ("{caught} ", "With no way out of ", ", Loki leaps, and you have him by the tail.")
    :hunt(hunt) if hunt.stage() is :won =>
      ("{caught} The hunt is won!", " He had no way out of ", ".")
    :hunt(_) => (caught, " He had no way out of ", ". You gain {reward} casts.")
  }

  [run(headline, look.success), run(before), place, run(after)]
}

fn about_loss(ended: Mode, how: Str, place: Run) -> List<Run> {
  sentence: List<Run> = [run("{how} "), place, run(".")]
  match ended {
    :single(_) => sentence
    :hunt(_) => [run("The hunt is lost.", look.warning), run(" ")] + sentence
  }
}

// Lists the casts that were made in each reach, and their total.
pub fn tally(current: Hunt) -> List<Run> {
  counts = current.casts_by_reach()
  parts = List.filled_by(counts.size, at => "{reach_name(at + 1)} {counts[at]}")
  [run("Casts made: {parts.join(" + ")} = "), run("{counts.sum()} in all", look.strong)]
}
