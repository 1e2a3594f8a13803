// The panel beside the casts. It has the rules during a chase, and Loki's route after one.
import extra/term_ui as ui
import extra/tui { Run }
import ./app { App }
import ./chase
import ./look { capitals, run }
import ./word { Word }

// The name of the part that scrolls, whatever it shows.
pub const list_name = "side"

const rules = """
  Loki is a salmon, hiding at a four-letter word. Type a word to cast a net there. You hear how many letters away he is. Then he must change one letter, and you see which.

  Your last {chase.net_count} nets stay in the water and block him. He leaps clear of one that lands on him, so only a dead end will hold him.

  A net within one letter scares him into the word with the fewest ways out. Drive him!
  """

pub fn show(state: App) {
  if state.chase.revealed_route() is some(route) {
    scrolling_panel("Loki's route", () => show_route(route))
  } else {
    scrolling_panel("How to play", () => ui.text(rules))
  }
}

// A panel with a new title starts again from its top.
fn scrolling_panel(title: Str, children: fn()) {
  ui.panel(title, width: :fill, height: :fill, padding: (1, 0), () => {
    ui.component(title, () => ui.scroll(list_name, takes_focus: false, children))
  })
}

fn show_route(route: [Word]) {
  var runs: List<Run> = [run(capitals(route[0]), look.strong)]
  for turn in 1..route.size {
    runs.push(run(" → ", look.faint))
    runs.append(look.moved_word(route[turn - 1], route[turn]))
  }

  ui.styled_text(runs)
}
