// The bottom line, which says what the keys do.
import extra/term_ui as ui
import extra/tui { Run }
import ./app { App }
import ./look { run }

pub fn show(state: App, width: Size) { ui.styled_text(fitted(state, width), wraps: false) }

// Returns the longest form of the help that fits. Each says what Esc does.
fn fitted(state: App, width: Size) -> List<Run> {
  scrolling = [("↑↓ PgUp PgDn", "scroll")]
  short = main_keys(state, "places")
  for keys in [main_keys(state, "hiding places") + scrolling, short + scrolling] {
    if tui.row_width(key_list(keys)) <= width { return key_list(keys) }
  }

  key_list(short)
}

// `places` is what to call the hiding places.
fn main_keys(state: App, places: Str) -> List<(Str, Str)> {
  var keys = List<(Str, Str)>()
  if state.chase().outcome is :under_way {
    keys.push(("Enter", "cast"))
    keys.push(("Tab", if state.shows_hiding_places { "rules" } else { places }))
  } else if state.mode is :hunt(hunt) {
    keys.push(("Space", if hunt.is_over() { "new hunt" } else { "next reach" }))
  } else {
    keys.push(("Space", "new chase"))
  }

  keys.push(("Esc", "menu"))
  keys
}

fn key_list(keys: [(Str, Str)]) -> List<Run> {
  var runs =
    keys.flat_map(((key, action)) => [run(key, look.strong), run(" {action}   ", look.faint)])
  tui.trim_row_end(edit runs)
  runs
}
