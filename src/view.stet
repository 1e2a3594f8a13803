// How the screen is laid out, and what each key does.
import extra/term_ui as ui
import extra/tui { Key, Run }
import ./app { App }
import ./cast_log
import ./chase { Clue }
import ./loki
import ./look { capitals, run }
import ./word

const log_width = 31

// In a window that's narrower than this, the panels go one above the other.
const side_by_side_width = 64

const rules = """
  Loki is a salmon, hiding at a four-letter word. Type a word to cast a net there. You hear how many letters away he is. Then he must change one letter, and you see which.

  Your last {chase.net_count} nets stay in the water and block him. He leaps clear of one that lands on him, so only a dead end will hold him.

  A net within one letter scares him into the word with the fewest ways out. Drive him!
  """

pub fn show(edit state: App) {
  ui.intercept_keys(event => event is :key(key, :plain) and press(edit state, key))

  ui.label(" NET THE SALMON WORD", style: look.salmon)
  ui.with_size((columns, _) => {
    if columns >= side_by_side_width {
      ui.row(height: :fill, () => panels(state, :fixed(log_width)))
    } else {
      ui.column(height: :fill, () => panels(state, :fill))
    }
  })

  ui.column(padding: (1, 0), () => {
    ui.column(height: :fixed(2), () => ui.styled_text(news(state)))
    if state.chase.outcome is :under_way { prompt(state.typed) }
    ui.styled_text(key_help(state), wraps: false)
  })
}

// Returns whether the key means anything now.
fn press(edit state: App, key: Key) -> Bool {
  is_under_way = state.chase.outcome is :under_way
  match key {
    :char(letter) if is_under_way => state.type_letter(letter)
    :backspace if is_under_way => state.erase_letter()
    :enter if is_under_way => {
      state.cast_typed_word()
      ui.scroll_to(cast_log.list_name, state.chase.clues.size)
    }
    :up => ui.scroll_by(cast_log.list_name, -1)
    :down => ui.scroll_by(cast_log.list_name, 1)
    :escape => ui.quit()
    else => return false
  }

  true
}

fn panels(state: App, width_of_log: ui.Length) {
  cast_log.show(state.chase, width_of_log)
  ui.panel("How to play", width: :fill, height: :fill, padding: (1, 0), () => {
    ui.scroll("rules", takes_focus: false, () => ui.text(rules))
  })
}

// Says what has just happened.
fn news(state: App) -> List<Run> {
  if state.refusal is some(refusal) {
    reason = match refusal {
      :too_short => "A net needs four letters."
      :unknown(net) => "{capitals(net)} isn't in this river."
    }

    return [run(reason, look.warning), run(" Loki hasn't moved.")]
  }

  clue = state.chase.clues.last()
    else return [run("Something silver turns in the water. Cast anywhere to begin.")]
  describe(clue)
}

fn describe(clue: Clue) -> List<Run> {
  net = run(capitals(clue.net), look.net)
  changed = clue.changed else return [net, run(" closes the trap.")]
  landing = if clue.distance == 0 {
    " lands right on him! He leaps clear and bolts"
  } else if loki.is_frightened(clue.distance) {
    " lands {clue.distance.with_noun("letter", "letters")} away. He bolts in fright"
  } else {
    " lands {clue.distance} letters away. He slips on"
  }

  [net, run("{landing}, changing his "), run(look.ordinal(changed), look.salmon), run(" letter.")]
}

fn prompt(typed: Str) {
  ui.canvas(height: :fixed(1), (edit frame) => {
    label = "Cast a net at  "
    frame.put(0, 0, label, look.strong)
    for at, letter in typed.upper_ascii().pad_end(word.length, '_').char_list() {
      frame.put(label.size + 2 * at, 0, "{letter}", look.net)
    }

    frame.cursor = (label.size + 2 * typed.size, 0)
  })
}

fn key_help(state: App) -> List<Run> {
  var keys = List<(Str, Str)>()
  if state.chase.outcome is :under_way { keys.push(("Enter", "cast")) }
  keys.push(("Esc", "quit"))
  keys.push(("↑↓", "casts"))
  keys.flat_map(((key, action)) => [run(key, look.strong), run(" {action}   ", look.faint)])
}
