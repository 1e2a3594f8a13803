// How the screen is laid out.
import extra/term_ui as ui
import extra/tui { Run }
import ./app { App }
import ./cast_log
import ./chase { Chase, Clue }
import ./hunt_text
import ./input
import ./key_help
import ./look { capitals, casts, run }
import ./menu
import ./rules { Rules }
import ./scene
import ./scroll { Scrolls }
import ./side_panel
import ./window
import ./word

const log_width = 31

// The news has at least this many rows, so that the panels seldom change their height.
const min_news_rows = 2

// The picture of the river is left out if the panels would have fewer rows than this.
const min_panel_rows = 12

pub fn show(edit state: App, edit scrolls: Scrolls) {
  // Drawing changes nothing, and no key undoes a chase that's under way.
  claim if input.handle never called { identical(state, old state) }
  claim if (old state).chase().outcome is :under_way {
    state.chase().continues((old state).chase())
  }

  window.if_large_enough(() => show_game(edit state, edit scrolls))
}

// The menu isn't a `ui.dialog`, since that would hide from us the clicks outside it.
fn show_game(edit state: App, edit scrolls: Scrolls) {
  input.listen_to_keys(edit state, edit scrolls)
  input.listen_to_mouse(edit state)

  is_in_menu = state.menu is not :closed
  style = if is_in_menu { look.faint } else { look.plain }
  ui.column(height: :fill, style: style, () => draw(state, edit scrolls))

  if is_in_menu {
    ui.overlay(:center, width: :fixed(menu.width), () => {
      input.listen_to_mouse(edit state)
      menu.show(state)
    })
  }
}

fn draw(state: App, edit scrolls: Scrolls) {
  // It doesn't find Loki by ending a copy of the chase, or by casting in one.
  claim Chase.give_up never called and Chase.let_escape never called and Chase.cast never called
  claim ui.quit never called

  match state.mode {
    :single(single) => title_line(single.best)
    :hunt(hunt) => hunt_text.title_line(hunt)
  }

  ui.with_size((columns, rows) => {
    if columns >= scene.min_width and rows >= scene.height + min_panel_rows {
      scene.show(state.chase())
    }

    if columns >= window.side_by_side_width {
      ui.row(height: :fill, () => panels(state, edit scrolls, :fixed(log_width)))
    } else {
      ui.column(height: :fill, () => panels(state, edit scrolls, :fill))
    }
  })

  ui.column(padding: (1, 0), () => ui.with_size(height: :fit, (columns, _) => {
    sentence = news(state)
    rows = max(tui.wrap(sentence, columns).size, min_news_rows)
    ui.column(height: :fixed(rows), () => ui.styled_text(sentence))
    if state.chase().outcome is :under_way { prompt(state.typed) }
    if state.mode is :hunt(hunt) and hunt.is_over() { ui.styled_text(hunt_text.tally(hunt)) }
    key_help.show(state, columns)
  }))
}

fn title_line(best: Size?) {
  ui.row(padding: (1, 0), () => {
    ui.label("NET THE SALMON WORD", style: look.salmon)
    ui.spacer()
    if best is some(count) { ui.label("best: {casts(count)}", style: look.faint) }
  })
}

fn panels(state: App, edit scrolls: Scrolls, width_of_log: ui.Length) {
  ui.column(width: width_of_log, height: :fill, () => {
    input.listen_to_wheel(state, edit scrolls.log)
    cast_log.show(state.chase(), edit scrolls.log)
  })

  ui.column(width: :fill, height: :fill, () => {
    input.listen_to_wheel(state, edit scrolls.side)
    side_panel.show(state, edit scrolls.side)
  })
}

// Says what has just happened.
fn news(state: App) -> List<Run> {
  if state.refusal is some(refusal) {
    (reason, rest) = match refusal {
      :wrong_length => ("A net needs four letters.", "Loki hasn't moved.")
      :unknown(net) => ("{capitals(net)} isn't in this river.", "Loki hasn't moved.")
      :not_saved(:save_failed) => ("The hunt couldn't be saved.", "Nothing has changed.")
      :not_saved(:file_changed) => ("The save file has changed.", "Quit, and start again.")
    }

    return [run(reason, look.warning), run(" {rest}")]
  }

  if state.chase().revealed_route() is some(route) {
    place = run(capitals(route[route.size - 1]), look.salmon)
    return if state.mode is :hunt(hunt) {
      hunt_text.ending(hunt, place)
    } else {
      ending(state.chase(), place)
    }
  }

  rules = state.chase().rules
  clue = state.chase().clues.last() else return [run("{opening(rules)} Cast anywhere to begin.")]
  describe(rules, clue)
}

table opening(rules: Rules) -> Str {
  :usual  => "Something silver turns in the water."
  :pool   => "Here a net within two letters frightens him."
  :reeds  => "Here he gets as far from your net as he can."
  :rapids => "Here only your last four nets stand."
  :falls  => "Here only a net right on him frightens him."
}

fn ending(current: Chase, place: Run) -> List<Run> {
  if current.outcome is :given_up {
    return [run("Loki laughs, and makes for the sea. He was at "), place, run(".")]
  }

  [
    run("Caught in {casts(current.clues.size)}! ", look.success),
    run("With no way out of "),
    place,
    run(", Loki leaps, and you have him by the tail."),
  ]
}

fn describe(rules: Rules, clue: Clue) -> List<Run> {
  net = run(capitals(clue.net), look.net)
  changed = clue.changed else panic("he moves in every turn until he's caught")
  letters = clue.distance.with_noun("letter", "letters")
  landing = if clue.distance == 0 {
    " lands right on him! He leaps clear and bolts"
  } else if rules.is_frightened(clue.distance) {
    " lands {letters} away. He bolts in fright"
  } else if rules.avoids_nets {
    " lands {letters} away. He slips on to avoid it"
  } else {
    " lands {letters} away. He slips on"
  }

  [net, run("{landing}, changing his "), run(look.ordinal(changed), look.salmon), run(" letter.")]
}

fn prompt(typed: Str) {
  ui.canvas(height: :fixed(1), (edit frame) => {
    label = "Cast a net at  "
    frame.put(0, 0, label, look.strong)
    for at, letter in typed.upper_ascii().pad_end(word.length, '_').char_list() {
      frame.put(label.size + 2 * at, 0, "{letter}", look.net)
    }

    frame.cursor = (label.size + 2 * typed.size, 0)
  })
}
