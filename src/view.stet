// How the screen is laid out.
import extra/term_ui as ui
import extra/tui { Run }
import ./app { App }
import ./cast_log
import ./chase { Chase }
import ./input
import ./key_help
import ./look
import ./menu
import ./news
import ./scene
import ./scroll { Scrolls }
import ./side_panel
import ./title
import ./window
import ./word

const log_width = 31

// The news has at least this many rows, so that the panels seldom change their height.
const min_news_rows = 2

// The picture of the river is left out if the panels would have fewer rows than this.
const min_panel_rows = 12

pub fn show(edit state: App, edit scrolls: Scrolls) {
  // Drawing changes nothing, and no key undoes a chase that's under way.
  claim if input.handle never called { identical(state, old state) }
  claim if (old state).chase().outcome is :under_way {
    state.chase().continues((old state).chase())
  }

  window.if_large_enough(() => show_game(edit state, edit scrolls))
}

// The menu isn't a `ui.dialog`, since that would hide from us the clicks outside it.
fn show_game(edit state: App, edit scrolls: Scrolls) {
  input.listen_to_keys(edit state, edit scrolls)
  input.listen_to_mouse(edit state)

  is_in_menu = state.menu is not :closed
  style = if is_in_menu { look.faint } else { look.plain }
  ui.column(height: :fill, style: style, () => draw(state, edit scrolls))

  if is_in_menu {
    ui.overlay(:center, width: :fixed(menu.width), () => {
      input.listen_to_mouse(edit state)
      menu.show(state)
    })
  }
}

fn draw(state: App, edit scrolls: Scrolls) {
  // It doesn't find Loki by ending a copy of the chase, or by casting in one.
  claim Chase.give_up never called and Chase.let_escape never called and Chase.cast never called
  claim ui.quit never called

  title.show(state.mode)
  ui.with_size((columns, rows) => {
    if columns >= scene.min_width and rows >= scene.height + min_panel_rows {
      scene.show(state.chase())
    }

    if columns >= window.side_by_side_width {
      ui.row(height: :fill, () => panels(state, edit scrolls, :fixed(log_width)))
    } else {
      ui.column(height: :fill, () => panels(state, edit scrolls, :fill))
    }
  })

  ui.column(padding: (1, 0), () => ui.with_size(height: :fit, (columns, _) => {
    sentence = news.latest(state)
    rows = max(tui.wrap(sentence, columns).size, min_news_rows)
    ui.column(height: :fixed(rows), () => ui.styled_text(sentence))
    if state.chase().outcome is :under_way { prompt(state.typed) }
    if state.mode is :hunt(hunt) and hunt.is_over() { ui.styled_text(news.tally(hunt)) }
    key_help.show(state, columns)
  }))
}

fn panels(state: App, edit scrolls: Scrolls, width_of_log: ui.Length) {
  ui.column(width: width_of_log, height: :fill, () => {
    input.listen_to_wheel(state, edit scrolls.log)
    cast_log.show(state.chase(), edit scrolls.log)
  })

  ui.column(width: :fill, height: :fill, () => {
    input.listen_to_wheel(state, edit scrolls.side)
    side_panel.show(state, edit scrolls.side)
  })
}

fn prompt(typed: Str) {
  ui.canvas(height: :fixed(1), (edit frame) => {
    label = "Cast a net at  "
    frame.put(0, 0, label, look.strong)
    for at, letter in typed.upper_ascii().pad_end(word.length, '_').char_list() {
      frame.put(label.size + 2 * at, 0, "{letter}", look.net)
    }

    frame.cursor = (label.size + 2 * typed.size, 0)
  })
}
