// The panel beside the casts. It has the rules or the hiding places during a chase, and Loki's
// route after one.
import extra/term_ui as ui
import extra/tui { Event, Run }
import ./app { App }
import ./chase { Chase }
import ./hunt
import ./look { capitals, run }
import ./rules { Rules }
import ./word { Word }

// The name of the part that scrolls, whatever it shows.
const list_name = "side"

// How far Page Up and Page Down scroll, unless the panel has fewer rows than this.
const page_rows = 4

// With more hiding places than this, they're packed into rows without their ways out.
const max_detailed_places = 30

const about_the_stock = "A hunt is four chases on one stock of casts. Each catch but the last adds {hunt.reward}. Run out, and the hunt is lost."

pub fn show(state: App) {
  current = state.chase()
  if current.revealed_route() is some(route) {
    scrolling_panel("route", "Loki's route", () => show_route(route))
  } else if state.shows_hiding_places {
    title = current.hiding_places.size.with_noun("hiding place", "hiding places")
    scrolling_panel("places {current.clues.size}", title, () => show_hiding_places(current))
  } else {
    scrolling_panel("rules", "How to play", () => {
      ui.text(how_to_play(current.rules))
      if state.mode is :hunt(_) { ui.text("\n{about_the_stock}") }
    })
  }
}

fn how_to_play(rules: Rules) -> Text {
  scare = match rules {
    :falls => "Only a net right on him"
    :usual | :reeds | :rapids => "A net within one letter"
    :pool => "A net within two letters"
  }

  otherwise = if rules.avoids_nets { " Otherwise he gets as far from it as he can." } else { "" }

  """
    Loki is a salmon, hiding at a four-letter word. Type a word to cast a net there. You hear how many letters away he is. Then he must change one letter, and you see which.

    Your last {rules.net_count} nets stay in the water and block him. He leaps clear of one that lands on him, so only a dead end will hold him.

    {scare} scares him into the word with the fewest ways out.{otherwise} Drive him!
    """
}

// The panel goes back to its top whenever `content_name` changes.
fn scrolling_panel(content_name: Str, title: Str, children: fn()) {
  ui.panel(title, width: :fill, height: :fill, () => ui.with_size((_, rows) => {
    ui.intercept_keys(event => turn_page(event, min(rows, page_rows)))
    ui.component(content_name, () => {
      ui.scroll(list_name, takes_focus: false, () => ui.column(padding: (1, 0), children))
    })
  }))
}

// Returns whether the event was Page Up or Page Down.
fn turn_page(event: Event, rows: Int) -> Bool {
  match event {
    :key(:page_up, :plain) => ui.scroll_by(list_name, -rows)
    :key(:page_down, :plain) => ui.scroll_by(list_name, rows)
    else => return false
  }

  true
}

fn show_hiding_places(current: Chase) {
  if current.hiding_places.size > max_detailed_places {
    return ui.text(current.hiding_places.map(place => capitals(place)).join(" "))
  }

  places = current.hiding_places.map(place => (place, current.ways_out(place)))
  ui.label("at    open ways out", style: look.faint)
  for (place, ways) in places.sorted_by(((_, ways)) => ways.size) { show_place(place, ways) }
}

fn show_place(place: Word, ways: [Word]) {
  ui.row(gap: 1, () => {
    ui.label(capitals(place), style: look.salmon, width: :fixed(4))
    ui.label("{ways.size}", style: look.faint, align: :right, width: :fixed(2))
    match ways {
      [] => ui.text("a dead end: any cast will do", style: look.success, width: :fill)
      [last] => ui.text("{last.text()}, his last way out", style: look.success, width: :fill)
      else => ui.text(ways.map(way => way.text()).join(" "), width: :fill)
    }
  })
}

fn show_route(route: [Word]) {
  var runs: List<Run> = [run(capitals(route[0]), look.strong)]
  for turn in 1..route.size {
    runs.push(run(" → ", look.faint))
    runs.append(look.moved_word(route[turn - 1], route[turn]))
  }

  ui.styled_text(runs)
}
