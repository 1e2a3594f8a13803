// The panel beside the casts. It has the rules or the hiding places during a chase, and Loki's
// route after one.
import extra/term_ui as ui
import extra/tui { Run }
import ./app { App }
import ./chase { Chase }
import ./look { capitals, run }
import ./rule_text { about_the_stock, how_to_play }
import ./scroll { Scroll, bar_width }
import ./word { Word }

type Row = List<Run>

// This is left blank on each side of the text.
const margin = " "

// With more hiding places than this, they're packed into rows without their ways out.
const max_detailed_places = 30

pub fn show(state: App, edit scroll: Scroll) {
  current = state.chase()
  if current.revealed_route() is some(route) {
    scrolling_panel(
      "route",
      "Loki's route",
      edit scroll,
      width => wrapped(route_runs(route), width),
    )
  } else if state.shows_hiding_places {
    title = current.hiding_places.size.with_noun("hiding place", "hiding places")
    scrolling_panel(
      "places {current.clues.size}",
      title,
      edit scroll,
      width => hiding_place_rows(current, width),
    )
  } else {
    stock = if state.mode is :hunt(_) { "\n\n{about_the_stock}" } else { "" }
    scrolling_panel(
      "rules",
      "How to play",
      edit scroll,
      width => wrapped([run(how_to_play(current.rules) + stock)], width),
    )
  }
}

// `rows_for` is given the width that there's room for. The panel goes back to its top whenever
// `content_name` changes.
fn scrolling_panel(
  content_name: Str,
  title: Str,
  edit scroll: Scroll,
  rows_for: fn(Int) -> List<Row>,
) {
  if ui.has_changed("side panel", content_name) { scroll = Scroll.at_top() }
  ui.panel(title, height: :fill, () => {
    ui.with_size((columns, _) => {
      rows = rows_for(columns - bar_width - 2 * margin.size)
      scroll.show(rows.size, at => [run(margin)] + rows[at])
    })
  })
}

fn wrapped(runs: [Run], width: Int) -> List<Row> {
  // A pass that comes before the panel has been measured may have no room at all.
  var rows = tui.wrap(runs, max(width, 1))
  for edit row in rows { tui.trim_row_end(edit row) }
  rows
}

fn hiding_place_rows(current: Chase, width: Int) -> List<Row> {
  if current.hiding_places.size > max_detailed_places {
    return wrapped([run(current.hiding_places.map(place => capitals(place)).join(" "))], width)
  }

  places = current.hiding_places.map(place => (place, current.ways_out(place)))
  var rows: List<Row> = [[run("at    open ways out", look.faint)]]
  for (place, ways) in places.sorted_by(((_, ways)) => ways.size) {
    rows.append(place_rows(place, ways, width))
  }

  rows
}

fn place_rows(place: Word, ways: [Word], width: Int) -> List<Row> {
  label: Row = [run(capitals(place), look.salmon), run("{ways.size} ".pad_start(4), look.faint)]
  indent = tui.row_width(label)
  about = match ways {
    [] => run("a dead end: any cast will do", look.success)
    [last] => run("{last.text()}, his last way out", look.success)
    else => run(ways.map(way => way.text()).join(" "))
  }

  rows = wrapped([about], width - indent)
  List.filled_by(rows.size, at => if at == 0 {
    label + rows[at]
  } else {
    [run(" ".repeat(indent))] + rows[at]
  })
}

fn route_runs(route: [Word]) -> List<Run> {
  var runs: List<Run> = [run(capitals(route[0]), look.strong)]
  for turn in 1..route.size {
    runs.push(run(" → ", look.faint))
    runs.append(look.moved_word(route[turn - 1], route[turn]))
  }

  runs
}
