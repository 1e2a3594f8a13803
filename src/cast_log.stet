// The panel that lists each cast and what it showed.
import extra/term_ui as ui
import extra/tui { Run }
import ./chase { Chase }
import ./look { capitals, run }
import ./scroll { Scroll }
import ./word

pub fn show(current: Chase, edit scroll: Scroll) {
  ui.panel("Your casts", height: :fill, () => {
    ui.with_size((_, rows) => {
      // The heading gives way to a cast.
      if rows > 1 { ui.label("     net   he was  changed", style: look.faint) }
      scroll.show(current.clues.size, turn => row(current, turn))
    })
  })
}

fn row(current: Chase, turn: Size) -> List<Run> {
  clue = current.clues[turn]
  is_standing = current.clues.size - turn <= current.rules.net_count
  mark = if is_standing { "#" } else { " " }
  [
    run("{turn + 1}".pad_start(3), look.faint),
    run(" {mark}{capitals(clue.net)}  ", if is_standing { look.net } else { look.faint }),
    run(
      "{clue.distance} away  ",
      if current.rules.is_frightened(clue.distance) { look.strong } else { look.plain },
    ),
  ] + move_runs(current, turn)
}

fn move_runs(current: Chase, turn: Size) -> List<Run> {
  changed = current.clues[turn].changed else return [run("caught!", look.success)]
  if current.revealed_route() is some(route) {
    return [run("to ", look.faint)] + look.moved_word(route[turn], route[turn + 1])
  }

  [
    run("·".repeat(changed), look.faint),
    run("◆", look.salmon),
    run("·".repeat(word.length - 1 - changed), look.faint),
    run(" {look.ordinal(changed)}", look.faint),
  ]
}
