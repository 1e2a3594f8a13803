// How large a window the game needs, and what a smaller one shows.
import extra/term_ui as ui
import extra/tui
import ./look { run }

// In a window that's narrower than this, the panels go one above the other.
pub const side_by_side_width = 64

// These leave each panel one row, when there's the most to say below them.
const min_width = 40
const min_stacked_height = 12
const min_side_by_side_height = 9

const notice = "Too small. I need {min_width}x{min_stacked_height} or {side_by_side_width}x{min_side_by_side_height}."

// Shows `game` if the window is large enough. Otherwise it isn't run, so no input reaches it.
pub fn if_large_enough(game: fn()) {
  ui.with_size((columns, rows) => if is_large_enough(columns, rows) {
    game()
  } else {
    show_notice()
  })
}

fn is_large_enough(columns: Size, rows: Size) -> Bool {
  (columns >= min_width and rows >= min_stacked_height)
    or (columns >= side_by_side_width and rows >= min_side_by_side_height)
}

fn show_notice() {
  // Ctrl-C is left to interrupt the program.
  ui.intercept_keys(event => event is not :key(:char('c'), :ctrl))
  ui.canvas((edit frame) => {
    for at, row in tui.wrap([run(notice)], frame.columns) { frame.put_row(0, at, row) }
  })
}
