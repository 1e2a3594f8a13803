// The top line, which has a single chase's best score, or where a hunt has got to.
import extra/term_ui as ui
import ./hunt { Hunt, reach_count }
import ./look { casts, reach_name }
import ./mode { Mode }

// This many casts left, or fewer, stand out as a warning.
const few_casts = 5

// How many columns part the items, where there's room.
const wide_gap = 3

pub fn show(current: Mode) {
  match current {
    :single(single) => show_single(single.best)
    :hunt(hunt) => show_hunt(hunt)
  }
}

fn show_single(best: Size?) {
  ui.row(padding: (1, 0), () => {
    ui.label("NET THE SALMON WORD", style: look.salmon)
    ui.spacer()
    if best is some(count) { ui.label("best: {casts(count)}", style: look.faint) }
  })
}

// The reach and the casts left just fit in 40 columns. The record is left out unless it fits too.
fn show_hunt(current: Hunt) {
  place = "The {reach_name(current.reach())}, reach {current.reach()} of {reach_count}"
  stock = "{casts(current.casts_left)} left"
  stock_style = if current.casts_left <= few_casts { look.warning } else { look.plain }
  ui.with_size(height: :fixed(1), (columns, _) => ui.row(padding: (1, 0), () => {
    spare = columns - " {place}{stock} ".size
    gap = spare.clamp(1, wide_gap)
    ui.label(place + " ".repeat(gap), style: look.salmon)
    ui.label(stock, style: stock_style)
    ui.spacer()
    if current.record is some(score) {
      record = "record: {score.reaches.with_noun("reach", "reaches")} in {casts(score.casts)}"
      if spare >= 2 * wide_gap + record.size { ui.label(record, style: look.faint) }
    }
  }))
}
