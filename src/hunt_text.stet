// What the screen says about a hunt: where it has got to, and how a reach or the whole of it ended.
import extra/term_ui as ui
import extra/tui { Run }
import ./hunt { Hunt, Reach, reach_count, reward }
import ./look { casts, run }

// This many casts left, or fewer, stand out as a warning.
const few_casts = 5

// How many columns part the title line's items, where there's room.
const wide_gap = 3

table reach_name(reach: Reach) -> Str {
  1 => "Pool"
  2 => "Reeds"
  3 => "Rapids"
  4 => "Falls"
}

// The reach and the casts left just fit in 40 columns. The record is left out unless it fits too.
pub fn title_line(current: Hunt) {
  place = "The {reach_name(current.reach())}, reach {current.reach()} of {reach_count}"
  stock = "{casts(current.casts_left)} left"
  stock_style = if current.casts_left <= few_casts { look.warning } else { look.plain }
  ui.with_size(height: :fixed(1), (columns, _) => ui.row(padding: (1, 0), () => {
    spare = columns - " {place}{stock} ".size
    gap = spare.clamp(1, wide_gap)
    ui.label(place + " ".repeat(gap), style: look.salmon)
    ui.label(stock, style: stock_style)
    ui.spacer()
    if current.record is some(score) {
      record = "record: {score.reaches.with_noun("reach", "reaches")} in {casts(score.casts)}"
      if spare >= 2 * wide_gap + record.size { ui.label(record, style: look.faint) }
    }
  }))
}

// Says how the chase ended. `place` is Loki's last word.
pub fn ending(current: Hunt, place: Run) -> List<Run> {
  caught = "Caught in {casts(current.chase.clues.size)}!"
  (headline, before, after) = match current.stage() {
    :between_reaches =>
      (run(caught, look.success), " He had no way out of ", ". You gain {reward} casts.")
    :won => (run("{caught} The hunt is won!", look.success), " He had no way out of ", ".")
    :lost if current.chase.outcome is :escaped => (
      run("The hunt is lost.", look.warning),
      " Your last cast is spent, and he slips away to ",
      ".",
    )
    :lost => (
      run("The hunt is lost.", look.warning),
      " Loki laughs, and makes for the sea. He was at ",
      ".",
    )
    :chasing => panic("the chase is over")
  }

  [headline, run(before), place, run(after)]
}

// Lists the casts that were made in each reach, and their total.
pub fn tally(current: Hunt) -> List<Run> {
  counts = current.casts_by_reach()
  parts = List.filled_by(counts.size, at => "{reach_name(at + 1)} {counts[at]}")
  [run("Casts made: {parts.join(" + ")} = "), run("{counts.sum()} in all", look.strong)]
}
