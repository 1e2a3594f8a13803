// The picture at the top of the screen: the salmon, and the nets drifting downstream.
import extra/term_ui as ui
import extra/tui { Frame, Style }
import ./chase { Chase }
import ./look { capitals }
import ./rules { Rules }
import ./word { Word }

pub const height = 5
pub const min_width = nets_left + Rules.usual.net_count * min_net_spacing

const salmon_left = 2
const nets_left = 23
const min_net_spacing = 9
const max_net_spacing = 14

// The water moves by a column in this time.
const drift_time = 400ms

const water = Style { color: :blue }
const ripples = "~~    ~      ~~~     ~   ~~        ~     "

const salmon = [`|\   _.-^^--..._  `, `| >-<           o>`, "|/   `-..,v,..-'  "]

// The column of the salmon's picture at which his word begins.
const word_column = 7

pub fn show(current: Chase) {
  // The timer's only job is to make the view run again.
  _ = ui.every("drift", drift_time)
  drift = ui.elapsed().ms() / drift_time.ms()
  ui.canvas(height: :fixed(height), (edit frame) => {
    draw_water(edit frame, drift)
    if current.outcome is :caught { draw_mesh(edit frame, 0, 0, nets_left - 1, height, look.net) }
    draw_salmon(edit frame, current)
    draw_nets(edit frame, current)
  })
}

fn draw_water(edit frame: Frame, drift: Int) {
  stream = ripples.repeat(frame.columns / ripples.size + 2)
  for row in 0..height {
    // The middle of a river runs faster than its edges.
    speed = 1 + min(row, height - 1 - row) / 2
    frame.put((drift * speed + row * 17) % ripples.size - ripples.size, row, stream, water)
  }
}

// His letters are hidden until the chase is over, and the one that he last changed is picked out.
fn draw_salmon(edit frame: Frame, current: Chase) {
  for row, line in salmon { frame.put(salmon_left - 1, 1 + row, " {line} ", look.salmon) }

  letters = if current.revealed_route() is some(route) {
    capitals(route[route.size - 1])
  } else {
    "????"
  }

  changed = if current.outcome is :under_way { current.clues.last()?.changed } else { none }
  for at in 0..word.length {
    style = if changed == at { Style { ..look.salmon, reverse: true } } else { look.strong }
    frame.put(salmon_left + word_column + 2 * at, 2, letters[at..at + 1], style)
  }
}

// The newest net is nearest to the salmon.
fn draw_nets(edit frame: Frame, current: Chase) {
  net_count = current.rules.net_count
  spacing = min((frame.columns - nets_left) / net_count, max_net_spacing)
  for age, net in current.latest_nets(net_count).reversed() {
    will_lift = age == net_count - 1 and current.outcome is :under_way
    draw_net(edit frame, nets_left + age * spacing, net, will_lift)
  }
}

fn draw_net(edit frame: Frame, left: Int, net: Word, will_lift: Bool) {
  style = if will_lift { look.faint } else { look.net }
  draw_mesh(edit frame, left, 1, word.length + 4, 3, style)
  frame.put(left + 1, 2, " {capitals(net)} ", style)
  if will_lift { frame.put(left - 1, 4, " lifting ", style) }
}

fn draw_mesh(edit frame: Frame, left: Int, top: Int, columns: Size, rows: Size, style: Style) {
  for row in 0..rows {
    frame.put(left, top + row, "╳".repeat(columns), Style { ..style, bold: false })
  }
}
