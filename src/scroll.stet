// The part of a panel that scrolls. term_ui's own lists won't do, since the wheel over their
// scrollbars moves them three rows, however few they show.
import extra/term_ui as ui
import extra/tui { Run }
import ./look

pub const bar_width = 1

pub type Scroll {
  // Whether it stays at the end, once it's there, as rows are added or the window changes.
  follows_end: Bool = false,
  // The row that it was scrolled to, or none while it's following the end.
  position: Size? = 0,
  // How many rows it had, and had room for, when it was last drawn.
  row_count: Size = 0,
  height: Size = 0,
}

// How far each panel is scrolled. These are kept apart from the game's state, since drawing a panel
// updates its Scroll, and must never change the game.
pub data Scrolls { log: Scroll = Scroll.at_end(), side: Scroll = Scroll.at_top() }

pub fn Scroll.at_top() -> Scroll { Scroll {} }

pub fn Scroll.at_end() -> Scroll { Scroll { follows_end: true, position: none } }

fn Scroll.last_top(self) -> Size { max(@row_count - @height, 0) }

// Returns the first row that's shown.
fn Scroll.top(self) -> Size { min(@position else @last_top(), @last_top()) }

// Moves down by this many rows, or up if that's negative, but by no more than it shows.
pub fn Scroll.move(edit self, rows: Int) {
  // No row is passed over.
  claim -@height <= @top() - (old self).top() <= @height

  // It gets somewhere, until the first or the last row is in view.
  claim if rows < 0 and @height > 0 { @top() < (old self).top() or @top() == 0 }
  claim if rows > 0 and @height > 0 { @top() > (old self).top() or @top() + @height >= @row_count }

  top = (@top() + rows.clamp(-@height, @height)).clamp(0, @last_top())
  @position = if @follows_end and top == @last_top() { none } else { top }
}

// Fills the room that's left with the rows that are in view, and a scrollbar.
pub fn Scroll.show(edit self, row_count: Size, row: fn(Size) -> List<Run>) {
  ui.with_size((_, height) => ui.row(height: :fill, () => {
    (@row_count, @height) = (row_count, height)
    ui.column(width: :fill, () => {
      for at in @top()..min(@top() + height, row_count) { ui.styled_text(row(at), wraps: false) }
    })

    @show_bar()
  }))
}

fn Scroll.show_bar(self) {
  ui.canvas(width: :fixed(bar_width), (edit frame) => {
    if @last_top() == 0 { return }
    length = max(@height * @height / @row_count, 1)
    start = @top() * (@height - length) / @last_top()
    for row in start..start + length { frame.put(0, row, "┃", look.faint) }
  })
}
