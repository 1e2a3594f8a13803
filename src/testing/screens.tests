// Reads the text of a screen.
import extra/tui { Run }

pub fn plain_text(runs: [Run]) -> Text { runs.map(run => run.text).join("") }

// Returns the screen's words with single spaces, so that it doesn't matter where a line wraps.
pub fn unwrapped(screen: Str) -> Text { screen.words().list().join(" ") }

// The log comes first on the screen, whether the other panel is beside it or below it.
pub type Panel = log | side

// The columns and rows of a panel's border.
pub data Border { left: Int, top: Int, right: Int, bottom: Int }

pub fn Border.encloses(self, at: (Int, Int)) -> Bool {
  @left <= at.0 <= @right and @top <= at.1 <= @bottom
}

fn cells_with(screen: Str, mark: Char) -> List<(Int, Int)> {
  var found = List<(Int, Int)>()
  for row, line in screen.lines() {
    for column, cell in line.char_list() {
      if cell == mark { found.push((column, row)) }
    }
  }

  found
}

pub fn border(screen: Str, panel: Panel) -> Border {
  (left, top) = cells_with(screen, '╭')[Int(panel)]
  (right, bottom) = cells_with(screen, '╯')[Int(panel)]
  Border { left, top, right, bottom }
}

// Returns the panel's rows that aren't blank, without their margins or the scrollbar.
pub fn panel_rows(screen: Str, panel: Panel) -> List<Text> {
  edge = border(screen, panel)
  rows = screen.lines()[edge.top + 1..edge.bottom].map(line => {
    inside = line.char_list()[edge.left + 1..edge.right].map(cell => "{cell}").join("")
    "{inside.replace("┃", " ").trim()}"
  })

  rows.filter(row => not row.is_empty())
}

pub fn panel_words(screen: Str, panel: Panel) -> List<Text> {
  panel_rows(screen, panel).join(" ").words().map(entry => "{entry}")
}

// Returns the side panel's hiding places or its route, which are its words in capitals.
pub fn places_shown(screen: Str) -> List<Text> {
  panel_words(screen, :side)
    .filter(entry => entry.size == 4 and entry.bytes.all(letter => letter is 'A'..='Z'))
}

pub fn top_line(screen: Str) -> Text { unwrapped(screen.lines()[0]) }
