// Reads the text of a screen.
import extra/tui { Run }

pub fn plain_text(runs: [Run]) -> Text { runs.map(run => run.text).join("") }

// Returns the screen's words with single spaces, so that it doesn't matter where a line wraps.
pub fn unwrapped(screen: Str) -> Text { screen.words().list().join(" ") }
