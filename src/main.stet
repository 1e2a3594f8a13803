// salmon [--seed N] [--hunt]
//
// Plays Net the Salmon Word on the terminal until the player quits.
import cli
import io
import random
import screen_io { ScreenIo }
import terminal
import extra/term_ui as ui
import ./app { App }
import ./hunt { Hunt }
import ./view

// Chase Loki through a river of four-letter words.
data Options {
  seed: Int?,  // with the same number and the same casts, Loki swims the same way
  hunt: Bool,  // play four chases on one stock of casts
}

Options is cli.Cli { seed as "--seed N" }

// How long the program has to finish after a signal such as SIGTERM.
const time_to_stop = 5s

// Takes over the terminal, runs the view until it ends, and then puts the terminal back.
fn run_on_screen(edit app: App) -> ui.Ending {
  // The game has no use for Alt, and a key that's typed quickly after Esc mustn't be lost.
  screen_options = ui.Options { uses_alt: false }
  (ending, received) = terminal.full_screen(time_to_stop, screen => with ScreenIo = screen.io() {
    ui.run(edit app, screen_options, (edit draft, edit provider) => with ui.View = edit provider {
      view.show(edit draft)
    })
  })

  // If a signal stopped the program, it exits by that signal once main has returned.
  if received is some(signal) { Signals.exit_with_signal(signal) }
  ending
}

fn main() -> u8 {
  options = cli.read<Options>("salmon") catch e { return cli.report(e) }
  seed = options.seed else Random.below(Int.max_value())
  var app = if options.hunt {
    App.hunting(Hunt.begin(random.new(seed), none))
  } else {
    App.new(seed)
  }

  ending = run_on_screen(edit app) catch e {
    return io.report(1, "salmon: can't use the terminal: {e}")
  }

  match ending {
    :quit => 0
    :interrupted => 130  // as a shell reports Ctrl-C
  }
}
