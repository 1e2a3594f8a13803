// salmon [--seed N] [--hunt [--save FILE]]
//
// Plays Net the Salmon Word on the terminal until the player quits.
import cli
import io
import screen_io { ScreenIo }
import settings
import terminal
import extra/term_ui as ui
import ./app { App }
import ./mode { NotSaved, Saves }
import ./save_file { Problem }
import ./scroll { Scrolls }
import ./view

// Chase Loki through a river of four-letter words.
data Options {
  seed: Int?,       // with the same number and the same casts, Loki swims the same way
  hunt: Bool,       // play four chases on one stock of casts, or resume such a hunt
  save: cli.File?,  // keep the hunt in this file, and not in ~/.salmon-hunt
} where hunt or save is none, "--save needs --hunt"

Options is cli.Cli { seed as "--seed N", save as "--save FILE" }

// How long the program has to finish after a signal such as SIGTERM.
const time_to_stop = 5s

// All that lasts from one event to the next.
data Interface { app: App, scrolls: Scrolls = Scrolls {} }

// Takes over the terminal, runs the view until it ends, and then puts the terminal back.
fn run_on_screen(edit state: Interface) -> ui.Ending {
  // The game has no use for Alt, and a key that's typed quickly after Esc mustn't be lost.
  screen_options = ui.Options { uses_alt: false }
  (ending, received) = terminal.full_screen(time_to_stop, screen => with ScreenIo = screen.io() {
    ui.run(edit state, screen_options, (edit draft, edit provider) => with ui.View = edit provider {
      view.show(edit draft.app, edit draft.scrolls)
    })
  })

  // If a signal stopped the program, it exits by that signal once main has returned.
  if received is some(signal) { Signals.exit_with_signal(signal) }
  ending
}

fn play(take app: App) -> u8 {
  var state = Interface { app }
  ending = run_on_screen(edit state) catch e {
    return io.report(1, "salmon: can't use the terminal: {e}")
  }

  match ending {
    :quit => 0
    :interrupted => 130  // as a shell reports Ctrl-C
  }
}

fn play_hunt(path: Path, seed: Int) -> u8 {
  (file, hunt) = save_file.open(path, seed) catch e {
    return match e {
      Problem(:not_a_hunt) => io.report(1, "salmon: {path} isn't a sound saved hunt")
      Problem(:in_use) => io.report(1, "salmon: {path} is in use by another hunt")
      NotSaved(_) => io.report(1, "salmon: {path} changed while the hunt was starting")
      io.Error(cause) => io.report(1, "salmon: can't keep the hunt in {path}: {cause}")
    }
  }

  with Saves = file { play(App.hunting(hunt)) }
}

fn read_options() -> Options { cli.read<Options>("salmon") }

fn main() -> u8 {
  // Without --hunt, no file is touched.
  claim never uses files except [play_hunt]
  claim before play_hunt(_, _) { last read_options returned options and options.hunt }

  options = read_options() catch e { return cli.report(e) }
  seed = options.seed else Random.below(Int.max_value())
  if not options.hunt { return play(App.new(seed)) }
  if options.save is some(file) { return play_hunt(file.path(), seed) }

  path = (settings.path("HOME/.salmon-hunt") catch _ { none })
    else return io.report(1, "salmon: can't find ~/.salmon-hunt without HOME, so use --save FILE")
  play_hunt(path, seed)
}
