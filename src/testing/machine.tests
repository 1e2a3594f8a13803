// Runs the real main on a simulated machine, where it can be killed and its disk can fail.
import extra/tui
import server/scenarios { HostProcess, becomes_true, start_command }
import ../main
import ./chases { from_maps }

pub fn on_a_machine(scene: fn()) {
  scenarios.run(
    main.main,
    autostart: false,
    settings: ["HOME=/here/home"],
    files: [("home/.profile", "".bytes)],
    scene,
  )
}

pub fn screen(app: HostProcess) -> Text {
  var pane = tui.Pane.new(80, 24, 0)
  _ = pane.push(app.terminal_output().bytes)
  pane.frame(0).text()
}

// Types the keys, and returns the screen once it shows the text.
pub fn press(app: HostProcess, keys: Str, expected: Str) -> Text {
  app.type_text(keys)
  expect becomes_true(5s, () => screen(app).contains(expected))
  screen(app)
}

pub fn start(arguments: Str = "--hunt --seed {from_maps} --save hunt") -> HostProcess {
  app = start_command(arguments, has_terminal: true)
  _ = press(app, "", "Esc menu")
  app
}

pub fn quit(app: HostProcess) {
  app.type_text("\x1bqq")
  expect app.wait_for_exit(5s) == 0
}

pub fn kill(app: HostProcess) {
  app.signal(:kill)
  _ = app.wait_for_exit(5s)
}
