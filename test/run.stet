// Types into the built program, PROGRAM, on a terminal of its own, and checks what it draws.
import exec
import file_details
import io
import settings
import tasks
import extra/tui

// Plays the program's output on `screen`, which is a terminal emulator, until that shows `text`.
fn wait_for(child: exec.Child, edit screen: tui.Pane, text: Str) {
  terminal = Exec.stream(child, :input) else panic("it has no terminal")
  while not screen.frame(0).text().contains(text) {
    output = tasks.limit_waits(10s, () => terminal.next()) catch _ { none }
    _ = screen.push(output else panic("it didn't show {text}, but {screen.frame(0).text()}"))
  }
}

fn start(command: exec.Command) -> exec.Child {
  options = exec.Start {
    input: :terminal,
    output: :terminal,
    error: :terminal,
    rows: 24,
    columns: 80,
    input_permit: exec.any_input(),
  }

  :started(child) = exec.start(command, options) else panic("it didn't start")
  child
}

fn press(child: exec.Child, keys: Str) {
  terminal = Exec.stream(child, :input) else panic("it has no terminal")
  terminal.add(keys.bytes)
}

fn expect_exit(child: exec.Child, code: Int) {
  terminal = Exec.stream(child, :input) else panic("it has no terminal")

  // Read to the end, since it can't end while the terminal's buffer is full.
  while (tasks.limit_waits(10s, () => terminal.next()) catch _ { none }) is not none {}
  if not (exec.wait_for_end(child) is :exited(ended) and ended == code) {
    panic("it didn't exit with {code}")
  }
}

// Quits a chase that's under way.
fn quit(child: exec.Child) {
  press(child, "\x1bqq")
  expect_exit(child, 0)
}

fn play_a_long_chase(program: exec.Command) {
  child = start(program)
  var screen = tui.Pane.new(80, 24, 0)
  wait_for(child, edit screen, "Cast anywhere")
  press(child, "fish\r")
  wait_for(child, edit screen, "FISH lands")

  // Nothing is one letter from lynx, so this chase is long and its hiding places stay many.
  press(child, "\t")
  for batch in 1..=25 {
    press(child, "lynx\r".repeat(20))
    wait_for(child, edit screen, "{1 + 20 * batch} #LYNX")
  }

  wait_for(child, edit screen, "hiding places ─")

  // The wheel goes back three casts from the eleven that are shown.
  press(child, "\x1b[<64;10;12M")
  wait_for(child, edit screen, "488  LYNX")

  // A click closes the question, so the next G is only a letter.
  press(child, "\x1bg\x1b[<0;1;1Mg")
  wait_for(child, edit screen, "G _ _ _")
  press(child, "\x1bgg")
  wait_for(child, edit screen, "Loki's route")
  press(child, "\x1bq")
  expect_exit(child, 0)
}

// With seed 0, these clear the first three reaches in 36 casts.
const reaches = [
  "arms eons prey hasp jape jade doze oozy",
  "poor knit many temp lurk hiss buys jade gala gall",
  "grit sect whom gaol haul gals jade vape ease data hazy halo jack eave give jive jibe vibe",
]

// Spends all 90 casts that a hunt can have, and is killed before the last of them. That one is
// refused at first, since the file has changed.
fn play_the_longest_hunt(command: exec.Command, file: Path) {
  first = start(command)
  var screen = tui.Pane.new(80, 24, 0)
  wait_for(first, edit screen, "30 casts left")
  for nets in reaches { press(first, nets.replace(" ", "\r") + "\r ") }
  wait_for(first, edit screen, "The Falls")

  rival = start(command)
  expect_exit(rival, 1)

  press(first, "lynx\r".repeat(53))
  wait_for(first, edit screen, " 1 cast left")
  _ = Exec.signal(first, :kill, false)
  _ = exec.wait_for_end(first)

  second = start(command)
  screen = tui.Pane.new(80, 24, 0)
  wait_for(second, edit screen, "53 #LYNX")

  saved = io.read(file)
  io.save(file, "hello")
  press(second, "lynx\r")
  wait_for(second, edit screen, "The save file has changed.")
  if io.read_text(file) != "hello" { panic("the changed file was overwritten") }

  io.save(file, saved)
  press(second, "lynx\r")
  wait_for(second, edit screen, "Pool 8 + Reeds 10 + Rapids 18 + Falls 54 = 90 in all")
  wait_for(second, edit screen, "record: 3 reaches in 36 casts")
  press(second, "\x1bq")
  expect_exit(second, 0)
}

fn program_path() -> Setting { settings.text("PROGRAM") else panic("PROGRAM isn't set") }

fn hunt_on(file: Path) -> exec.Command {
  "{program_path()} --hunt --seed 0 --save {exec.any_argument(file)}"
}

// A symbolic link counts as the file that it leads to.
fn hunt_through_a_link(file: Path, link: Path) {
  first = start(hunt_on(file))
  var screen = tui.Pane.new(80, 24, 0)
  wait_for(first, edit screen, "30 casts left")
  press(first, "fish\r")
  wait_for(first, edit screen, "29 casts left")
  file_details.make_symlink(file, link)

  // This screen is wide, so that the message isn't wrapped.
  rival = start(hunt_on(link))
  screen = tui.Pane.new(1000, 24, 0)
  wait_for(rival, edit screen, "is in use by another hunt")
  expect_exit(rival, 1)
  quit(first)

  second = start(hunt_on(link))
  screen = tui.Pane.new(80, 24, 0)
  wait_for(second, edit screen, "29 casts left")
  press(second, "pike\r")
  wait_for(second, edit screen, "28 casts left")
  quit(second)
  _ = file_details.link_target(link) catch _ { panic("the link was replaced") }
  if io.exists("{link}.lock") { panic("the link has a lock of its own") }

  third = start(hunt_on(file))
  screen = tui.Pane.new(80, 24, 0)
  for text in ["1 #FISH", "2 #PIKE", "28 casts left"] { wait_for(third, edit screen, text) }
  quit(third)
}

fn main() {
  play_a_long_chase("{program_path()}")
  io.with_temp_folder(folder => {
    file: Path = "{folder}/hunt"
    play_the_longest_hunt(hunt_on(file), file)
    hunt_through_a_link("{folder}/linked", "{folder}/link")
  })
}
