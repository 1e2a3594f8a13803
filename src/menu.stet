// The menu that Esc opens, and the two questions that it asks.
import extra/term_ui as ui
import ./app { App }
import ./chase { Chase }
import ./look { run }

pub const width = 38

pub fn show(state: App) {
  claim Chase.give_up never called and Chase.let_escape never called and Chase.cast never called
  claim ui.quit never called

  match state.menu {
    :closed => {}
    :open => box("On the bank", () => {
      if state.chase().outcome is :under_way { item("G", "give up, and see his route") }
      item("Q", "quit")
      item("Esc", "back to the river")
    })
    :asking_to_give_up =>
      question("Give up?", "G", "give up", state, in_a_hunt: "You'll lose the whole hunt.")
    :asking_to_quit =>
      question("Quit?", "Q", "quit", state, in_a_hunt: "The hunt is kept for next time.")
  }
}

fn question(title: Str, key: Str, action: Str, state: App, in_a_hunt: Str) {
  box(title, () => {
    ui.styled_text([run("Press "), run(key, look.strong), run(" again to {action}.")])
    if state.mode is :hunt(_) { ui.text(in_a_hunt) }
    ui.text("Any other key goes back.", style: look.faint)
  })
}

fn box(title: Str, children: fn()) {
  ui.panel(title, padding: (1, 0), border_style: ui.theme().focus, children)
}

fn item(key: Str, action: Str) {
  ui.styled_text([run(key.pad_end(5), look.strong), run(action)], wraps: false)
}
