// How the screen is laid out, and what each key does.
import extra/term_ui as ui
import extra/tui { Event, Key, Run }
import ./app { App, Menu }
import ./cast_log
import ./chase { Chase, Clue }
import ./hunt_text
import ./look { capitals, casts, run }
import ./rules { Rules }
import ./scene
import ./scroll { Scroll, Scrolls }
import ./side_panel
import ./window
import ./word { Word }

const log_width = 31
const menu_width = 38

// The news has at least this many rows, so that the panels seldom change their height.
const min_news_rows = 2

// The picture of the river is left out if the panels would have fewer rows than this.
const min_panel_rows = 12

pub fn show(edit state: App, edit scrolls: Scrolls) {
  // Drawing changes nothing, and no key undoes a chase that's under way.
  claim if handle never called { identical(state, old state) }
  claim if (old state).chase().outcome is :under_way {
    state.chase().continues((old state).chase())
  }

  window.if_large_enough(() => show_game(edit state, edit scrolls))
}

// The menu isn't a `ui.dialog`, since that would hide from us the clicks outside it.
fn show_game(edit state: App, edit scrolls: Scrolls) {
  ui.intercept_keys(event => handle(edit state, edit scrolls.log, event))
  listen_to_mouse(edit state, edit scrolls.log)

  is_in_menu = state.menu is not :closed
  ui.column(height: :fill, style: if is_in_menu { look.faint } else { look.plain }, () => {
    // Behind the menu, the wheel only scrolls a copy.
    var spare = copy scrolls
    if is_in_menu { draw(state, edit spare) } else { draw(state, edit scrolls) }
  })

  if is_in_menu {
    ui.overlay(:center, width: :fixed(menu_width), () => {
      listen_to_mouse(edit state, edit scrolls.log)
      draw_menu(state)
    })
  }
}

// Handles the mouse over the element that encloses this call, and any key that the library doesn't
// know. `intercept_keys` gets neither.
fn listen_to_mouse(edit state: App, edit log: Scroll) {
  ui.on_event(event => event is :mouse(_) | :unknown(_) and handle(edit state, edit log, event))
}

fn draw(state: App, edit scrolls: Scrolls) {
  // It doesn't find Loki by ending a copy of the chase, or by casting in one.
  claim Chase.give_up never called and Chase.let_escape never called and Chase.cast never called
  claim ui.quit never called

  match state.mode {
    :single(single) => title_line(single.best)
    :hunt(hunt) => hunt_text.title_line(hunt)
  }

  ui.with_size((columns, rows) => {
    if columns >= scene.min_width and rows >= scene.height + min_panel_rows {
      scene.show(state.chase())
    }

    if columns >= window.side_by_side_width {
      ui.row(height: :fill, () => panels(state, edit scrolls, :fixed(log_width)))
    } else {
      ui.column(height: :fill, () => panels(state, edit scrolls, :fill))
    }
  })

  ui.column(padding: (1, 0), () => ui.with_size(height: :fit, (columns, _) => {
    sentence = news(state)
    rows = max(tui.wrap(sentence, columns).size, min_news_rows)
    ui.column(height: :fixed(rows), () => ui.styled_text(sentence))
    if state.chase().outcome is :under_way { prompt(state.typed) }
    if state.mode is :hunt(hunt) and hunt.is_over() { ui.styled_text(hunt_text.tally(hunt)) }
    ui.styled_text(key_help(state, columns), wraps: false)
  }))
}

// Returns whether it took the event.
fn handle(edit state: App, edit log: Scroll, event: Event) -> Bool {
  spec was = old state
  spec was_under_way = was.chase().outcome is :under_way
  spec is_g = event is :key(:char('g' | 'G'), :plain)
  spec is_q = event is :key(:char('q' | 'Q'), :plain)

  claim if press never called { state.has_same_game(was) }
  claim if was_under_way { state.chase().continues(was.chase()) }

  // A chase that's under way is given up, or quit, only by the answer to that question.
  claim if was_under_way {
    (state.chase().outcome is :given_up)
      == (was.menu is :asking_to_give_up and is_g and state.refusal is not some(:not_saved(_)))
  }

  claim (ui.quit called)
    == (is_q and (was.menu is :asking_to_quit or (was.menu is :open and not was_under_way)))

  // Only G or Q in the menu asks. Any other key, known or not, closes the menu or the question, as
  // does a paste or the press of a button. Nothing else does.
  spec is_press = event is :mouse(mouse) and mouse.act is :press(_)
  claim if was.menu is not :closed and (is_press or event is :paste(_) | :unknown(_)) {
    result and state.menu is :closed
  } else if event is not :key(_, _) or event is :key(:char('c'), :ctrl) {
    not result and identical(state, was)
  } else if was.menu is :closed {
    state.menu == if event is :key(:escape, :plain) { Menu.open } else { Menu.closed }
  } else if was.menu is :open and was_under_way and (is_g or is_q) {
    state.menu == if is_g { Menu.asking_to_give_up } else { Menu.asking_to_quit }
  } else {
    state.menu is :closed
  }

  // Unless it gives up, a key in the menu leaves the game and the prompt alone, and isn't passed
  // on.
  claim if was.menu is not :closed and not (was.menu is :asking_to_give_up and is_g) {
    state.has_same_game(was) and state.typed == was.typed and (result or state.menu == was.menu)
  }

  match event {
    :key(key, :plain) => press(edit state, edit log, key)
    // Some terminals send Backspace as Ctrl-H.
    :key(:char('h'), :ctrl) => press(edit state, edit log, :backspace)
    :key(:char('c'), :ctrl) => false  // It's left to interrupt the program.
    :key(_, _) | :unknown(_) | :paste(_) => close_menu(edit state)
    :mouse(click) if click.act is :press(_) => close_menu(edit state)
    else => false
  }
}

// Returns whether the menu or a question was open.
fn close_menu(edit state: App) -> Bool { replace(edit state.menu, :closed) is not :closed }

// Returns whether it took the key. Page Up and Page Down are left for the side panel.
fn press(edit state: App, edit log: Scroll, key: Key) -> Bool {
  spec was = old state
  spec was_under_way = was.chase().outcome is :under_way

  // Only three keys touch the game: Enter, G when asked, and Space once the chase is over.
  claim if key is :enter and was_under_way and was.menu is :closed {
    state.has_entered_word(was)
  } else if key is :char('g' | 'G') and was_under_way and was.menu is :asking_to_give_up {
    state.has_played(was, :give_up)
  } else if key is :char(' ') and not was_under_way and was.menu is :closed {
    state.has_played(was, :go_on)
  } else {
    state.has_same_game(was)
  }

  if state.menu is not :closed {
    press_in_menu(edit state, key)
    return true
  }

  is_under_way = state.chase().outcome is :under_way
  match key {
    :char(letter) if is_under_way => state.type_letter(letter)
    :tab if is_under_way => state.shows_hiding_places = not state.shows_hiding_places
    :backspace if is_under_way => state.erase_letter()
    :enter if is_under_way => {
      state.cast_typed_word()
      log = Scroll.at_end()
    }

    // This isn't Enter or a letter, so that someone who types ahead doesn't miss the route.
    :char(' ') if not is_under_way => state.go_on()
    :up => log.move(-1)
    :down => log.move(1)
    :escape => state.menu = :open
    else => return false
  }

  true
}

// Any key that has no job here closes the menu.
fn press_in_menu(edit state: App, key: Key) {
  is_under_way = state.chase().outcome is :under_way
  match (replace(edit state.menu, :closed), key) {
    (:open, :char('g' | 'G')) if is_under_way => state.menu = :asking_to_give_up
    (:open, :char('q' | 'Q')) if is_under_way => state.menu = :asking_to_quit
    (:asking_to_give_up, :char('g' | 'G')) if is_under_way => state.give_up()
    (:open | :asking_to_quit, :char('q' | 'Q')) => ui.quit()
    else => {}
  }
}

fn draw_menu(state: App) {
  claim Chase.give_up never called and Chase.let_escape never called and Chase.cast never called
  claim ui.quit never called

  match state.menu {
    :closed => {}
    :open => box("On the bank", () => {
      if state.chase().outcome is :under_way { menu_item("G", "give up, and see his route") }
      menu_item("Q", "quit")
      menu_item("Esc", "back to the river")
    })
    :asking_to_give_up =>
      question("Give up?", "G", "give up", state, in_a_hunt: "You'll lose the whole hunt.")
    :asking_to_quit =>
      question("Quit?", "Q", "quit", state, in_a_hunt: "The hunt is kept for next time.")
  }
}

fn question(title: Str, key: Str, action: Str, state: App, in_a_hunt: Str) {
  box(title, () => {
    ui.styled_text([run("Press "), run(key, look.strong), run(" again to {action}.")])
    if state.mode is :hunt(_) { ui.text(in_a_hunt) }
    ui.text("Any other key goes back.", style: look.faint)
  })
}

fn box(title: Str, children: fn()) {
  ui.panel(title, padding: (1, 0), border_style: ui.theme().focus, children)
}

fn menu_item(key: Str, action: Str) {
  ui.styled_text([run(key.pad_end(5), look.strong), run(action)], wraps: false)
}

fn title_line(best: Size?) {
  ui.row(padding: (1, 0), () => {
    ui.label("NET THE SALMON WORD", style: look.salmon)
    ui.spacer()
    if best is some(count) { ui.label("best: {casts(count)}", style: look.faint) }
  })
}

fn panels(state: App, edit scrolls: Scrolls, width_of_log: ui.Length) {
  cast_log.show(state.chase(), edit scrolls.log, width_of_log)
  side_panel.show(state, edit scrolls.side)
}

// Says what has just happened.
fn news(state: App) -> List<Run> {
  if state.refusal is some(refusal) {
    (reason, rest) = match refusal {
      :wrong_length => ("A net needs four letters.", "Loki hasn't moved.")
      :unknown(net) => ("{capitals(net)} isn't in this river.", "Loki hasn't moved.")
      :not_saved(:save_failed) => ("The hunt couldn't be saved.", "Nothing has changed.")
      :not_saved(:file_changed) => ("The save file has changed.", "Quit, and start again.")
    }

    return [run(reason, look.warning), run(" {rest}")]
  }

  if state.chase().revealed_route() is some(route) {
    place = run(capitals(route[route.size - 1]), look.salmon)
    return if state.mode is :hunt(hunt) {
      hunt_text.ending(hunt, place)
    } else {
      ending(state.chase(), place)
    }
  }

  rules = state.chase().rules
  clue = state.chase().clues.last() else return [run("{opening(rules)} Cast anywhere to begin.")]
  describe(rules, clue)
}

table opening(rules: Rules) -> Str {
  :usual  => "Something silver turns in the water."
  :pool   => "Here a net within two letters frightens him."
  :reeds  => "Here he gets as far from your net as he can."
  :rapids => "Here only your last four nets stand."
  :falls  => "Here only a net right on him frightens him."
}

fn ending(current: Chase, place: Run) -> List<Run> {
  if current.outcome is :given_up {
    return [run("Loki laughs, and makes for the sea. He was at "), place, run(".")]
  }

  [
    run("Caught in {casts(current.clues.size)}! ", look.success),
    run("With no way out of "),
    place,
    run(", Loki leaps, and you have him by the tail."),
  ]
}

fn describe(rules: Rules, clue: Clue) -> List<Run> {
  net = run(capitals(clue.net), look.net)
  changed = clue.changed else panic("he moves in every turn until he's caught")
  letters = clue.distance.with_noun("letter", "letters")
  landing = if clue.distance == 0 {
    " lands right on him! He leaps clear and bolts"
  } else if rules.is_frightened(clue.distance) {
    " lands {letters} away. He bolts in fright"
  } else if rules.avoids_nets {
    " lands {letters} away. He slips on to avoid it"
  } else {
    " lands {letters} away. He slips on"
  }

  [net, run("{landing}, changing his "), run(look.ordinal(changed), look.salmon), run(" letter.")]
}

fn prompt(typed: Str) {
  ui.canvas(height: :fixed(1), (edit frame) => {
    label = "Cast a net at  "
    frame.put(0, 0, label, look.strong)
    for at, letter in typed.upper_ascii().pad_end(word.length, '_').char_list() {
      frame.put(label.size + 2 * at, 0, "{letter}", look.net)
    }

    frame.cursor = (label.size + 2 * typed.size, 0)
  })
}

// Returns the longest form of the help that fits. Each says what Esc does.
fn key_help(state: App, width: Size) -> List<Run> {
  scrolling = [("↑↓ PgUp PgDn", "scroll")]
  short = main_keys(state, "places")
  for keys in [main_keys(state, "hiding places") + scrolling, short + scrolling] {
    if tui.row_width(key_list(keys)) <= width { return key_list(keys) }
  }

  key_list(short)
}

// `places` is what to call the hiding places.
fn main_keys(state: App, places: Str) -> List<(Str, Str)> {
  var keys = List<(Str, Str)>()
  if state.chase().outcome is :under_way {
    keys.push(("Enter", "cast"))
    keys.push(("Tab", if state.shows_hiding_places { "rules" } else { places }))
  } else if state.mode is :hunt(hunt) {
    keys.push(("Space", if hunt.is_over() { "new hunt" } else { "next reach" }))
  } else {
    keys.push(("Space", "new chase"))
  }

  keys.push(("Esc", "menu"))
  keys
}

fn key_list(keys: [(Str, Str)]) -> List<Run> {
  var runs =
    keys.flat_map(((key, action)) => [run(key, look.strong), run(" {action}   ", look.faint)])
  tui.trim_row_end(edit runs)
  runs
}

// Nothing calls this. It's here to prove that typing any word in the list, and then Enter, casts
// it, unless a hunt can't be saved.
pub fn casts_what_is_typed(edit state: App, edit log: Scroll, net: Word) -> ProofOnly<Bool> {
  require state.chase().outcome is :under_way and state.menu is :closed and state.typed.is_empty()
  require state.chase().words.has(net)

  claim result

  spec before = state
  _ = press(edit state, edit log, :char(Char(net.letters[0])))
  _ = press(edit state, edit log, :char(Char(net.letters[1])))
  _ = press(edit state, edit log, :char(Char(net.letters[2])))
  _ = press(edit state, edit log, :char(Char(net.letters[3])))
  _ = press(edit state, edit log, :enter)
  proof_only(state.has_played(before, :cast(net)))
}

// Nothing calls this either. It proves that typing any other letters, however few or many, and then
// Enter, costs nothing.
pub fn refuses_what_is_mistyped(edit state: App, edit log: Scroll, letters: [u8]) {
  require state.chase().outcome is :under_way and state.menu is :closed and state.typed.is_empty()
  require every letter in letters { letter is 'a'..='z' | 'A'..='Z' }
  proved require every net in state.chase().words {
    not net.is_spelled(letters.map(letter => letter.lower_ascii()))
  }

  claim state.has_same_game(old state) and state.refusal is not none

  for at, letter in letters {
    invariant state.has_same_game(old state) and state.menu is :closed
    invariant if at <= 4 {
      state.typed.bytes == letters[..at].map(letter => letter.lower_ascii())
    } else {
      state.typed.size > 4
    }

    _ = press(edit state, edit log, :char(Char(letter)))
  }

  _ = press(edit state, edit log, :enter)
}
