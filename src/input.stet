// What each key, paste and mouse event does.
part input_proofs

import extra/term_ui as ui
import extra/tui { Event, Key }
import ./app { App, Menu }
import ./scroll { Scroll, Scrolls }
import ./word { Word }

// How far a page key and a notch of the wheel scroll, unless the panel has fewer rows than this.
const page_rows = 4
const wheel_rows = 3

// Handles each key and paste.
pub fn listen_to_keys(edit state: App, edit scrolls: Scrolls) {
  ui.intercept_keys(event => {
    // This comes first, so that a key which closes the menu doesn't scroll as well.
    has_scrolled = state.menu is :closed and scroll_by_key(state, edit scrolls, event)
    handle(edit state, event) or has_scrolled
  })
}

// Handles the mouse over the element that encloses this call, and any key that the library doesn't
// know. `listen_to_keys` gets neither.
pub fn listen_to_mouse(edit state: App) {
  ui.on_event(event => event is :mouse(_) | :unknown(_) and handle(edit state, event))
}

// Has the wheel move this Scroll, while it's over the element that encloses this call.
pub fn listen_to_wheel(state: App, edit scroll: Scroll) {
  ui.on_event(event => state.menu is :closed and scroll_by_wheel(edit scroll, event))
}

// Returns whether the event was a key that scrolls.
fn scroll_by_key(state: App, edit scrolls: Scrolls, event: Event) -> Bool {
  :key(key, :plain) = event else return false
  match key {
    :up => scrolls.log.move(-1)
    :down => scrolls.log.move(1)
    :page_up => scrolls.side.move(-page_rows)
    :page_down => scrolls.side.move(page_rows)
    :enter if state.chase().outcome is :under_way => scrolls.log = Scroll.at_end()
    else => return false
  }

  true
}

// Returns whether the event was a notch of the wheel.
fn scroll_by_wheel(edit scroll: Scroll, event: Event) -> Bool {
  :mouse(mouse) = event else return false
  match mouse.act {
    :scroll_up => scroll.move(-wheel_rows)
    :scroll_down => scroll.move(wheel_rows)
    else => return false
  }

  true
}

// Does all that an event does, apart from scrolling. Returns whether it took the event.
fn handle(edit state: App, event: Event) -> Bool {
  spec was = old state
  spec was_under_way = was.chase().outcome is :under_way
  spec is_g = event is :key(:char('g' | 'G'), :plain)
  spec is_q = event is :key(:char('q' | 'Q'), :plain)

  claim if press never called { state.has_same_game(was) }
  claim if was_under_way { state.chase().continues(was.chase()) }

  // A chase that's under way is given up, or quit, only by the answer to that question.
  claim if was_under_way {
    (state.chase().outcome is :given_up)
      == (was.menu is :asking_to_give_up and is_g and state.refusal is not some(:not_saved(_)))
  }

  claim (ui.quit called)
    == (is_q and (was.menu is :asking_to_quit or (was.menu is :open and not was_under_way)))

  // Only G or Q in the menu asks. Any other key, known or not, closes the menu or the question, as
  // does a paste or the press of a button. Nothing else does.
  spec is_press = event is :mouse(mouse) and mouse.act is :press(_)
  claim if was.menu is not :closed and (is_press or event is :paste(_) | :unknown(_)) {
    result and state.menu is :closed
  } else if event is not :key(_, _) or event is :key(:char('c'), :ctrl) {
    not result and identical(state, was)
  } else if was.menu is :closed {
    state.menu == if event is :key(:escape, :plain) { Menu.open } else { Menu.closed }
  } else if was.menu is :open and was_under_way and (is_g or is_q) {
    state.menu == if is_g { Menu.asking_to_give_up } else { Menu.asking_to_quit }
  } else {
    state.menu is :closed
  }

  // Unless it gives up, a key in the menu leaves the game and the prompt alone, and isn't passed
  // on.
  claim if was.menu is not :closed and not (was.menu is :asking_to_give_up and is_g) {
    state.has_same_game(was) and state.typed == was.typed and (result or state.menu == was.menu)
  }

  match event {
    :key(key, :plain) => press(edit state, key)
    // Some terminals send Backspace as Ctrl-H.
    :key(:char('h'), :ctrl) => press(edit state, :backspace)
    :key(:char('c'), :ctrl) => false  // It's left to interrupt the program.
    :key(_, _) | :unknown(_) | :paste(_) => close_menu(edit state)
    :mouse(click) if click.act is :press(_) => close_menu(edit state)
    else => false
  }
}

// Returns whether the menu or a question was open.
fn close_menu(edit state: App) -> Bool { replace(edit state.menu, :closed) is not :closed }

// Returns whether it took the key.
fn press(edit state: App, key: Key) -> Bool {
  spec was = old state
  spec was_under_way = was.chase().outcome is :under_way

  // Only three keys touch the game: Enter, G when asked, and Space once the chase is over.
  claim if key is :enter and was_under_way and was.menu is :closed {
    state.has_entered_word(was)
  } else if key is :char('g' | 'G') and was_under_way and was.menu is :asking_to_give_up {
    state.has_played(was, :give_up)
  } else if key is :char(' ') and not was_under_way and was.menu is :closed {
    state.has_played(was, :go_on)
  } else {
    state.has_same_game(was)
  }

  if state.menu is not :closed {
    press_in_menu(edit state, key)
    return true
  }

  is_under_way = state.chase().outcome is :under_way
  match key {
    :char(letter) if is_under_way => state.type_letter(letter)
    :tab if is_under_way => state.shows_hiding_places = not state.shows_hiding_places
    :backspace if is_under_way => state.erase_letter()
    :enter if is_under_way => state.cast_typed_word()
    // This isn't Enter or a letter, so that someone who types ahead doesn't miss the route.
    :char(' ') if not is_under_way => state.go_on()
    :escape => state.menu = :open
    else => return false
  }

  true
}

// Any key that has no job here closes the menu.
fn press_in_menu(edit state: App, key: Key) {
  is_under_way = state.chase().outcome is :under_way
  match (replace(edit state.menu, :closed), key) {
    (:open, :char('g' | 'G')) if is_under_way => state.menu = :asking_to_give_up
    (:open, :char('q' | 'Q')) if is_under_way => state.menu = :asking_to_quit
    (:asking_to_give_up, :char('g' | 'G')) if is_under_way => state.give_up()
    (:open | :asking_to_quit, :char('q' | 'Q')) => ui.quit()
    else => {}
  }
}
