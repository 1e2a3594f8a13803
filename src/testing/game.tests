// Lets a test play the game by its keys. A Session runs the view with no terminal.
import random
import extra/term_ui as ui
import extra/tui { Frame }
import ../app { App, app_in_chase }
import ../chase { Chase }
import ../hunt { History, Hunt }
import ../look { capitals }
import ../mode { Saves }
import ../rules { Rules }
import ../saved_hunt
import ../scroll { Scrolls }
import ../view
import ./chases { from_maps, sensible_net }
import ./hunts { seeded }
import ./keys { casting }

pub data FakeSaves { contents: List<u8> = [], is_broken: Bool = false, has_changed: Bool = false }

FakeSaves is Saves {
  fn save(edit self, history: History) -> Saves.save {
    if @is_broken { return :not_saved(:save_failed) }
    if @has_changed { return :not_saved(:file_changed) }
    @contents = saved_hunt.encode(history)
    :saved
  }
}

pub data Game {
  state: App,
  session: ui.Session,
  scrolls: Scrolls = Scrolls {},
  saves: FakeSaves = FakeSaves {},
}

pub fn Game.new(size: (Int, Int) = (80, 24), seed: Int = 5) -> Game {
  Game { state: App.new(seed), session: ui.Session.new(size) }
}

pub fn Game.hunting(size: (Int, Int) = (80, 24), seed: Int = from_maps) -> Game {
  Game { state: App.hunting(seeded(seed)), session: ui.Session.new(size) }
}

// Begins the seed's chase under these rules.
pub fn Game.with_rules(rules: Rules, size: (Int, Int) = (80, 24), seed: Int = 5) -> Game {
  var rng = random.new(seed)
  Game { state: app_in_chase(Chase.begin(edit rng, rules), seed), session: ui.Session.new(size) }
}

// Types the keys, and returns the screen with its styles and cursor.
pub fn Game.frame_after(edit self, keys: Str) -> Frame {
  @session.send_keys(keys, uses_alt: false)
  edit state = @state
  edit scrolls = @scrolls
  with Saves = edit @saves {
    @session.render((edit provider) => with ui.View = edit provider {
      view.show(edit state, edit scrolls)
    })
  }
}

// Types the keys, and returns the text on the screen.
pub fn Game.press(edit self, keys: Str) -> Text { @frame_after(keys).text() }

pub data Turn { net: Text, frame: Frame }

// Casts until Loki is caught, and returns each net with the screen that followed it.
pub fn Game.winning_turns(edit self) -> List<Turn> {
  var rng = random.new(1), turns = List<Turn>()
  while @state.chase().outcome is :under_way {
    net = capitals(sensible_net(@state.chase(), edit rng))
    turns.push(Turn { net, frame: @frame_after(casting(net)) })

    // If the keys stopped casting, `sensible_net` would never reach its limit.
    expect @state.chase().clues.size >= turns.size
  }

  turns
}

// Casts until Loki is caught, and returns the screen.
pub fn Game.win(edit self) -> Text {
  _ = @winning_turns()
  @press("")
}

pub fn Game.hunt(self) -> Hunt {
  :hunt(current) = @state.mode else panic("it's a single chase")
  current
}

pub fn Game.route(self) -> List<Text> {
  (@state.chase().revealed_route() else panic("the chase isn't over")).map(place => capitals(place))
}

// Types the keys in a new single chase, and returns the text on the screen.
pub fn screen_after(keys: Str) -> Text {
  var game = Game.new()
  game.press(keys)
}
