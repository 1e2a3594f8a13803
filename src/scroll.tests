// A short window hides nothing: scrolling through a panel shows all that a tall window does.
import server/scenarios
import ./look { capitals }
import ./testing/chases { from_maps }
import ./testing/game { Game }
import ./testing/hunts { eight_cast_catch }
import ./testing/keys { down, escape, page_down, page_up, up, wheel_down, wheel_up }
import ./testing/machine { on_a_machine, press, quit, start }
import ./testing/screens { Panel, border, panel_rows, panel_words, places_shown, unwrapped }
import ./testing/situations { Situation, windows }

// Leaves out the log's heading, which may give way.
fn content_rows(screen: Str, panel: Panel) -> List<Text> {
  panel_rows(screen, panel).filter(row => not row.starts_with("net   he"))
}

// Gives the input until the screen stops changing, and returns every row that the panel showed.
fn scroll_through(edit game: Game, panel: Panel, input: Str) -> Set<Text> {
  var seen = Set<Text>(), screen = game.press("")
  loop {
    seen.extend(content_rows(screen, panel))
    next = game.press(input)
    if next == screen { return seen }
    screen = next
  }
}

fn words_in(rows: Set<Text>) -> Set<Text> {
  Set.of(rows.keys().join(" ").words().map(entry => "{entry}"))
}

// Goes to one end of the panel and then to the other, and expects each way to show just the rows
// that a tall window does. Returns those.
fn expect_all_rows(start: Game, size: (Int, Int), panel: Panel) -> Set<Text> {
  (back, forward) = if panel is :log { (up, down) } else { (page_up, page_down) }
  var game = copy start
  game.session.resize((size.0, 400))
  whole = Set.of(content_rows(game.press(""), panel))
  game.session.resize(size)

  // The side panel has to be at its top already.
  if panel is :log { _ = scroll_through(edit game, panel, back) }
  for input in [forward, back] { expect scroll_through(edit game, panel, input) == whole }
  whole
}

// Returns some words that the side panel must have, going by the game's state.
fn side_panel_needs(game: Game) -> List<Text> {
  if game.state.chase().outcome is not :under_way {
    game.route()
  } else if game.state.shows_hiding_places {
    game.state.chase().hiding_places.map(place => capitals(place))
  } else {
    "Loki is a salmon, hiding at a four-letter word. Type Drive him!".words()
      .map(entry => "{entry}")
  }
}

test "in any situation and any large enough window, the keys reach every row of both panels" {
  set_time_limit(120s)
  var game = each(Situation.all).game()
  expect unwrapped(panel_rows(game.press(""), :log)[0]) == "net he was changed"

  nets = game.state.chase().clues.map(clue => capitals(clue.net))
  for size in windows {
    log = words_in(expect_all_rows(game, size, :log))
    for at, net in nets {
      expect log.has("#{net}") or (at < nets.size - 1 and log.has(net))
    }

    expect words_in(expect_all_rows(game, size, :side)).has_all(Set.of(side_panel_needs(game)))
  }
}

// The columns tried are each panel's borders, its first column, its middle and its scrollbar.
test "wherever the pointer is, a notch moves that panel three rows, or as many as it shows" {
  set_time_limit(120s)
  size = each(windows)
  var game = Game.new((size.0, 400), seed: 0)
  tall = game.press("LYNX\r".repeat(20) + "\t")
  game.session.resize(size)
  start = game.press(up.repeat(20))
  borders = [border(start, :log), border(start, :side)]
  wholes = [content_rows(tall, :log), content_rows(tall, :side)]
  columns =
    borders.flat_map(edge => [edge.left, edge.left + 1, edge.left + 15, edge.right - 1, edge.right])
  for column in Set.of(columns) {
    for row in 0..size.1 {
      moved = game.press(wheel_down((column, row)))
      for at, panel in Panel.all {
        shown = content_rows(start, panel).size
        top = if borders[at].encloses((column, row)) { min(3, shown) } else { 0 }
        expect content_rows(moved, panel) == wholes[at][top..top + shown]
      }

      expect game.press(wheel_up((column, row))) == start
    }
  }
}

test "the smallest tall window shows the newest cast, and the arrows reach the others" {
  var game = Game.hunting((40, 12), seed: 0)
  expect game.press("FISH\rPIKE\rBOLD\r").contains("3 #BOLD")
  for key in [up, down] {
    expect words_in(scroll_through(edit game, :log, key))
      .has_all(Set.of(["#FISH", "#PIKE", "#BOLD"]))
  }
}

test "the wheel shows every hiding place in the smallest tall window" {
  var game = Game.new((40, 12), seed: 0)
  _ = game.press("FISH\r\t")
  for notch in [wheel_down((20, 5)), wheel_up((20, 5))] {
    seen = words_in(scroll_through(edit game, :side, notch))
    expect seen.size == 1085 and seen.has("DAME")
  }
}

test "the wheel shows all seven casts in a short log" {
  var game = Game.new((40, 14), seed: 0)
  nets = eight_cast_catch.upper_ascii().words().map(net => "{net}")[..7]
  _ = game.press(nets.join("\r") + "\r")
  for notch in [wheel_up((20, 3)), wheel_down((20, 3))] {
    seen = words_in(scroll_through(edit game, :log, notch))
    expect nets.all(net => seen.has(net) or seen.has("#{net}"))
  }
}

test "the hiding places keep their row through a larger window, and go to the top after a cast" {
  var game = Game.new(seed: 0)
  expect panel_words(game.press("FISH\r\t{page_down}{page_down}"), :side)[0] == "BOON"
  game.session.resize((200, 120))
  expect panel_words(game.press(""), :side)[0] == "AKIN"
  game.session.resize((80, 24))
  expect panel_words(game.press(""), :side)[0] == "BOON"

  after = game.press("PIKE\r")
  expect after.contains(" 252 hiding places ") and panel_words(after, :side)[0] == "BABE"
}

// Returns the numbers of the casts that are in view.
fn casts_shown(screen: Str) -> List<Int> {
  content_rows(screen, :log).filter_map(row => row.cut(' ').0.to_int())
}

test "Enter brings the newest casts into view, even if the word is refused" {
  var game = Game.new(seed: 0)
  scrolled = game.press("LYNX\r".repeat(20) + up.repeat(20))
  expect casts_shown(scrolled) == List.filled_by(11, at => 1 + at)

  refused = game.press("QZXJ\r")
  expect refused.contains("QZXJ isn't in this river")
  expect casts_shown(refused) == List.filled_by(11, at => 10 + at)
}

test "once the chase is over, Enter leaves the log where it was scrolled to" {
  var game = Game.new(seed: 0)
  scrolled = game.press("LYNX\r".repeat(20) + "{escape}gg" + up.repeat(20))
  expect casts_shown(scrolled)[0] == 1 and game.press("\r") == scrolled
}

test "the real program keeps a panel's row while the window is too small" with scenarios {
  on_a_machine(() => {
    app = start("--seed 0")
    _ = press(app, "FISH\r\t{page_down}{page_down}", "BOON")
    app.resize(39, 24)
    _ = press(app, "", "Too small")
    app.resize(80, 24)
    expect panel_words(press(app, "", "Esc menu"), :side)[0] == "BOON"
    quit(app)
  })
}

test "the arrows and the page keys scroll both ways" {
  var game = Game.new()
  screen = game.press("fish\r" + "lynx\r".repeat(20) + "\t")
  expect game.press(up) != screen and game.press(down) == screen
  expect game.press(page_down) != screen and game.press(page_up) == screen
}

test "the casts can be scrolled back, and a new one comes into view" {
  var game = Game.new()
  expect not game.press("fish\r" + "lynx\r".repeat(20)).contains("1  FISH")
  expect game.press(up.repeat(20)).contains("1  FISH")
  expect game.press("onyx\r").contains("22 #ONYX")
}

test "a long route can be scrolled to its end" {
  var game = Game.new()
  screen = game.press("lynx\r".repeat(120) + "{escape}gg")
  route = game.route()
  expect places_shown(screen)[..5] == route[..5] and places_shown(screen).size < 121
  expect places_shown(game.press(page_down.repeat(10))).last_items(5) == route[116..]
}

test "scrolling reaches every hiding place" {
  var game = Game.new(), seen = Set.of(places_shown(game.press("fish\r\t")))
  expect seen.size < game.state.chase().hiding_places.size
  for _ in 0..40 { seen.extend(places_shown(game.press(page_down))) }
  expect seen.keys() == game.state.chase().hiding_places.map(place => capitals(place))
}

test "paging down a short window's hiding places shows the true one" {
  var game = Game.new((80, 10), seed: from_maps)
  var seen = Set.of(places_shown(game.press("fish\rpike\r\t")))
  for _ in 0..40 { seen.extend(places_shown(game.press(page_down))) }
  _ = game.press("{escape}gg")
  expect game.route()[2] == "NAGS" and seen.has("NAGS")
}
