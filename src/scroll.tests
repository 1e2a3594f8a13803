// A short window hides nothing: scrolling through a panel shows all that a tall window does.
import server/scenarios
import ./look { capitals }
import ./testing/chases { from_fell, from_maps }
import ./testing/game { Game }
import ./testing/hunts { eight_cast_catch }
import ./testing/keys { down, escape, page_down, page_up, up, wheel_down, wheel_up }
import ./testing/machine { on_a_machine, press, quit, start }
import ./testing/screens { Panel, border, panel_rows, panel_words, places_shown, unwrapped }
import ./testing/situations { Situation, windows }

// Leaves out the log's heading, which may give way.
fn content_rows(screen: Str, panel: Panel) -> List<Text> {
  panel_rows(screen, panel).filter(row => not row.starts_with("net   he"))
}

// Gives the input until the screen stops changing, and returns every row that the panel showed.
fn scroll_through(edit game: Game, panel: Panel, input: Str) -> Set<Text> {
  var seen = Set<Text>(), screen = game.press("")
  loop {
    seen.extend(content_rows(screen, panel))
    next = game.press(input)
    if next == screen { return seen }
    screen = next
  }
}

fn words_in(rows: Set<Text>) -> Set<Text> {
  Set.of(rows.keys().join(" ").words().map(entry => "{entry}"))
}

// Goes to one end of the panel and then to the other, and expects each way to show just the rows
// that a tall window does. Returns those.
fn expect_all_rows(start: Game, size: (Int, Int), panel: Panel) -> Set<Text> {
  (back, forward) = if panel is :log { (up, down) } else { (page_up, page_down) }
  var game = copy start
  game.session.resize((size.0, 400))
  whole = Set.of(content_rows(game.press(""), panel))
  expect not whole.is_empty()

  game.session.resize(size)

  // The side panel has to be at its top already.
  if panel is :log { _ = scroll_through(edit game, panel, back) }
  for input in [forward, back] { expect scroll_through(edit game, panel, input) == whole }
  whole
}

// With the seed `from_fell`, the first of these leaves a packed list of hiding places, and the
// second a short one that has their ways out.
const early_casts = "ills\regos\ryurt\rneap\r"
const close_casts = "{early_casts}seed\r"

const late_casts = "{early_casts}jape\rblab\rreef\rbeef\rbeen\r"

test "paging either way skips nothing in the rules, the hiding places or the route" {
  set_time_limit(120s)
  keys =
    each("", "{early_casts}\t", "{close_casts}\t", "{late_casts}{late_casts}{late_casts}\x1bgg")

  // These start at the shortest window that the game allows, in each layout.
  size = each((80, each(9..=13)), (40, each(12..=18)))
  var game = Game.new((size.0, 120), seed: from_fell)
  _ = game.press(keys)
  expect words_in(expect_all_rows(game, size, :side)).size > 10
}

test "the arrows skip none of the casts" {
  size = each((80, 9), (80, 12), (40, 13), (40, 18))
  var game = Game.new((size.0, 120), seed: from_fell)
  expect unwrapped(panel_rows(game.press(late_casts), :log)[0]) == "net he was changed"
  whole = words_in(expect_all_rows(game, size, :log))
  expect whole.has("ILLS") and whole.has("#BEEN")
}

test "the smallest tall window shows the newest cast, and the arrows reach the others" {
  var game = Game.hunting((40, 12), seed: 0)
  expect game.press("FISH\rPIKE\rBOLD\r").contains("3 #BOLD")
  for key in [up, down] {
    expect words_in(scroll_through(edit game, :log, key))
      .has_all(Set.of(["#FISH", "#PIKE", "#BOLD"]))
  }
}

test "in any situation and any large enough window, the keys reach every row of both panels" {
  set_time_limit(120s)
  game = each(Situation.all).game()
  for size in windows {
    for panel in Panel.all { _ = expect_all_rows(game, size, panel) }
  }
}

test "the wheel shows every hiding place in the smallest tall window" {
  var game = Game.new((40, 12), seed: 0)
  _ = game.press("FISH\r\t")
  for notch in [wheel_down((20, 5)), wheel_up((20, 5))] {
    seen = words_in(scroll_through(edit game, :side, notch))
    expect seen.size == 1085 and seen.has("DAME")
  }
}

test "the wheel shows all seven casts in a short log" {
  var game = Game.new((40, 14), seed: 0)
  nets = eight_cast_catch.upper_ascii().words().map(net => "{net}")[..7]
  _ = game.press(nets.join("\r") + "\r")
  for notch in [wheel_up((20, 3)), wheel_down((20, 3))] {
    seen = words_in(scroll_through(edit game, :log, notch))
    expect nets.all(net => seen.has(net) or seen.has("#{net}"))
  }
}

// The columns tried are each panel's borders, its first column, its middle and its scrollbar.
test "wherever the pointer is, a notch moves that panel three rows, or as many as it shows" {
  set_time_limit(120s)
  size = each(windows)
  var game = Game.new((size.0, 400), seed: 0)
  tall = game.press("LYNX\r".repeat(20) + "\t")
  game.session.resize(size)
  start = game.press(up.repeat(20))
  borders = [border(start, :log), border(start, :side)]
  wholes = [content_rows(tall, :log), content_rows(tall, :side)]
  columns =
    borders.flat_map(edge => [edge.left, edge.left + 1, edge.left + 15, edge.right - 1, edge.right])
  for column in Set.of(columns) {
    for row in 0..size.1 {
      moved = game.press(wheel_down((column, row)))
      for at, panel in Panel.all {
        shown = content_rows(start, panel).size
        top = if borders[at].encloses((column, row)) { min(3, shown) } else { 0 }
        expect content_rows(moved, panel) == wholes[at][top..top + shown]
      }

      expect game.press(wheel_up((column, row))) == start
    }
  }
}

test "the hiding places keep their row through a larger window, and go to the top after a cast" {
  var game = Game.new(seed: 0)
  expect panel_words(game.press("FISH\r\t{page_down}{page_down}"), :side)[0] == "BOON"
  game.session.resize((200, 120))
  expect panel_words(game.press(""), :side)[0] == "AKIN"
  game.session.resize((80, 24))
  expect panel_words(game.press(""), :side)[0] == "BOON"

  after = game.press("PIKE\r")
  expect after.contains(" 252 hiding places ") and panel_words(after, :side)[0] == "BABE"
}

// Returns the numbers of the casts that are in view.
fn casts_shown(screen: Str) -> List<Int> {
  content_rows(screen, :log).filter_map(row => row.cut(' ').0.to_int())
}

test "Enter brings the newest casts into view, even if the word is refused" {
  var game = Game.new(seed: 0)
  scrolled = game.press("LYNX\r".repeat(20) + up.repeat(20))
  expect casts_shown(scrolled) == List.filled_by(11, at => 1 + at)

  refused = game.press("QZXJ\r")
  expect refused.contains("QZXJ isn't in this river")
  expect casts_shown(refused) == List.filled_by(11, at => 10 + at)
}

test "once the chase is over, Enter leaves the log where it was scrolled to" {
  var game = Game.new(seed: 0)
  scrolled = game.press("LYNX\r".repeat(20) + "{escape}gg" + up.repeat(20))
  expect casts_shown(scrolled)[0] == 1 and game.press("\r") == scrolled
}

test "the real program keeps a panel's row while the window is too small" with scenarios {
  on_a_machine(() => {
    app = start("--seed 0")
    _ = press(app, "FISH\r\t{page_down}{page_down}", "BOON")
    app.resize(39, 24)
    _ = press(app, "", "Too small")
    app.resize(80, 24)
    expect panel_words(press(app, "", "Esc menu"), :side)[0] == "BOON"
    quit(app)
  })
}

test "the arrows and the page keys scroll both ways" {
  var game = Game.new()
  screen = game.press("fish\r" + "lynx\r".repeat(20) + "\t")
  expect game.press(up) != screen and game.press(down) == screen
  expect game.press(page_down) != screen and game.press(page_up) == screen
}

test "the casts can be scrolled back, and a new one comes into view" {
  var game = Game.new()
  expect not game.press("fish\r" + "lynx\r".repeat(20)).contains("1  FISH")
  expect game.press(up.repeat(20)).contains("1  FISH")
  expect game.press("onyx\r").contains("22 #ONYX")
}

test "a long route can be scrolled to its end" {
  var game = Game.new()
  screen = game.press("lynx\r".repeat(120) + "{escape}gg")
  route = game.route()
  expect places_shown(screen)[..5] == route[..5] and places_shown(screen).size < 121
  expect places_shown(game.press(page_down.repeat(10))).last_items(5) == route[116..]
}

test "scrolling reaches every hiding place" {
  var game = Game.new(), seen = Set.of(places_shown(game.press("fish\r\t")))
  expect seen.size < game.state.chase().hiding_places.size
  for _ in 0..40 { seen.extend(places_shown(game.press(page_down))) }
  expect seen.keys() == game.state.chase().hiding_places.map(place => capitals(place))
}

test "paging down a short window's hiding places shows the true one" {
  var game = Game.new((80, 10), seed: from_maps)
  var seen = Set.of(places_shown(game.press("fish\rpike\r\t")))
  for _ in 0..40 { seen.extend(places_shown(game.press(page_down))) }
  _ = game.press("{escape}gg")
  expect game.route()[2] == "NAGS" and seen.has("NAGS")
}
