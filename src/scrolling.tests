// A short window hides nothing: scrolling through a panel shows all that a tall window does.
import ./game { Game, down, escape, page_down, page_up, up, wheel_down, wheel_up }
import ./helpers { from_fell }
import ./hunting { unwrapped, winning_casts }
import ./situations { Situation, windows }

// Returns the rows inside the first panel on the screen (0) or the second (1).
fn panel_rows(screen: Str, panel: Size) -> List<Text> {
  lines = screen.lines().map(line => line.char_list())
  var corners = List<(Int, Int)>()
  for row, line in lines {
    for column, cell in line {
      if cell == '╭' { corners.push((column + 1, row + 1)) }
    }
  }

  (left, top) = corners[panel]
  var rows = List<Text>()
  for line in lines[top..] {
    if line[left - 1] == '╰' { break }
    var inside = ""
    for cell in line[left..] {
      if cell == '│' or cell == '┃' { break }
      inside.push_char(cell)
    }

    rows.push(inside.trim())
  }

  rows
}

fn panel_words(screen: Str, panel: Size) -> List<Text> {
  panel_rows(screen, panel).join(" ").words().map(entry => "{entry}")
}

// Presses the key until the screen stops changing, and returns every word that the panel showed.
fn scroll_through(edit game: Game, panel: Size, key: Str) -> Set<Text> {
  var seen = Set<Text>(), screen = game.press("")
  loop {
    seen.extend(panel_words(screen, panel))
    next = game.press(key)
    if next == screen { return seen }
    screen = next
  }
}

// Returns a game after these keys, and the words that its panel has in a window with room for all.
fn shrunk(keys: Str, panel: Size, size: (Int, Int)) -> (Game, Set<Text>) {
  var game = Game.new((size.0, 120), seed: from_fell)
  whole = Set.of(panel_words(game.press(keys), panel))
  game.session.resize(size)
  (game, whole)
}

// With that seed, the first of these leaves a packed list of hiding places, and the second a short
// one that has their ways out.
const early_casts = "ills\regos\ryurt\rneap\r"
const close_casts = "{early_casts}seed\r"

const late_casts = "{early_casts}jape\rblab\rreef\rbeef\rbeen\r"

test "paging either way skips nothing in the rules, the hiding places or the route" {
  set_time_limit(120s)
  keys =
    each("", "{early_casts}\t", "{close_casts}\t", "{late_casts}{late_casts}{late_casts}\x1bgg")

  // These start at the shortest window in which the panel has a row, in each layout.
  size = each((80, each(8..=13)), (40, each(11..=18)))
  var (game, whole) = shrunk(keys, 1, size)
  expect whole.size > 10
  expect scroll_through(edit game, 1, page_down) == whole
  expect scroll_through(edit game, 1, page_up) == whole
}

test "the arrows skip none of the casts" {
  size = each((80, 9), (80, 12), (40, 13), (40, 18))
  var (game, whole) = shrunk(late_casts, 0, size)
  expect whole.has("ILLS") and whole.has("#BEEN")
  _ = scroll_through(edit game, 0, down)
  expect scroll_through(edit game, 0, up) == whole
  expect scroll_through(edit game, 0, down) == whole
}

test "the smallest tall window shows the newest cast, and the arrows reach the others" {
  var game = Game.hunting((40, 12), seed: 0)
  expect game.press("FISH\rPIKE\rBOLD\r").contains("3 #BOLD")
  for key in [up, down] {
    expect scroll_through(edit game, 0, key).has_all(Set.of(["#FISH", "#PIKE", "#BOLD"]))
  }
}

test "the smallest windows show a lost hunt's cast, its route and its total" {
  var game = Game.hunting(each((40, 12), (64, 9)), seed: 0)
  lost = game.press("{winning_casts} FISH\r{escape}gg")
  [start, end] = game.route() else panic("he moved once")
  expect lost.contains("1 #FISH") and lost.contains("{start} → {end}")
  expect unwrapped(lost)
    .contains("The hunt is lost. Loki laughs, and makes for the sea. He was at {end}.")
  expect unwrapped(lost).contains("Casts made: Pool 8 + Reeds 1 = 9 in all")
}

// Leaves out blank rows, and the log's heading, which may give way.
fn content_rows(screen: Str, panel: Size) -> List<Text> {
  panel_rows(screen, panel).filter(row => not row.is_empty() and not row.starts_with("net   he"))
}

// Goes to one end of the panel and then to the other, and expects each way to show all its rows.
fn expect_all_rows(start: Game, size: (Int, Int), panel: Size, back: Str, forward: Str) {
  var game = copy start
  game.session.resize((size.0, 400))
  whole = Set.of(content_rows(game.press(""), panel))
  game.session.resize(size)
  _ = scroll_through(edit game, panel, back)
  for input in [forward, back] {
    var seen = Set<Text>(), screen = game.press(""), previous = ""
    while screen != previous {
      seen.extend(content_rows(screen, panel))
      (previous, screen) = (screen, game.press(input))
    }

    expect seen == whole and not whole.is_empty()
  }
}

test "in any situation and any large enough window, the keys reach every row of both panels" {
  set_time_limit(120s)
  game = each(Situation.all).game()
  for size in windows {
    expect_all_rows(game, size, 0, up, down)
    expect_all_rows(game, size, 1, page_up, page_down)
  }
}

test "the wheel shows every hiding place in the smallest tall window" {
  var game = Game.new((40, 12), seed: 0)
  _ = game.press("FISH\r\t")
  for notch in [wheel_down((20, 5)), wheel_up((20, 5))] {
    seen = scroll_through(edit game, 1, notch)
    expect seen.size == 1085 and seen.has("DAME")
  }
}

test "the wheel shows all seven casts in a short log" {
  var game = Game.new((40, 14), seed: 0)
  nets = winning_casts.words().list()[..7]
  _ = game.press(nets.join("\r") + "\r")
  for notch in [wheel_up((20, 3)), wheel_down((20, 3))] {
    seen = scroll_through(edit game, 0, notch)
    expect nets.all(net => seen.has(net) or seen.has("#{net}"))
  }
}
