// What the player is told is true. Each screen of a chase is checked against the route that's
// revealed at its end, by a model that works on plain text and shares nothing with the game.
import extra/tui { Frame }
import ./rules { Rules }
import ./testing/chases { from_fell, from_maps }
import ./testing/game { Game }
import ./testing/keys { escape }
import ./testing/screens { Panel, panel_rows, unwrapped }

const first_edition: [u8] = embed "editions/first.txt"
const added_in_second: [u8] = embed "editions/added_in_second.txt"

const all_words: List<Text> =
  (first_edition + added_in_second).words().map(entry => entry.utf8_lossy().upper_ascii()).sorted()

const ordinals = ["1st", "2nd", "3rd", "4th"]

// `frames[turn]` was on the screen after that many casts, while Loki was at `route[turn]`.
data Played { rules: Rules, nets: List<Text>, route: List<Text>, frames: List<Frame> }

// Wins a chase with the hiding places on show, in a window that's large enough for everything.
fn play(seed: Int, rules: Rules) -> Played {
  var game = if rules is :usual {
    Game.new((200, 120), seed)
  } else {
    Game.with_rules(rules, (200, 120), seed)
  }

  first: List<Frame> = [game.frame_after("\t")]
  turns = game.winning_turns()
  Played {
    rules,
    nets: turns.map(turn => turn.net),
    route: game.route(),
    frames: first + turns.map(turn => turn.frame),
  }
}

// The seeds and rules of four single chases, and of one in each reach.
const samples: List<(Int, Rules)> = [
  (0, :usual),
  (1, :usual),
  (2, :usual),
  (3, :usual),
  (4, :pool),
  (5, :reeds),
  (6, :rapids),
  (7, :falls),
]

fn nets_standing(rules: Rules) -> Size {
  if rules is :rapids { 4 } else { 5 }
}

fn scares(rules: Rules, distance: Int) -> Bool {
  distance <= if rules is :pool { 2 } else if rules is :falls { 0 } else { 1 }
}

fn apart(a: Str, b: Str) -> Int { [0, 1, 2, 3].count(at => a[at] != b[at]) }

fn open_neighbors(place: Str, nets: [Text]) -> List<Text> {
  all_words.filter(to => apart(place, to) == 1 and not nets.has(to))
}

fn Played.distance(self, turn: Int) -> Int { apart(@nets[turn], @route[turn]) }

fn Played.changed(self, turn: Int) -> Int {
  [0, 1, 2, 3].find_where(at => @route[turn][at] != @route[turn + 1][at]) else panic("he moved")
}

// Returns the panel's rows, with single spaces between the words.
fn lines_in(frame: Frame, panel: Panel) -> List<Text> {
  panel_rows(frame.text(), panel).map(row => unwrapped(row))
}

// Returns the hiding places on the screen, and whether they have their ways out.
fn listed_places(frame: Frame) -> (List<Text>, Bool) {
  lines = lines_in(frame, :side)
  if lines[0] == "at open ways out" { return (lines[1..].map(line => "{line[..4]}"), true) }
  (lines.flat_map(line => line.words().map(place => "{place}")), false)
}

fn check_log(played: Played, casts: Int) {
  rows = List.filled_by(casts, turn => {
    mark = if turn >= casts - nets_standing(played.rules) { "#" } else { "" }
    move = ["◆··· 1st", "·◆·· 2nd", "··◆· 3rd", "···◆ 4th"][played.changed(turn)]
    "{turn + 1} {mark}{played.nets[turn]} {played.distance(turn)} away {move}"
  })

  expect lines_in(played.frames[casts], :log)[1..] == rows
}

fn check_sentence(played: Played, turn: Int) {
  sentence =
    played.frames[turn + 1].text().lines().first_where(line => line.contains(" lands ")) else ""
  distance = played.distance(turn)
  landing = if distance == 0 { "right on him" } else { "{distance} letter" }
  expect sentence.trim().starts_with("{played.nets[turn]} lands {landing}")
  expect sentence.contains("bolts") == scares(played.rules, distance)
  expect sentence.trim().ends_with("changing his {ordinals[played.changed(turn)]} letter.")
}

// The salmon has a question mark for each letter, and the one that changed is in reverse video.
fn check_salmon(played: Played, turn: Int) {
  marks = played.frames[turn + 1].runs()[3].filter(run => run.text == "?")
  expect marks.map(mark => mark.style.reverse)
    == List.filled_by(4, at => at == played.changed(turn))
}

// Returns whether the list was short enough to have the ways out.
fn check_hiding_places(played: Played, casts: Int) -> Bool {
  lines = lines_in(played.frames[casts], :side)
  (places, has_ways) = listed_places(played.frames[casts])
  expect places.has(played.route[casts]) and has_ways == (places.size <= 30)
  expect played.frames[casts].text().contains(" {places.size.with_commas()} hiding place")
  if not has_ways { return false }

  // These nets will still be standing beside the next one.
  lasting = played.nets[..casts].last_items(nets_standing(played.rules) - 1)
  for at, place in places {
    ways = open_neighbors(place, lasting)
    advice = match ways {
      [] => "a dead end: any cast will do"
      [last] => "{last.lower_ascii()}, his last way out"
      else => ways.join(" ").lower_ascii()
    }

    expect lines[1 + at] == "{place} {ways.size} {advice}"
  }

  true
}

test "every screen of a chase agrees with the route that's revealed" {
  set_time_limit(120s)
  (seed, rules) = each(samples)
  played = play(seed, rules)
  var short_lists = 0
  for casts in 0..played.route.size {
    check_log(played, casts)
    if check_hiding_places(played, casts) { short_lists += 1 }
    if casts > 0 {
      check_sentence(played, casts - 1)
      check_salmon(played, casts - 1)
    }
  }

  expect short_lists > 0

  ending = played.frames[played.nets.size].text()
  expect ending.contains(
    "Caught in {played.nets.size} casts! With no way out of {played.route[played.route.size - 1]},"
  )
}

// Returns where the rules let him go from `place`, once the last of `casts` has landed.
fn allowed_moves(rules: Rules, place: Str, casts: [Text]) -> List<Text> {
  newest = casts[casts.size - 1]
  ways = open_neighbors(place, casts.last_items(nets_standing(rules)))
  if scares(rules, apart(place, newest)) {
    lasting = casts.last_items(nets_standing(rules) - 1)
    widths = ways.map(way => open_neighbors(way, lasting).size)
    return ways.filter(way => open_neighbors(way, lasting).size == widths.min())
  }

  if rules is not :reeds { return ways }
  ways.filter(way => ways.all(other => apart(other, newest) <= apart(way, newest)))
}

// The model follows every route that the rules and the clues allow.
test "every screen lists just the words where he could be" {
  set_time_limit(120s)
  (seed, rules) = each(samples)
  played = play(seed, rules)
  var possible = Set.of(all_words.filter(start => open_neighbors(start, []).size > 5))
  for turn in 0..played.route.size {
    expect listed_places(played.frames[turn]).0.sorted() == possible.keys().sorted()
    if turn == played.route.size - 1 { break }

    var reached = Set<Text>()
    at = played.changed(turn)
    for from in possible {
      if apart(from, played.nets[turn]) != played.distance(turn) { continue }
      reached.extend(
        allowed_moves(rules, from, played.nets[..=turn]).filter(to => to[at] != from[at])
      )
    }

    possible = reached
  }
}

const casts_to_reef = "ILLS\rEGOS\rYURT\rNEAP\rJAPE\rBLAB\rREEF\r"

test "a frightened Loki takes HEEL, with 6 ways out, over REEL, with 7" {
  var game = Game.new(seed: from_fell)
  screen = game.press("\t{casts_to_reef}BEEF\rBEEN\rKEEN\rKEEL\r")
  expect screen.contains("HEEL  6 ")
  _ = game.press("{escape}gg")
  expect game.route().join(" ") == "FELL FEEL PEEL KEEL PEEL REEL REEF BEEF BEEN KEEN KEEL HEEL"
}

test "the list leaves out the words that a frightened Loki would pass over" {
  var game = Game.new((200, 120), seed: from_fell)
  expect listed_places(game.frame_after("\t{casts_to_reef}BEEF\r")).0 == ["BEEN"]
  expect listed_places(game.frame_after("BEEN\rKEEN\rKEEL\r")).0 == ["HEEL"]
}

test "the list allows for his start in open water" {
  var game = Game.new((200, 120), seed: from_maps)
  expect game.press("\t").contains(" 1,384 hiding places ")
  expect game.press("FISH\r").contains(" 1,085 hiding places ")
  frame = game.frame_after("PIKE\r")
  expect frame.text().contains(" 673 hiding places ") and listed_places(frame).0.has("NAGS")
}

test "the list allows for both his start and a bolt from it" {
  var game = Game.new((200, 120), seed: from_maps)
  frame = game.frame_after("\tMOPS\r")
  expect frame.text().contains("1 #MOPS  1 away  ◆··· 1st")
  expect listed_places(frame).0.sorted() == ["HOPS", "OOPS", "POPS", "ZAPS", "ZOOS"]
}
