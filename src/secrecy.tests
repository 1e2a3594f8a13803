// The route can't be seen before the end: two routes that gave the same clues give the same screen.
import random
import extra/term_ui as ui
import extra/tui { Run }
import ./app { App, app_in_chase }
import ./chase { Chase, Clue, rerouted }
import ./rules { Rules }
import ./word { Word }
import ./testing/chases { sensible_net }
import ./testing/game { Game }
import ./testing/keys { escape, page_down, up, wheel_down }

// These reach both panels, both refusals, the menu and its questions, and none casts a net.
const looks_around: List<Text> = [
  "",
  "\t",
  page_down,
  wheel_down((35, 12)),
  up,
  "fi\r",
  "qq\r",
  escape,
  "g",
  escape,
  "{escape}q",
  escape,
  "\t",
]

data Screen { rows: List<List<Run>>, cursor: (Int, Int)? }

// Returns every screen that the player sees while looking around.
fn screens(state: App, size: (Int, Int)) -> List<Screen> {
  var game = Game { state, session: ui.Session.new(size) }, seen = List<Screen>()
  for keys in looks_around {
    frame = game.frame_after(keys)
    seen.push(Screen { rows: frame.runs(), cursor: frame.cursor })
    game.session.advance(500ms)
  }

  expect game.state.chase().clues == state.chase().clues
  seen
}

fn route_so_far(current: Chase) -> List<Word> {
  var ended = copy current
  ended.give_up()
  ended.revealed_route() else panic("giving up ends a chase")
}

test "at each turn of a chase, the screens would be the same if he were somewhere else" {
  set_time_limit(120s)
  (seed, size, rules) = each(
    (1, (80, 24), Rules.usual),
    (9, (160, 70), Rules.usual),
    (3, (44, 20), Rules.usual),
    (4, (80, 24), Rules.pool),
    (10, (80, 24), Rules.reeds),
    (8, (80, 24), Rules.rapids),
    (7, (80, 24), Rules.falls),
  )
  var rng = random.new(seed), short_lists = 0, long_lists = 0, other_starts = 0
  var current = Chase.begin(edit rng, rules)
  while current.outcome is :under_way {
    seen = screens(app_in_chase(current, seed: 0), size)
    route = route_so_far(current)

    // Even if he has only one place to be, he may have come there by another way.
    others = current.hiding_places.filter(place => place != route.last())
    twin = rerouted(current, rng.choice(others) else current.hiding_places[0], edit rng)
    expect screens(app_in_chase(twin, seed: 1), size) == seen

    if others.size >= 30 { long_lists += 1 } else if others.size > 0 { short_lists += 1 }
    if route_so_far(twin)[0] != route[0] { other_starts += 1 }
    net = sensible_net(current, edit rng)
    current.cast(net, edit rng)
  }

  // The chase has to show both forms of the list of hiding places.
  expect long_lists > 0 and short_lists > 0 and other_starts > 0
}

// Here both chases are really played, so anything else that the app keeps could differ too.
test "seeds that give the same clues give the same screens" {
  set_time_limit(120s)
  is_hunt = each(false, true)
  var first_games = Map<List<Clue>, App>(), pairs = 0
  for seed in 0..30 {
    var game = if is_hunt { Game.hunting(seed: seed) } else { Game.new(seed: seed) }
    _ = game.press("lynx\ronyx\r")
    first = first_games.get_or_insert(game.state.chase().clues, game.state)
    if route_so_far(first.chase()) == route_so_far(game.state.chase()) { continue }

    expect screens(game.state, (80, 24)) == screens(first, (80, 24))
    pairs += 1
  }

  expect pairs >= 5
}
