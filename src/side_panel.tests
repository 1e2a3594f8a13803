import ./testing/chases { played }
import ./testing/game { Game }
import ./testing/screens { places_shown, plain_text }

// Returns the lines that list the hiding places, below their heading.
fn listed(current: Chase) -> List<Text> {
  hiding_place_rows(current, 60)[1..].map(row => plain_text(row))
}

// He shuttles between cold and cord. Only cord leads to word, and nothing leads to lynx.
const backwater = "cold cord word lynx"

test "a net closes a listed way out until it's the oldest of five" {
  expect listed(played(backwater, "word")) == ["CORD  1 cold, his last way out"]
  expect listed(played(backwater, "word lynx lynx")) == ["CORD  1 cold, his last way out"]
  expect listed(played(backwater, "lynx word lynx lynx lynx")) == ["CORD  1 cold, his last way out"]
  expect listed(played(backwater, "word lynx lynx lynx lynx")) == ["CORD  2 cold word"]
}

test "a place isn't called a dead end if its only net is about to be lifted" {
  // He has to swim on down this stream, from cold to the end at wise.
  stream = "cold cord word wore wire wise lynx"
  expect listed(played(stream, "cold cord word wore wire"))
    == ["WISE  0 a dead end: any cast will do"]

  // Here he ends up between two nets, but the one at word is the oldest of five.
  expect listed(played("word wore wire lynx", "word lynx lynx lynx wire"))
    == ["WORE  1 word, his last way out"]
}

test "the places with the fewest ways out come first" {
  expect listed(played(backwater, "")) == [
    "LYNX  0 a dead end: any cast will do",
    "COLD  1 cord, his last way out",
    "WORD  1 cord, his last way out",
    "CORD  2 cold word",
  ]
}

test "the list on the screen had Loki's word in it at every turn" {
  var game = Game.new((200, 80), each(0..4))
  first: List<Text> = [game.press("\t")]
  screens = first + game.winning_turns().map(turn => turn.frame.text())
  route = game.route()
  for turn, place in route { expect places_shown(screens[turn]).has(place) }

  // The list also told the player how to finish.
  last_net = game.state.chase().clues[route.size - 1].net.text()
  line = screens[route.size - 1].lines()
      .first_where(line => line.contains("│ {route[route.size - 1]} "))
    else ""
  expect line.contains("1 {last_net}, his last way out") or line.contains("0 a dead end")
}
