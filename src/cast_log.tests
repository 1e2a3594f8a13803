import ./rules { Rules }
import ./testing/chases { played }
import ./testing/game { screen_after }
import ./testing/screens { plain_text }

fn rows(current: Chase) -> List<Text> {
  List.filled_by(current.clues.size, turn => plain_text(row(current, turn)))
}

// Loki starts at cold, and has just one way out.
test "a row is right for every distance and position" {
  (net, landing) = each(
    ("cold", "COLD  0 away"),
    ("gold", "GOLD  1 away"),
    ("golf", "GOLF  2 away"),
    ("gulf", "GULF  3 away"),
    ("fish", "FISH  4 away"),
  )
  (way, move) =
    each(("bold", "◆··· 1st"), ("culd", "·◆·· 2nd"), ("cord", "··◆· 3rd"), ("colt", "···◆ 4th"))
  expect rows(played("cold {way} {net}", net)) == ["  1 #{landing}  {move}"]
}

test "once he's caught, each row says where he went" {
  expect rows(played("cold cord word wore lynx", "lynx cold cord word")) == [
    "  1 #LYNX  4 away  to CORD",
    "  2 #COLD  1 away  to WORD",
    "  3 #CORD  1 away  to WORE",
    "  4 #WORD  1 away  caught!",
  ]
}

test "a distance stands out if it frightens him in that reach" {
  (rules, fright) = each((Rules.usual, 1), (Rules.pool, 2), (Rules.falls, 0))
  (net, distance) = each(("cold", 0), ("gold", 1), ("golf", 2), ("gulf", 3))
  runs = row(played("cold cord {net}", net, rules), 0)
  expect runs.has(run("{distance} away  ", look.strong)) == (distance <= fright)
}

test "the last five nets are marked as standing" {
  screen = screen_after("fish\rpike\rcarp\rsole\rtuna\rbass\r")
  expect screen.contains("1  FISH") and screen.contains("2 #PIKE") and screen.contains("6 #BASS")
}
