import server/scenarios { write_file }
import ./hunt { Score, is_same }
import ./move { Move }
import ./testing/chases { from_maps, spell, spell_all }
import ./testing/hunts { after_casts, five_cast_catch, seeded, sensible_moves }
import ./testing/machine { kill, on_a_machine, press, quit, start }
import ./testing/recorded_saves {
  cleared_file, first_edition_file, lost_file, second_edition_file, unplayed_file,
}

test "after each move of a whole hunt and into the next, its bytes give the same hunt" {
  set_time_limit(120s)
  seed = each(0, 4)
  var hunt = seeded(seed, Score { reaches: 2, casts: 40 })
  for move in sensible_moves(seed) + [Move.go_on, :cast(spell("fish")), :give_up, :go_on] {
    hunt.play(move)
    expect decode(encode(hunt.history)) is some(resumed) and is_same(resumed, hunt)
  }
}

test "any history reads back from Stet's format" (history: History) {
  expect bytes.try_decode<History>(bytes.encode(history)) == history
}

test "the longest hunt fits" {
  moves = List.filled(90, Move.cast(spell("fish"))) + List.filled(4, Move.go_on)
  expect encode(History { ..seeded(1).history, moves }).size < max_bytes / 4
}

test "bytes that are cut short, added to or damaged aren't a hunt" {
  whole = encode(after_casts(seeded(from_maps), five_cast_catch).history)
  expect decode("hello") is none and decode(whole + [0]) is none
  for at in 0..whole.size {
    var damaged = copy whole
    damaged[at] ^= 1
    expect decode(whole[..at]) is none and decode(damaged) is none
  }
}

test "moves that the rules don't allow aren't a hunt" {
  moves: List<Move> = each(
    [Move.cast(spell("qzxj"))],
    [Move.go_on],
    List.filled(2, Move.give_up),
    List.filled(31, Move.cast(spell("lynx"))),
  )
  expect decode(encode(History { ..seeded(1).history, moves })) is none
}

fn opened(file: [u8]) -> Hunt { decode(file) else panic("it can't be read") }

// A saved hunt is played again as it's read, so changing the words, the rules or how Loki draws on
// his luck would change players' hunts and records. If this test or a later one fails, they need a
// way to carry over.
test "a hunt that the first version saved is still the same hunt" {
  var hunt = opened(first_edition_file)
  expect hunt.casts_by_reach() == [5, 3] and hunt.record == Score { reaches: 1, casts: 5 }

  hunt.play(:give_up)
  expect hunt.chase.revealed_route() == spell_all("hire here hero zero")
}

test "a hunt that was saved in the second edition is still the same hunt" {
  var hunt = opened(second_edition_file)
  expect hunt.casts_by_reach() == [5, 3] and hunt.record == Score { reaches: 1, casts: 5 }

  hunt.play(:give_up)
  expect hunt.chase.revealed_route() == spell_all("good rood good goad")
}

// The casts and the route in each reach, as recorded when the first edition was the only one.
const winning_hunt = [
  (
    "were toad nuke glue aide vase jade jape nape tape cape gape gaze daze doze oozy",
    "sane cane care fare ware wade jade jape nape gape cape gape gaze daze doze ooze",
  ),
  (
    "hued fern that lisp fife tune vase safe note nude duke",
    "dent lent lint line nine none nose note node nude nuke",
  ),
  (
    "loll ooze mono putt gird dorm disc loam pond holy body monk joke host cast cost cyst",
    "torn corn cord ford fold told toll told cold colt cost lost most cost cyst cost cyst",
  ),
  (
    "toad purr view maim oaks gals yaks hams zaps cups suds coos zoos zoom doom dorm form worm norm",
    "yawn yaws yawl yaws yaps yams yaps laps caps cops cows coos zoos zoom doom dorm norm worm norm",
  ),
]

test "an old hunt goes on as it would have in all four reaches, though it's saved again" {
  var hunt = opened(unplayed_file)
  for (nets, route) in winning_hunt {
    if hunt.stage() is :between_reaches { hunt.play(:go_on) }
    hunt = opened(encode(after_casts(hunt, nets).history))
    expect hunt.chase.revealed_route() == spell_all(route)
  }

  expect hunt.stage() is :won and hunt.record == Score { reaches: 4, casts: 63 }
}

test "an old catch keeps its route, its reward and its record" {
  hunt = opened(cleared_file)
  expect hunt.chase.revealed_route() == spell_all("maps gaps gals gels eels")
  expect hunt.stage() is :between_reaches and hunt.casts_left == 45
  expect hunt.record == Score { reaches: 1, casts: 5 }
}

test "an old hunt that was lost keeps the record that it set" {
  hunt = opened(lost_file)
  expect hunt.stage() is :lost and hunt.record == Score { reaches: 1, casts: 5 }
}

test "an old hunt keeps the old words to its end, and the next has the new ones" with scenarios {
  on_a_machine(() => {
    write_file("hunt", cleared_file)
    first = start()
    _ = press(first, " \t", " 1,355 hiding places ")
    kill(first)

    second = start()
    expect press(second, "WIKI\r", "WIKI isn't in this river").contains("45 casts left")
    _ = press(second, "\x1bgg \t", " 1,384 hiding places ")
    kill(second)

    third = start()
    expect press(third, "WIKI\r", "1 #WIKI").contains("record: 1 reach in 5 casts")
    quit(third)
  })
}

test "an old hunt that's over leaves its record to one with the new words" with scenarios {
  on_a_machine(() => {
    write_file("hunt", lost_file)
    app = start()
    expect press(app, "WIKI\r", "1 #WIKI").contains("record: 1 reach in 5 casts")
    quit(app)
  })
}
