import ./testing/chases { played, sensible_net, spell, spell_all }

test "the distance is measured before Loki moves" {
  chase = played("cold cord word", "word")
  expect chase.clues == [Clue { net: spell("word"), distance: 2, changed: 2 }]
  expect chase.revealed_route() is none
}

test "closing his last way out catches him, and reveals his route" {
  chase = played("cold cord word", "word cold")
  expect chase.outcome is :caught
  expect chase.clues.last() == Clue { net: spell("cold"), distance: 1, changed: none }
  expect chase.revealed_route() == spell_all("cold cord")
}

test "he leaps clear of a net that lands on him, but can't come back to it" {
  expect played("cold cord lynx", "cold").clues[0]
    == Clue { net: spell("cold"), distance: 0, changed: 2 }
  expect played("cold cord lynx", "cold").outcome is :under_way
  expect played("cold cord lynx", "cold lynx").outcome is :caught
}

test "a net stands for five turns, and not for a sixth" {
  // He shuttles between cold and cord, and is at cord for every second cast.
  expect played("cold cord word lynx", "lynx word lynx lynx lynx cold").outcome is :caught

  chase = played("cold cord word lynx", "word lynx lynx lynx lynx cold")
  expect chase.outcome is :under_way and chase.route.last() == spell("word")
}

test "in the Rapids, a net stands for four turns, and not for a fifth" {
  expect played("cold cord word lynx", "lynx lynx word lynx lynx cold", :rapids).outcome is :caught

  chase = played("cold cord word lynx", "lynx word lynx lynx lynx cold", :rapids)
  expect chase.outcome is :under_way and chase.route.last() == spell("word")
}

test "a word that isn't in the river costs nothing" {
  var chase = played("cold cord word", "word"), rng = random.new(1)
  expect chase.cast(spell("zzzz"), edit rng) fails NotInRiver { .. }
  expect chase == played("cold cord word", "word")
}

test "giving up reveals where he is" {
  var chase = played("cold cord word", "word")
  chase.give_up()
  expect chase.revealed_route() == spell_all("cold cord")
}

test "the hiding places narrow to the words that fit the clues" {
  words = "cold cord word wore lynx"
  expect played(words, "").hiding_places == spell_all(words)

  // Of the words that lynx misses by four letters, only cold and cord can change their third.
  expect played(words, "lynx").hiding_places == spell_all("cold cord")
  expect played(words, "word").hiding_places == spell_all("cord")
  expect played(words, "word cold").hiding_places == spell_all("cord")
}

// A small river with loops, dead ends and an island.
const pond = "cold cord card ward word wore core care bold bald lynx"

fn differences(a: Word, b: Word) -> List<Int> {
  [0, 1, 2, 3].filter(at => a.text()[at] != b.text()[at])
}

fn pond_ways(from: Word, nets: [Word]) -> List<Word> {
  spell_all(pond).filter(to => differences(from, to).size == 1 and not nets.has(to))
}

// The model follows every route that the rules and the clues allow, one word at a time.
test "the hiding places are just the ends of the routes that fit" (seed: u8, casts: List<u8>) {
  words = spell_all(pond)
  starts = each(words, spell_all("core cold ward"))
  (rules, net_count, fright) = each(
    (Rules.usual, 5, 1),
    (Rules.pool, 5, 2),
    (Rules.reeds, 5, 1),
    (Rules.rapids, 4, 1),
    (Rules.falls, 5, 0),
  )
  var rng = random.new(seed), possible = Set.of(starts), nets = List<Word>()
  var chase = Chase.new(Frozen.of(words), Frozen.of(starts), starts[seed % starts.size], rules)
  for choice in casts {
    net = words[choice % words.size]
    chase.cast(net, edit rng)
    nets.push(net)
    if nets.size > net_count { nets.remove(0) }

    clue = chase.clues[chase.clues.size - 1]
    changed = clue.changed else return
    lasting = nets.last_items(net_count - 1)
    var reached = Set<Word>()
    for from in possible {
      if differences(from, net).size != clue.distance { continue }
      ways = pond_ways(from, nets)
      fewest = ways.map(way => pond_ways(way, lasting).size).min()
      farthest = ways.map(way => differences(way, net).size).max()
      for to in ways {
        if clue.distance <= fright {
          if pond_ways(to, lasting).size != fewest { continue }
        } else if rules is :reeds and differences(to, net).size != farthest {
          continue
        }

        if differences(from, to) == [changed] { reached.add(to) }
      }
    }

    possible = reached
    expect chase.hiding_places == words.filter(place => possible.has(place))
  }
}

test "one clue leaves different hiding places in each reach" {
  (net, distance, counts) = each(("fish", 2, [10, 97, 112, 112]), ("mops", 1, [5, 5, 5, 52]))
  near = hiding.at_distance(river.built_in().open_water, spell(net), distance)
  for at, rules in [Rules.pool, Rules.reeds, Rules.rapids, Rules.falls] {
    places = hiding.after_move(rules, river.built_in().words, near, spell_all(net), distance, 0)
    expect places.size == counts[at]
  }
}

test "Loki starts in open water" (seed: Int) {
  var rng = random.new(seed)
  chase = Chase.begin(edit rng)
  expect river.built_in().words.count(other => differences(chase.route[0], other).size == 1) > 5
}

// These were recorded from an earlier version. They have wandering, bolts and a win.
test "a seed and its casts keep giving the same route in the first edition" {
  (seed, nets, route) = each(
    (
      42,
      "none gunk body gore mica hell body sump bony foxy foxy",
      "bone bony boxy foxy boxy foxy boxy foxy boxy foxy boxy",
    ),
    (
      79,
      "husk jibe vile visa vibe edge vice pier live call dice mice",
      "vise vibe vise visa vise vice dice nice lice nice mice mica",
    ),
    (
      93,
      "jeer bier tied pies swat tier tips tins tick tips ties",
      "beer bier tier pier tier ties tics ties tics ties tics",
    ),
  )
  var rng = random.new(seed)
  var chase = Chase.begin(edit rng, edition: :first)
  for net in spell_all(nets) { chase.cast(net, edit rng) }
  expect chase.revealed_route() == spell_all(route)
}

test "a sensible player usually wins in 10 to 25 casts" {
  set_time_limit(120s)
  var lengths = List<Int>()
  for seed in 0..21 {
    var rng = random.new(seed)
    var chase = Chase.begin(edit rng)
    while chase.outcome is :under_way {
      net = sensible_net(chase, edit rng)
      chase.cast(net, edit rng)
    }

    expect chase.outcome is :caught
    lengths.push(chase.clues.size)
  }

  expect 10 <= lengths.sorted()[10] <= 25
}

// Returns the chase as it would be if Loki had swum some other route with the same clues, and were
// now at `end`.
pub fn rerouted(chase: Chase, end: Word, edit rng: Rng) -> Chase {
  var places: List<List<Word>> = [copy chase.starts[..]]
  for turn, clue in chase.clues {
    changed = clue.changed else panic("the chase is over")
    nets = chase.clues[..turn + 1].last_items(chase.rules.net_count).map(cast => cast.net)
    near = hiding.at_distance(places[turn], clue.net, clue.distance)
    places.push(hiding.after_move(chase.rules, chase.words, near, nets, clue.distance, changed))
  }

  var route: List<Word> = [end]
  for turn, clue in reverse chase.clues {
    nets = chase.clues[..turn + 1].last_items(chase.rules.net_count).map(cast => cast.net)
    sources = places[turn].filter(
      from => from.distance(clue.net) == clue.distance
        and from.changed_position(route[0]) == clue.changed
        and loki.moves(chase.rules, chase.words, from, nets, clue.distance).has(route[0])
    )
    route.insert(0, rng.choice(sources) else panic("no route with these clues ends there"))
  }

  Chase { ..chase, route }
}
