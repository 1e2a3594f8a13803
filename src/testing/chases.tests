// Words, seeds and chases for tests, and a player who can catch Loki.
import random { Rng }
import ../chase { Chase }
import ../river
import ../rules { Rules }
import ../word { Word }

// These seeds start Loki at MAPS and at FELL. They also fix his later choices, so another seed with
// the same start wouldn't give the routes that the tests expect.
pub const from_maps = 293_771
pub const from_fell = 929_041_741

pub fn spell(text: Str) -> Word { Word.parse(text) else panic("that isn't four letters") }

pub fn spell_all(text: Str) -> List<Word> { text.words().map(entry => spell(entry)) }

// Starts Loki at the first of these words, and casts each of the nets. For all that the player
// knows, he started at any of them.
pub fn played(words: Str, nets: Str, rules: Rules = :usual) -> Chase {
  list = spell_all(words)
  var chase = Chase.new(Frozen.of(list), Frozen.of(list), list[0], rules), rng = random.new(1)
  for net in spell_all(nets) { chase.cast(net, edit rng) }
  chase
}

// A test fails if `sensible_net` hasn't caught him in this many casts.
const max_casts = 100

// Plays as a person with the list of hiding places might. It casts at the narrowest place to
// frighten him, and closes that place's ways out when there are only one or two.
pub fn sensible_net(chase: Chase, edit rng: Rng) -> Word {
  if chase.clues.size >= max_casts { panic("Loki is still free after {max_casts} casts") }

  // The same casts can drive him round a ring of words forever, so then it lets him wander.
  recent = chase.latest_nets(20)
  if recent.last() is some(last) and recent.count(net => net == last) >= 3 {
    return rng.choice(chase.words) else panic("none")
  }

  places = rng.sample(chase.hiding_places, 30)
  nets = chase.lasting_nets()
  target = places.min_by(place => river.ways_out(chase.words, place, nets).size) else panic("none")
  ways = river.ways_out(chase.words, target, nets)
  if chase.hiding_places.size > 30 or ways.size > 2 { return target }
  ways.max_by(way => river.ways_out(chase.words, way, nets).size) else target
}
