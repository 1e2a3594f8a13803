// Hunts that were saved when the river had 2,102 words. The files, and what follows from them, were
// recorded from that version.
import codec
import ./hunt { Hunt, Score }
import ./saved_hunt
import ./testing/chases { spell_all }
import ./testing/hunts { after_casts }

fn from_hex(text: Str) -> List<u8> { codec.from_hex(text) else panic("that isn't hex") }

// Seed 0, before any cast.
pub const unplayed_file = from_hex("83fc013407e9ece06000b4bb8b66")

// Seed 1, after a catch in the Pool.
pub const cleared_file = from_hex(
  "83fc013407e9ece065c16bfa81fecb447a617073c16bfa81fecb44616d7073c16bfa81fecb4467616c61"
    + "c16bfa81fecb4462656c6cc16bfa81fecb4467656c7301843102ee"
)

// The same hunt, given up in the Reeds.
pub const lost_file = from_hex(
  "83fc013407e9ece067c16bfa81fecb447a617073c16bfa81fecb44616d7073c16bfa81fecb4467616c61"
    + "c16bfa81fecb4462656c6cc16bfa81fecb4467656c73c03ce2c0e6ec01f68f9915"
)

pub fn opened(file: [u8]) -> Hunt { saved_hunt.decode(file) else panic("it can't be read") }

// The casts and the route in each reach.
const winning_hunt = [
  (
    "were toad nuke glue aide vase jade jape nape tape cape gape gaze daze doze oozy",
    "sane cane care fare ware wade jade jape nape gape cape gape gaze daze doze ooze",
  ),
  (
    "hued fern that lisp fife tune vase safe note nude duke",
    "dent lent lint line nine none nose note node nude nuke",
  ),
  (
    "loll ooze mono putt gird dorm disc loam pond holy body monk joke host cast cost cyst",
    "torn corn cord ford fold told toll told cold colt cost lost most cost cyst cost cyst",
  ),
  (
    "toad purr view maim oaks gals yaks hams zaps cups suds coos zoos zoom doom dorm form worm norm",
    "yawn yaws yawl yaws yaps yams yaps laps caps cops cows coos zoos zoom doom dorm norm worm norm",
  ),
]

test "an old hunt goes on as it would have in all four reaches, though it's saved again" {
  var hunt = opened(unplayed_file)
  for (nets, route) in winning_hunt {
    if hunt.stage() is :between_reaches { hunt.play(:go_on) }
    hunt = opened(saved_hunt.encode(after_casts(hunt, nets).history))
    expect hunt.chase.revealed_route() == spell_all(route)
  }

  expect hunt.stage() is :won and hunt.record == Score { reaches: 4, casts: 63 }
}

test "an old catch keeps its route, its reward and its record" {
  hunt = opened(cleared_file)
  expect hunt.chase.revealed_route() == spell_all("maps gaps gals gels eels")
  expect hunt.stage() is :between_reaches and hunt.casts_left == 45
  expect hunt.record == Score { reaches: 1, casts: 5 }
}

test "an old hunt that was lost keeps the record that it set" {
  hunt = opened(lost_file)
  expect hunt.stage() is :lost and hunt.record == Score { reaches: 1, casts: 5 }
}
