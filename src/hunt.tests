import ./single { Single }
import ./testing/chases { from_maps, spell, spell_all }
import ./testing/hunts { after_casts, five_cast_catch, last_cast_catch, seeded, sensible_moves }

// This includes Loki's route and his luck, so such hunts go on alike.
pub fn is_same(a: Hunt, b: Hunt) -> Bool {
  a.chase == b.chase
    and a.earlier_casts == b.earlier_casts
    and a.casts_left == b.casts_left
    and a.record == b.record
    and a.history == b.history
    and a.rng.stand_in() == b.rng.stand_in()
}

test "he starts the Pool where he starts the seed's single chase" (seed: Int) {
  var hunt = seeded(seed), single = Single.new(seed)
  hunt.play(:give_up)
  single.play(:give_up)
  expect hunt.chase.revealed_route() == single.chase.revealed_route()
}

test "a catch adds twenty casts and sets the record, and the next reach starts afresh" {
  var hunt = after_casts(seeded(from_maps), five_cast_catch)
  expect hunt.chase.revealed_route() == spell_all("maps gaps gals gels eels")
  expect hunt.stage() is :between_reaches and hunt.casts_left == 45
  expect hunt.record == Score { reaches: 1, casts: 5 }

  hunt.play(:go_on)
  expect hunt.reach() == 2 and hunt.chase.rules is :reeds and hunt.casts_left == 45
  expect hunt.chase.clues.is_empty() and hunt.chase.hiding_places.size == 1384
}

test "if the last cast misses, he moves as usual and the hunt is lost" {
  var hunt = after_casts(seeded(from_maps), "zaps amps gala" + " bell".repeat(26))
  expect hunt.stage() is :chasing and hunt.casts_left == 1

  hunt.play(:cast(spell("bell")))
  route = hunt.chase.revealed_route() else panic("the chase is over")
  expect route.size == 31 and route.last() == spell("eels")
  expect hunt.stage() is :lost and hunt.casts_left == 0 and hunt.record is none
  expect not Move.cast(spell("bell")).is_allowed_in(hunt.chase)

  hunt.play(:go_on)
  expect hunt.reach() == 1 and hunt.casts_left == 30
}

test "a catch with the last cast counts, and later casts don't count against the record" {
  var hunt = after_casts(seeded(from_maps), last_cast_catch)
  expect hunt.casts_left == 20 and hunt.record == Score { reaches: 1, casts: 30 }

  for move in [Move.go_on, :cast(spell("fish")), :give_up] { hunt.play(move) }
  expect hunt.stage() is :lost and hunt.casts_by_reach() == [30, 1]
  expect hunt.record == Score { reaches: 1, casts: 30 }

  hunt.play(:go_on)
  expect hunt.casts_by_reach() == [0] and hunt.record == Score { reaches: 1, casts: 30 }
}

test "the record goes by the most reaches, and then by the fewest casts" {
  (before, after) = each(((1, 6), (1, 5)), ((1, 5), (1, 5)), ((1, 4), (1, 4)), ((2, 50), (2, 50)))
  hunt =
    after_casts(seeded(from_maps, Score { reaches: before.0, casts: before.1 }), five_cast_catch)
  expect hunt.record == Score { reaches: after.0, casts: after.1 }
}

test "whole hunts keep the stock and the record, and some are won" {
  set_time_limit(120s)
  var wins = 0
  for seed in 0..4 {
    var hunt = seeded(seed), casts = 0, cleared = 0, record: Score? = none
    for move in sensible_moves(seed) {
      hunt.play(move)
      if move is :cast(_) { casts += 1 }
      if hunt.chase.outcome is :caught {
        cleared += 1
        record = Score { reaches: cleared, casts }
      }

      expect hunt.casts_left == 30 + 20 * min(cleared, 3) - casts and hunt.record == record
    }

    expect hunt.casts_by_reach().sum() == casts and (hunt.stage() is :won) == (cleared == 4)
    if cleared == 4 { wins += 1 }
  }

  expect wins > 0
}
