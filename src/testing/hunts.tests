// Hunts for tests, and casts whose results are known.
import random
import ../hunt { Hunt, Score }
import ../move { Move }
import ../river
import ./chases { sensible_net, spell_all }

// With the seed `from_maps`, these two catch him in the Pool, by the fifth cast and by the
// thirtieth.
pub const five_cast_catch = "zaps amps gala bell gels"
pub const last_cast_catch = "amps zips gala ails" + " bell".repeat(25) + " gels"

// With the same seed, these never catch him.
pub const thirty_misses = "zaps amps gala" + " bell".repeat(27)

// With seed 0, these catch him in the Pool.
pub const eight_cast_catch = "arms eons prey hasp jape jade doze oozy"

pub fn seeded(seed: Int, record: Score? = none) -> Hunt { Hunt.begin(seed, record, river.latest) }

pub fn after_casts(take hunt: Hunt, nets: Str) -> Hunt {
  for net in spell_all(nets) { hunt.play(:cast(net)) }
  hunt
}

// Returns the moves with which a sensible player takes the seed's hunt to its end.
pub fn sensible_moves(seed: Int) -> List<Move> {
  var hunt = seeded(seed), rng = random.new(1), moves = List<Move>()
  while not hunt.is_over() {
    move: Move = if hunt.stage() is :chasing {
      :cast(sensible_net(hunt.chase, edit rng))
    } else {
      :go_on
    }

    hunt.play(move)
    moves.push(move)
  }

  moves
}
