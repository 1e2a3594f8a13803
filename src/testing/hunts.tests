// Hunts for tests, and casts whose results are known.
import random
import ../hunt { Hunt, Score }
import ../move { Move }
import ../river
import ./chases { sensible_net, spell_all }

// If he starts at MAPS, these catch him in the Pool.
pub const five_casts = "zaps amps gala bell gels"

pub const first_catch = "ZAPS\rAMPS\rGALA\rBELL\rGELS\r"

pub const last_cast_catch = "AMPS\rZIPS\rGALA\rAILS\r" + "BELL\r".repeat(25) + "GELS\r"

// With seed 0, these catch him in the Pool.
pub const winning_casts = "ARMS\rEONS\rPREY\rHASP\rJAPE\rJADE\rDOZE\rOOZY\r"

pub fn seeded(seed: Int, record: Score? = none) -> Hunt { Hunt.begin(seed, record, river.latest) }

pub fn after_casts(take hunt: Hunt, nets: Str) -> Hunt {
  for net in spell_all(nets) { hunt.play(:cast(net)) }
  hunt
}

// Returns the moves with which a sensible player takes the seed's hunt to its end.
pub fn sensible_moves(seed: Int) -> List<Move> {
  var hunt = seeded(seed), rng = random.new(1), moves = List<Move>()
  while not hunt.is_over() {
    move: Move = if hunt.stage() is :chasing {
      :cast(sensible_net(hunt.chase, edit rng))
    } else {
      :go_on
    }

    hunt.play(move)
    moves.push(move)
  }

  moves
}
