// The game without --hunt: one chase after another, each under the usual rules.
import random { Rng }
import ./chase { Chase }
import ./move { Move }
import ./river

pub type Single {
  pub readonly chase: Chase,
  // The fewest casts that have caught him since the program started.
  pub readonly best: Size? = none,
  rng: Rng,
}
  // Every chase that's played is in the latest list.
  claim @chase.words[..] == river.built_in().words

  // It has the usual rules, and no limit on casts.
  claim @chase.rules is :usual and @chase.outcome is not :escaped

// Whether the best score is right, one move after `earlier`. Only a win can improve it.
pub spec fn Single.has_best_after(self, earlier: Single) -> Bool {
  if @chase.outcome is :caught {
    @best is some(best) and best == min(@chase.clues.size, earlier.best else @chase.clues.size)
  } else {
    @best == earlier.best
  }
}

pub fn Single.new(seed: Int) -> Single {
  claim result.chase.began_in_open_water()

  var rng = random.new(seed)
  Single { chase: Chase.begin(edit rng), rng }
}

pub fn Single.play(edit self, move: Move) {
  require move.is_allowed_in(@chase)

  claim move.leads(old @chase, @chase) and @has_best_after(old self)

  match move {
    :cast(net) => @chase.cast(net, edit @rng) catch _ { panic("an allowed cast is in the river") }
    :give_up => @chase.give_up()
    :go_on => @chase = Chase.begin(edit @rng)
  }

  if @chase.outcome is :caught {
    casts = @chase.clues.size
    @best = min(casts, @best else casts)
  }
}
