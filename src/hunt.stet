// A hunt: four chases on one stock of casts, and the record that hunts compete for.
import bytes { Bytes }
import random { Rng }
import ./chase { Chase }
import ./move { Move }
import ./river { Edition }
import ./rules { Rules }

pub const reach_count = 4
pub const first_stock = 30

// How many casts a catch adds to the stock, in any reach but the last.
pub const reward = 20

// Which reach, counting from 1.
pub type Reach = Int where 1 <= it <= reach_count

table rules_in(reach: Reach) -> Rules {
  1 => :pool
  2 => :reeds
  3 => :rapids
  4 => :falls
}

// How many reaches one hunt cleared, and how many casts that took.
pub data Score { reaches: Reach, casts: Size }

fn Score.beats(self, record: Score?) -> Bool {
  other = record else return true
  @reaches > other.reaches or (@reaches == other.reaches and @casts < other.casts)
}

// All that's needed to play a hunt again: its seed, its word list, the record as it began, and
// every move since. This is what's saved, so a file can't hold a state that the rules don't lead
// to.
pub data History {
  seed: Int,
  record: Score?,
  moves: List<Move> = [],
  // A file that names no edition was saved when there was only one.
  edition: Edition = :first,
}

pub History is Bytes { is_saved = true }

pub type Stage = chasing | between_reaches | won | lost

pub type Hunt {
  // The chase in the current reach. It stays after its end, until the player goes on.
  pub readonly chase: Chase,
  // How many casts it took to clear each reach before this one.
  pub readonly earlier_casts: List<Size> = [],
  pub readonly casts_left: Size = first_stock,
  pub readonly record: Score?,
  pub readonly history: History,
  rng: Rng,
}
  // Each reach has its own rules, in the list that the hunt began with.
  claim @earlier_casts.size < 4
    and @chase.rules == [Rules.pool, Rules.reeds, Rules.rapids, Rules.falls][@earlier_casts.size]
  claim @chase.words[..] == river.built_in(@history.edition).words

  // The casts left are 30, plus 20 for each of the first three reaches cleared, less every cast.
  claim @casts_left
    == 30
      + 20 * min(@earlier_casts.size + (if @chase.outcome is :caught { 1 } else { 0 }), 3)
      - (@earlier_casts.sum() + @chase.clues.size)

  // There's a cast left as long as one can be made, and he only escapes when there's none.
  claim if @chase.outcome is :under_way { @casts_left > 0 }
  claim if @chase.outcome is :caught and @earlier_casts.size < 3 { @casts_left >= 20 }
  claim if @chase.outcome is :escaped { @casts_left == 0 }

  // The record never gets worse.
  claim every method { is_no_worse(@record, old @record) }

pub spec fn is_no_worse(now: Score?, earlier: Score?) -> Bool {
  was = earlier else return true
  now is some(score)
    and score.reaches >= was.reaches
    and (score.reaches > was.reaches or score.casts <= was.casts)
}

// Whether nothing has been done in this hunt yet, and it has this edition's words.
pub spec fn Hunt.is_new(self, edition: Edition) -> Bool {
  @history.edition == edition
    and @earlier_casts.is_empty()
    and @casts_left == 30
    and Move.go_on.leads(@chase, @chase)
}

pub fn Hunt.begin(seed: Int, record: Score?, edition: Edition) -> Hunt {
  claim result.is_new(edition) and result.record == record
  claim identical(result.history, History { seed, record, edition })

  var rng = random.new(seed)
  Hunt {
    chase: Chase.begin(edit rng, rules_in(1), edition),
    record,
    history: History { seed, record, edition },
    rng,
  }
}

// Drawing a start isn't proved to end, so a spec function can only call it for an optional.
fn begun(seed: Int, record: Score?, edition: Edition) -> Hunt? { Hunt.begin(seed, record, edition) }

// The hunt that these moves lead to, or none if one of them couldn't have been made.
spec fn replayed(seed: Int, record: Score?, edition: Edition, moves: [Move]) -> Hunt? {
  last = moves.last() else return begun(seed, record, edition)
  (try replayed(seed, record, edition, moves[..moves.size - 1])).after(last)
}

// Whether its history leads to just this hunt, down to Loki's route and his luck.
pub spec fn Hunt.is_resumable(self) -> Bool {
  identical(replayed(@history.seed, @history.record, @history.edition, @history.moves), some(self))
}

// Returns the hunt that has this history, or none if one of its moves couldn't have been made.
pub fn Hunt.resume(history: History) -> Hunt? {
  claim identical(result, replayed(history.seed, history.record, history.edition, history.moves))
  claim if result is some(hunt) { hunt.is_resumable() }

  var hunt = try begun(history.seed, history.record, history.edition)
  for at, move in history.moves {
    invariant identical(
      some(hunt),
      replayed(history.seed, history.record, history.edition, history.moves[..at]),
    )
    invariant hunt.is_resumable()

    hunt = try hunt.after(move)
  }

  hunt
}

// Returns the hunt after this move, or none if it isn't allowed.
pub fn Hunt.after(take self, move: Move) -> Hunt? {
  if not move.is_allowed_in(@chase) { return none }

  var next = self
  next.play(move)
  next
}

pub proof fn stays_resumable(hunt: Hunt, move: Move) {
  require hunt.is_resumable()

  claim if hunt.after(move) is some(next) { next.is_resumable() }
}

pub fn Hunt.reach(self) -> Reach { @earlier_casts.size + 1 }

// Returns how many casts were made in each reach so far, including this one.
pub fn Hunt.casts_by_reach(self) -> List<Size> { @earlier_casts + [@chase.clues.size] }

pub fn Hunt.stage(self) -> Stage {
  match @chase.outcome {
    :under_way => :chasing
    :caught => if @reach() == reach_count { :won } else { :between_reaches }
    :given_up | :escaped => :lost
  }
}

pub fn Hunt.is_over(self) -> Bool { @stage() is :won | :lost }

pub fn Hunt.play(edit self, move: Move) {
  require move.is_allowed_in(@chase)

  spec was = old self

  claim move.leads(was.chase, @chase)

  // Only a catch in the first three reaches leads on to the next. Any other end leads to a new
  // hunt, and only that changes the word list.
  claim if move is not :go_on {
    @earlier_casts == was.earlier_casts and @history.edition == was.history.edition
  } else if was.chase.outcome is :caught and was.earlier_casts.size < 3 {
    @earlier_casts == was.earlier_casts + [was.chase.clues.size]
      and @history.edition == was.history.edition
  } else {
    @is_new(river.latest)
  }

  // Only a catch changes the record, which is then the better of this hunt's score and the old one.
  claim if @chase.outcome is :caught {
    @record is some(best)
      and (best.reaches > @earlier_casts.size + 1
        or (best.reaches == @earlier_casts.size + 1
          and best.casts <= @earlier_casts.sum() + @chase.clues.size))
      and (@record == was.record
        or (best.reaches == @earlier_casts.size + 1
          and best.casts == @earlier_casts.sum() + @chase.clues.size))
  } else {
    @record == was.record
  }

  @history.moves.push(move)
  match move {
    :cast(net) => {
      @chase.cast(net, edit @rng) catch _ { panic("an allowed cast is in the river") }
      @casts_left -= 1
      if @chase.outcome is :caught {
        score = Score {
          reaches: @earlier_casts.size + 1,
          casts: @earlier_casts.sum() + @chase.clues.size,
        }

        if score.reaches < reach_count { @casts_left += reward }
        if score.beats(@record) { @record = score }
      } else if @casts_left == 0 {
        @chase.let_escape()
      }
    }

    :give_up => @chase.give_up()
    :go_on if @is_over() => self = Hunt.begin(@rng.below(Int.max_value()), @record, river.latest)
    :go_on => {
      next = @reach() + 1
      @earlier_casts.push(@chase.clues.size)
      @chase = Chase.begin(edit @rng, rules_in(next), @history.edition)
    }
  }
}
