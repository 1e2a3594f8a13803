// What the player can do that changes the game. Typing, scrolling and the menu don't.
import ./chase { Chase }
import ./word { Word }

// `go_on` starts the next chase.
pub type Move = cast(Word) | give_up | go_on

pub fn Move.is_allowed_in(self, current: Chase) -> Bool {
  match self {
    :cast(net) => current.outcome is :under_way and current.words.has(net)
    :give_up => current.outcome is :under_way
    :go_on => current.outcome is not :under_way
  }
}

// Whether `now` is the chase that this move makes of `earlier`.
pub spec fn Move.leads(self, earlier: Chase, now: Chase) -> Bool {
  match self {
    :cast(net) => now.is_one_cast_after(earlier, net)
    :give_up => now.outcome is :given_up and now.continues(earlier) and now.clues == earlier.clues
    :go_on => now.outcome is :under_way and now.clues.is_empty() and now.began_in_open_water()
  }
}
