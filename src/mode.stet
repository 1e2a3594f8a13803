// Which of the two games is being played.
import ./chase { Chase }
import ./hunt { History, Hunt, is_no_worse, stays_resumable }
import ./move { Move }
import ./single { Single }

// `file_changed` means that something else has been put in the hunt's file, which is left alone.
pub type NotSaved = file_changed | save_failed

// Where a hunt is kept.
pub port Saves {
  save(history: History) keeps within forever -> saved | not_saved(NotSaved)
}

// A single chase has no file.
pub type Nowhere {}

pub Nowhere is Saves {
  fn save(self, _history: History) -> Saves.save { :not_saved(:save_failed) }
}

default Saves = Nowhere {}

pub type Mode = single(Single) | hunt(Hunt)

// Returns the chase that's under way, or the one that has just ended.
pub fn Mode.chase(self) -> read Chase {
  match self {
    :single(single) => single.chase
    :hunt(hunt) => hunt.chase
  }
}

// Whether this is `earlier` after the move, with its best score or its record kept.
pub spec fn Mode.is_after(self, earlier: Mode, move: Move) -> Bool {
  move.leads(earlier.chase(), @chase()) and match earlier {
    :single(was) => self is :single(now) and now.has_best_after(was)
    :hunt(was) => self is :hunt(now) and is_no_worse(now.record, was.record)
  }
}

// A hunt's move is tried on a copy, which only takes the hunt's place once it has been saved.
pub fn Mode.play(edit self, move: Move) {
  require move.is_allowed_in(@chase())

  claim if succeeds { @is_after(old self, move) } else { identical(self, old self) }
  claim if (old self) is :hunt(was) and was.is_resumable() {
    self is :hunt(now) and now.is_resumable()
  }

  // A single chase saves nothing. A hunt's move is made exactly when the hunt that follows is
  // saved.
  claim match self {
    :single(_) => succeeds and Saves.save never called
    :hunt(hunt) => Saves.save.calls.size == 1
      and if succeeds {
        last Saves.save(history) returned :saved and identical(history, hunt.history)
      } else {
        not (Saves.save returned :saved)
      }
  }

  claim (fails NotSaved.file_changed) == (Saves.save returned :not_saved(:file_changed))

  match edit self {
    :single(single) => single.play(move)
    :hunt(hunt) => {
      next = (copy hunt).after(move) else panic("the move is allowed")
      proof if hunt.is_resumable() { stays_resumable(hunt, move) }
      match Saves.save(next.history) {
        :saved => hunt = next
        :not_saved(why) => fail why
        else => fail NotSaved.save_failed
      }
    }
  }
}
