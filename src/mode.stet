// Which of the two games is being played.
import ./chase { Chase }
import ./hunt { Hunt }
import ./move { Move }
import ./single { Single }

pub type Mode = single(Single) | hunt(Hunt)

// Returns the chase that's under way, or the one that has just ended.
pub fn Mode.chase(self) -> read Chase {
  match self {
    :single(single) => single.chase
    :hunt(hunt) => hunt.chase
  }
}

pub fn Mode.play(edit self, move: Move) {
  require move.is_allowed_in(@chase())

  claim move.leads((old self).chase(), @chase())

  match edit self {
    :single(single) => single.play(move)
    :hunt(hunt) => hunt.play(move)
  }
}
