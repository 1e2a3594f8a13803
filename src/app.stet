// The state of the interface, and what the player can do to it.
import ./chase { Chase }
import ./hunt { Hunt }
import ./mode { Mode, NotSaved, Saves }
import ./move { Move }
import ./single { Single }
import ./word { Word }

// How many letters the prompt keeps.
const max_typed = 12

// Why Enter didn't cast a net, or another move wasn't made.
pub type Refusal = wrong_length | unknown(Word) | not_saved(NotSaved)

// While a chase is under way, the menu asks before it gives up or quits.
pub type Menu = closed | open | asking_to_give_up | asking_to_quit

pub type App {
  pub readonly mode: Mode,
  pub readonly typed: Text = "",
  pub readonly refusal: Refusal? = none,
  pub shows_hiding_places: Bool = false,
  pub menu: Menu = :closed,
}
  // The hunt that's played is always just the one that its history would be resumed as.
  claim if @mode is :hunt(current) { current.is_resumable() }

  // The prompt holds up to twelve letters.
  claim @typed.size <= 12 and every letter in @typed.bytes { 'a' <= letter <= 'z' }

  // A chase that's under way is never replaced or rewritten.
  claim every method {
    if (old @mode).chase().outcome is :under_way { @mode.chase().continues((old @mode).chase()) }
  }

pub fn App.chase(self) -> read Chase { @mode.chase() }

// Whether nothing has happened in the game since `earlier`, and Loki's luck is as it was.
pub spec fn App.has_same_game(self, earlier: App) -> Bool { identical(@mode, earlier.mode) }

// Whether this is `earlier` after the move, or as it was because a hunt couldn't be saved.
pub spec fn App.has_played(self, earlier: App, move: Move) -> Bool {
  if @refusal is some(:not_saved(_)) {
    @mode is :hunt(_) and @has_same_game(earlier)
  } else {
    @refusal is none and @mode.is_after(earlier.mode, move)
  }
}

// Whether this is `earlier` after Enter. If what was typed is in the list, that very word has been
// played. Anything else has been refused, at no cost.
pub spec fn App.has_entered_word(self, earlier: App) -> Bool {
  if earlier.chase().words.first_where(net => net.is_spelled(earlier.typed)) is some(net) {
    @typed.is_empty() and @has_played(earlier, :cast(net))
  } else {
    @refusal is not none and @has_same_game(earlier)
  }
}

pub fn App.new(seed: Int) -> App {
  claim result.mode is :single(_) and result.chase().began_in_open_water()

  App { mode: :single(Single.new(seed)) }
}

pub fn App.hunting(take current: Hunt) -> App {
  proved require current.is_resumable()

  App { mode: :hunt(current) }
}

// Anything but a letter from A to Z is ignored, as is a thirteenth letter.
pub fn App.type_letter(edit self, key: Char) {
  claim @has_same_game(old self)
  claim if key is 'a'..='z' | 'A'..='Z' and (old @typed).size < 12 {
    @typed.bytes == (old @typed).bytes + [u8(Int(key)).lower_ascii()]
  } else {
    @typed == old @typed
  }

  letter = key.lower_ascii()
  if letter is 'a'..='z' and @typed.size < max_typed {
    @typed.push_char(letter)
    @refusal = none
  }
}

pub fn App.erase_letter(edit self) {
  claim @has_same_game(old self)
  claim @typed.bytes == (old @typed).bytes[..max((old @typed).size - 1, 0)]

  _ = @typed.pop()
  @refusal = none
}

pub fn App.cast_typed_word(edit self) {
  require @chase().outcome is :under_way

  claim never panics
  claim @has_entered_word(old self)

  // The reason that's given for a refusal is true.
  claim (@refusal == :wrong_length) == ((old @typed).size != 4)
  claim if @refusal is some(:unknown(net)) { net.is_spelled(old @typed) }

  // A word that's too short is left to be finished.
  claim if (old @typed).size < 4 { @typed == old @typed } else { @typed.is_empty() }

  net = Word.parse(@typed) else {
    if @typed.size > word.length { @typed.clear() }
    @refusal = :wrong_length
    return
  }

  @typed.clear()
  if @chase().words.has(net) { @play(:cast(net)) } else { @refusal = :unknown(net) }
}

pub fn App.give_up(edit self) {
  require @chase().outcome is :under_way

  claim @has_played(old self, :give_up)

  @play(:give_up)
  if @refusal is none { @typed.clear() }
}

pub fn App.go_on(edit self) {
  require @chase().outcome is not :under_way

  claim @has_played(old self, :go_on)

  @play(:go_on)
}

fn App.play(edit self, move: Move) {
  require move.is_allowed_in(@chase())

  claim @has_played(old self, move)
  claim (@refusal is some(:not_saved(_)))
    == (Saves.save called and not (Saves.save returned :saved))
  claim (@refusal == :not_saved(:file_changed)) == (Saves.save returned :not_saved(:file_changed))

  @refusal = none
  @mode.play(move) catch why { @refusal = :not_saved(why) }
}
