// The state of the interface, and what the player can do to it. There are no ports here.
import random { Rng }
import ./chase { Chase }
import ./river
import ./word { Word }

// Why Enter didn't cast a net.
pub type Refusal = too_short | unknown(Word)

pub type App {
  pub readonly chase: Chase,
  pub readonly typed: Text = "",
  pub readonly refusal: Refusal? = none,
  pub shows_hiding_places: Bool = false,
  pub is_menu_open: Bool = false,
  // The fewest casts that have caught him since the program started.
  pub readonly best: Size? = none,
  rng: Rng,
}
  // Every chase that's played is in the built-in list.
  claim @chase.words[..] == river.built_in

pub fn App.new(seed: Int) -> App {
  var rng = random.new(seed)
  App { chase: Chase.begin(edit rng), rng }
}

// Anything but a letter from A to Z is ignored, as is a fifth letter.
pub fn App.type_letter(edit self, key: Char) {
  letter = key.lower_ascii()
  if letter is 'a'..='z' and @typed.size < word.length {
    @typed.push_char(letter)
    @refusal = none
  }
}

pub fn App.erase_letter(edit self) {
  _ = @typed.pop()
  @refusal = none
}

pub fn App.cast_typed_word(edit self) {
  require @chase.outcome is :under_way

  // A refused word isn't a turn.
  claim if @refusal is not none { identical(@chase, old @chase) }

  net = Word.parse(@typed) else {
    @refusal = :too_short
    return
  }

  @typed.clear()
  @refusal = none
  @chase.cast(net, edit @rng) catch _ { @refusal = :unknown(net) }
  if @chase.outcome is :caught {
    casts = @chase.clues.size
    @best = min(casts, @best else casts)
  }
}

pub fn App.give_up(edit self) {
  require @chase.outcome is :under_way

  @chase.give_up()
  @typed.clear()
  @refusal = none
}

pub fn App.begin_again(edit self) {
  require @chase.outcome is not :under_way

  @chase = Chase.begin(edit @rng)
}
