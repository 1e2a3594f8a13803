// What a whole word at the prompt does. Nothing calls these functions, which are only here for
// their claims.
part of input

// Typing any word in the list, and then Enter, casts it, unless a hunt can't be saved.
pub fn casts_what_is_typed(edit state: App, net: Word) -> ProofOnly<Bool> {
  require state.chase().outcome is :under_way and state.menu is :closed and state.typed.is_empty()
  require state.chase().words.has(net)

  claim result

  spec before = state
  _ = press(edit state, :char(Char(net.letters[0])))
  _ = press(edit state, :char(Char(net.letters[1])))
  _ = press(edit state, :char(Char(net.letters[2])))
  _ = press(edit state, :char(Char(net.letters[3])))
  _ = press(edit state, :enter)
  proof_only(state.has_played(before, :cast(net)))
}

// Typing any other letters, however few or many, and then Enter, costs nothing.
pub fn refuses_what_is_mistyped(edit state: App, letters: [u8]) {
  require state.chase().outcome is :under_way and state.menu is :closed and state.typed.is_empty()
  require every letter in letters { letter is 'a'..='z' | 'A'..='Z' }
  proved require every net in state.chase().words {
    not net.is_spelled(letters.map(letter => letter.lower_ascii()))
  }

  claim state.has_same_game(old state) and state.refusal is not none

  for at, letter in letters {
    invariant state.has_same_game(old state) and state.menu is :closed
    invariant if at <= 4 {
      state.typed.bytes == letters[..at].map(letter => letter.lower_ascii())
    } else {
      state.typed.size > 4
    }

    _ = press(edit state, :char(Char(letter)))
  }

  _ = press(edit state, :enter)
}
