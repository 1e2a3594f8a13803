import ./word { Word }

pub fn spell(text: Str) -> Word { Word.parse(text) else panic("that isn't four letters") }

pub fn spell_all(text: Str) -> List<Word> { text.words().map(entry => spell(entry)) }
