// When a line counts as a slip of the finger, and what the player says in its place.
part of game

// A command is no slip, and nor is anything while she waits for an action.
fn Game.intended(self, typed: Phrase) -> List<Phrase> {
  claim result.is_empty() or @is_speech(typed)
  claim every word in result { @is_speech(word) and word.size() == 1 }

  // Shorthand, or a part of it, is always said as it was typed.
  claim if any entry in @listener.notebook.entries { typed.is_part_of(entry.phrase) } {
    result.is_empty()
  }

  if typed.text.starts_with("/") or @scene().task is :request(_, _) { return [] }
  words = @listener.intended(typed, @focus())
  if words.any(word => word.text.starts_with("/")) { panic("no agreed word is a command") }
  words
}

// The player says the next word that a slip may have been for, so that a yes is about what was
// said.
fn Game.try_word(edit self, word: Phrase) {
  _ = @script.say(:player, word)
  @record(:player, word, :unshared)
  @script.note("You try {guide.quoted(word.text)} instead.")
}
