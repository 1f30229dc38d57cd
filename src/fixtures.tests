import ./meaning { Meaning }
import ./notebook { Notebook }
import ./phrase { Phrase }

pub const slack: Meaning = :call(:slack)
pub const tight: Meaning = :call(:tight)
pub const cello: Meaning = :memory("My daughter Anna is learning the cello.")

pub fn agree(edit notebook: Notebook, line: Str, meaning: Meaning) {
  notebook.add(notebook.draft(Phrase(line), meaning, :player, :base_camp))
}

// "Rope" is part of two of these sentences.
pub fn three_sentences() -> Notebook {
  var notebook = Notebook()
  agree(edit notebook, "Give me some slack on the rope.", slack)
  agree(edit notebook, "Keep the rope good and tight.", tight)
  agree(edit notebook, cello.plain(), cello)
  notebook
}

// Every line that's a step from the word, if the step uses one of these letters.
pub fn steps_from(word: Str, letters: Str) -> List<Text> {
  var found = List<Text>()
  for at in 0..=word.size {
    head = word[..at]
    tail = word[at..]
    for letter in letters.chars { found.push("{head}{letter}{tail}") }
    if tail.size < 1 { continue }
    found.push("{head}{tail[1..]}")
    for letter in letters.chars { found.push("{head}{letter}{tail[1..]}") }
    if tail.size > 1 { found.push("{head}{tail[1..2]}{tail[..1]}{tail[2..]}") }
  }

  found.filter(other => other != word)
}
