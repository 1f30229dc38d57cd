import ./meaning { Meaning }
import ./notebook { Notebook }
import ./phrase { Phrase }

pub const slack: Meaning = :call(:slack)
pub const tight: Meaning = :call(:tight)
pub const cello: Meaning = :memory("My daughter Anna is learning the cello.")

pub fn agree(edit notebook: Notebook, line: Str, meaning: Meaning) {
  notebook.add(notebook.draft(Phrase(line), meaning, :player, :base_camp))
}

// "Rope" is part of two of these sentences.
pub fn three_sentences() -> Notebook {
  var notebook = Notebook()
  agree(edit notebook, "Give me some slack on the rope.", slack)
  agree(edit notebook, "Keep the rope good and tight.", tight)
  agree(edit notebook, cello.plain(), cello)
  notebook
}
