import ./fixtures { agree, cello, slack, three_sentences, tight }
import ./meaning { Meaning }
import ./script { Stage }

fn said_at(stage: Stage, choices: [Text]) -> Text {
  var script = Script()
  script.climb_to(stage)
  speak(edit script, choices).text
}

fn heard(notebook: Notebook, line: Str, meaning: Meaning) -> Entry {
  notebook.draft(Phrase(line), meaning, :player, :base_camp)
}

test "a question shrinks with the air" {
  notebook = three_sentences()
  choices = question(notebook, heard(notebook, "rope", tight))
  expect said_at(:base_camp, choices) == "Rope? You want it tighter?"
  expect said_at(:high_camp, choices) == "Tight?"
}

test "she asks in shorthand that's been agreed, if it isn't what she just heard" {
  var notebook = three_sentences()
  agree(edit notebook, "Anna", cello)
  expect said_at(:summit, question(notebook, heard(notebook, "cello", cello))) == "Anna?"
  expect said_at(:summit, question(notebook, heard(notebook, "Anna", cello))) == "Daughter?"
}

test "she doesn't ask about a tight rope with the word 'slack'" {
  var notebook = Notebook()
  agree(edit notebook, "No slack in the rope, ever", tight)
  expect said_at(:ridge, question(notebook, heard(notebook, "rope", tight))) == "Ever?"
}

test "a check can point with a word that she wouldn't lift from a negative for a request" {
  var notebook = Notebook()
  agree(edit notebook, "I can't continue", :call(:rest))
  expect said_at(:ridge, question(notebook, heard(notebook, "I", :call(:rest)))) == "Continue?"
  expect not borrowing.can_request_with(notebook, Phrase("Continue!"), :call(:rest))
}

test "she says a fragment back, unless it's ambiguous" {
  notebook = three_sentences()
  expect said_at(:glacier, reply(notebook, heard(notebook, "some slack", slack), :agreed))
    == "Some slack. All yours."
  expect said_at(:ridge, reply(notebook, heard(notebook, "some slack", slack), :agreed))
    == "Some slack."
  expect said_at(:summit, reply(notebook, heard(notebook, "rope", slack), :agreed)) == "Yes."
}

test "she has something to say at any height" {
  notebook = each(Notebook(), three_sentences())
  meaning = each(Call.all.map(call => Meaning.call(call)) + [cello])
  entry = heard(notebook, each("the", "two words", "a line of five words"), meaning)
  for choices in [question(notebook, entry), reply(notebook, entry, :agreed), puzzlement] {
    expect Phrase(said_at(:summit, choices)).size() == 1
  }
}
