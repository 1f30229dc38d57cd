import ./fixtures { agree, cello, slack, three_sentences, tight }

test "a fragment could stand for each thing that it's part of" {
  notebook = three_sentences()
  expect notebook.readings(Phrase("some slack")) == [slack]
  expect notebook.readings(Phrase("the rope")) == [slack, tight]
  expect notebook.readings(Phrase("more slack")).is_empty()
}

test "shared words bring a thing to mind" {
  notebook = three_sentences()
  expect notebook.near_misses(Phrase("more slack")) == [slack]
  expect notebook.near_misses(Phrase("Anna and her cello")) == [cello]
  expect notebook.near_misses(Phrase(each("the yeti", "Anna would love this"))).is_empty()
}

test "a small step keeps half of the words, and their sense" {
  var notebook = three_sentences()
  expect notebook.is_small_step(Phrase("give me some slack"))
  expect not notebook.is_small_step(Phrase(each("some slack", "give me some on")))

  agree(edit notebook, "give me some slack", slack)
  expect notebook.is_small_step(Phrase("some slack"))

  agree(edit notebook, "Don't let it go", tight)
  expect not notebook.is_small_step(Phrase("let it go"))
}

test "a phrase is written down once" {
  var notebook = three_sentences()
  agree(edit notebook, "Anna's cello", cello)
  agree(edit notebook, "CELLO, ANNA!", cello)
  expect notebook.entries.size == 4
}

test "shorthand leaves out what has become ambiguous" {
  var notebook = three_sentences()
  agree(edit notebook, "slack", slack)
  expect notebook.shorthand(slack).map(entry => entry.phrase.size()) == [1, 7]

  agree(edit notebook, "Take in the slack", tight)
  expect notebook.shorthand(slack).map(entry => entry.phrase.size()) == [7]
}

fn source(notebook: Notebook, line: Str, meaning: Meaning) -> Text {
  notebook.draft(Phrase(line), meaning, :player, :ridge).origin.sentence
}

test "a phrase goes back to the sentence that it came from" {
  var notebook = three_sentences()
  agree(edit notebook, "Let the dog off the lead", slack)
  expect source(notebook, "dog", slack) == "Let the dog off the lead."
  expect source(notebook, each("slack", "banana"), slack) == "Give me some slack on the rope."
  expect source(notebook, "Anna plays it every night", cello) == cello.plain()
  expect source(notebook, "tea", :call(:drink)) == "Pass me the flask."
}
