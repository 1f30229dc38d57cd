import ./fixtures { agree, slack, three_sentences, tight }

fn texts(notebook: Notebook, meaning: Meaning) -> List<Text> {
  wordings(notebook, meaning).map(wording => wording.text)
}

test "each of her idioms is a sentence, followed by parts of it" {
  meaning = each(Call.all.map(call => Meaning.call(call)) + [lemon_tree])
  phrases = idioms(meaning).map(idiom => Phrase(idiom))
  whole = phrases.first() else return
  expect whole.is_sentence() and phrases.all(phrase => phrase.is_part_of(whole))
}

test "she shortens an idiom once it's been understood, and while it's unambiguous" {
  var notebook = Notebook()
  expect texts(notebook, tight) == [idioms(tight)[0], "Keep the rope tight."]

  agree(edit notebook, idioms(tight)[0], tight)
  expect texts(notebook, tight).has("Sardines!")

  agree(edit notebook, "I miss sardines on toast", :memory("I miss sardines on toast"))
  expect not texts(notebook, tight).has("Sardines!")
}

test "she borrows the player's shorthand" {
  var notebook = three_sentences()
  agree(edit notebook, "banana", slack)
  expect texts(notebook, slack)[0] == "Banana!"
}

test "she doesn't make shorthand of a word that's needed for answering her" {
  var notebook = Notebook()
  agree(edit notebook, "Yes, pay out right now", slack)
  expect texts(notebook, slack) == ["Give me some slack.", "Pay!"]
}

test "only a listed number is an action" {
  expect action_in("1") == :pay_out and action_in("6") == :listen
  expect action_in(each("0", "7", "-9223372036854775808", "one", "1 2")) is none
}
