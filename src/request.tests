import ./fixtures { agree, slack, three_sentences, tight }

fn texts(notebook: Notebook, meaning: Meaning) -> List<Text> {
  wordings(notebook, meaning).map(wording => wording.text)
}

test "each of her idioms is a sentence, followed by parts of it" {
  meaning = each(Call.all.map(call => Meaning.call(call)) + [lemon_tree])
  phrases = idioms(meaning).map(idiom => Phrase(idiom))
  whole = phrases.first() else return
  expect whole.is_sentence() and phrases.all(phrase => phrase.is_part_of(whole))
}

test "she shortens an idiom once it's been understood, and while it's unambiguous" {
  var notebook = Notebook()
  expect texts(notebook, tight) == [idioms(tight)[0], "Keep the rope tight."]

  agree(edit notebook, idioms(tight)[0], tight)
  expect texts(notebook, tight).has("Sardines!")

  agree(edit notebook, "I miss sardines on toast", :memory("I miss sardines on toast"))
  expect not texts(notebook, tight).has("Sardines!")
}

test "she borrows the player's shorthand" {
  var notebook = three_sentences()
  agree(edit notebook, "banana", slack)
  expect texts(notebook, slack)[0] == "Banana!"
}

test "she doesn't make shorthand of a word that's needed for answering her" {
  var notebook = Notebook()
  agree(edit notebook, "Yes, pay out right now", slack)
  expect texts(notebook, slack) == ["Give me some slack.", "Pay!"]
}

test "only a listed number is an action" {
  expect action_in("1") == :pay_out and action_in("6") == :listen
  expect action_in(each("0", "7", "-9223372036854775808", "one", "1 2")) is none
}

test "out of a call's phrase with a negative, she picks only words that stand for it anyway" {
  negative = each("no", "not", "never", "can't", "won’t", "nothing")
  at = each(0..=4)
  words: List<Text> = ["banana", "mango", "kiwi", "loose"]
  var notebook = Notebook()
  agree(edit notebook, (words[..at] + [negative] + words[at..]).join(" "), slack)
  expect texts(notebook, slack) == ["Give me some slack.", "Loose!"]

  agree(edit notebook, "kiwi", slack)
  agree(edit notebook, "I want a mango too", slack)
  expect texts(notebook, slack)
    == ["Kiwi!", "Give me some slack.", "Mango!", "Loose!", "Mango!", "Kiwi!", "Kiwi!"]
}

test "a phrase with a negative doesn't let her shorten her own idiom for a call" {
  var notebook = Notebook()
  agree(edit notebook, "We are not sardines", tight)
  expect not texts(notebook, tight).has("Sardines!")
}

test "a negative makes no difference to the words for a memory" {
  var notebook = Notebook()
  agree(edit notebook, "It is not an orange", lemon_tree)
  expect texts(notebook, lemon_tree).has("Orange!")
}
