import ./fixtures { agree, cello, slack, three_sentences, tight }

const crevasse = Memento {
  meaning: slack,
  speaker: :player,
  stage: :glacier,
  echo: "Like at the crevasse.",
}

fn saying(speaker: Speaker, word: Str, meaning: Meaning) -> Turn {
  entry = three_sentences().draft(Phrase(word), meaning, speaker, :summit)
  Turn { speaker, phrase: entry.phrase, sense: :meant(entry) }
}

test "a word means its whole sentence, and the times that it was needed" {
  expect gloss(saying(:player, "slack", slack), [crevasse])
    == "Give me some slack on the rope. Like at the crevasse."
  expect gloss(saying(:player, "tight", tight), [crevasse])
    == "Keep the rope good and tight. I told you that at Base Camp, and it's still true."
}

test "she doesn't speak of the player's life as her own" {
  expect gloss(saying(:partner, "cello", cello), [crevasse])
    == "As you said at Base Camp: “{cello.plain()}” I've carried that all the way up."
  expect gloss(saying(:partner, "slack", slack), [crevasse]).ends_with("forgotten the Glacier.")
}

test "a word means nothing until it's explained, and then only its latest use does" {
  var talk = Talk()
  for word in ["rope", "rope", "yes"] {
    talk.add(Turn { speaker: :player, phrase: Phrase(word), sense: :unshared })
  }

  talk.explain(three_sentences().draft(Phrase("rope"), slack, :player, :summit))
  expect talk.as_spoken().map(row => row.text) == ["rope", "rope", "yes"]
  expect talk.as_meant([crevasse]).map(row => row.text) == [
    "Rope. [Only you know what this meant.]",
    "Give me some slack on the rope. Like at the crevasse.",
    "Yes, just that.",
  ]
}

test "she answers on the same topic, and then with what's left" {
  var notebook = three_sentences(), talk = Talk()
  for (word, meaning) in [("rope", tight), ("cello", cello), ("slack", slack)] {
    agree(edit notebook, word, meaning)
  }

  expect talk.fresh_word(notebook, tight)?.meaning == slack
  talk.add(saying(:partner, "slack", slack))
  expect talk.fresh_word(notebook, tight)?.meaning == cello
  talk.add(saying(:partner, "cello", cello))
  expect talk.fresh_word(notebook, tight) is none
}
