import ./borrowing
import ./fixtures { agree, cello, slack, three_sentences, tight }
import ./meaning { Call }
import ./voice

const crevasse = Memento {
  meaning: slack,
  speaker: :player,
  stage: :glacier,
  echo: "Like at the crevasse.",
}

fn saying(speaker: Speaker, word: Str, meaning: Meaning) -> Turn {
  entry = three_sentences().draft(Phrase(word), meaning, speaker, :summit)
  Turn { speaker, phrase: entry.phrase, sense: :meant(entry) }
}

test "a word means its whole sentence, and the times that it was needed" {
  expect gloss(saying(:player, "slack", slack), [crevasse])
    == "Give me some slack on the rope. Like at the crevasse."
  expect gloss(saying(:player, "tight", tight), [crevasse])
    == "Keep the rope good and tight. I told you that at Base Camp, and it's still true."
}

test "she doesn't speak of the player's life as her own" {
  expect gloss(saying(:partner, "cello", cello), [crevasse])
    == "As you said at Base Camp: “{cello.plain()}” I've carried that all the way up."
  expect gloss(saying(:partner, "slack", slack), [crevasse]).ends_with("forgotten the Glacier.")
}

test "a word means nothing until it's explained, and then only its latest use does" {
  var talk = Talk()
  for word in ["rope", "rope", "yes"] {
    talk.add(Turn { speaker: :player, phrase: Phrase(word), sense: :unshared })
  }

  talk.explain(three_sentences().draft(Phrase("rope"), slack, :player, :summit))
  expect talk.as_spoken().map(row => row.text) == ["rope", "rope", "yes"]
  expect talk.as_meant([crevasse]).map(row => row.text) == [
    "Rope. [Only you know what this meant.]",
    "Give me some slack on the rope. Like at the crevasse.",
    "Yes, just that.",
  ]
}

test "she answers on the same topic, and then with what's left" {
  var notebook = three_sentences(), talk = Talk()
  for (word, meaning) in [("rope", tight), ("cello", cello), ("slack", slack)] {
    agree(edit notebook, word, meaning)
  }

  expect talk.fresh_word(notebook, tight)?.meaning == slack
  talk.add(saying(:partner, "slack", slack))
  expect talk.fresh_word(notebook, tight)?.meaning == cello
  talk.add(saying(:partner, "cello", cello))
  expect talk.fresh_word(notebook, tight) is none
}

// All that she would make of each shortening of a fragment, and do with it herself.
fn uses_of(fragment: Str, words: [Text]) -> Text {
  var notebook = three_sentences()
  agree(edit notebook, fragment, cello)
  steps = words.map(word => notebook.is_small_step(Phrase(word)))
  recalled = words.map(word => notebook.near_misses(Phrase("{word} is on my mind")).size)
  borrowed = borrowing.fragments(notebook, cello).map(phrase => phrase.keys)
  at_camp = Stage.all.map(stage => voice.keepsake(notebook, stage.allowance)?.phrase.keys else [])
  on_summit = Talk().fresh_word(notebook, slack)?.phrase.keys else []
  hint = guide.at_camp(notebook, none, :high_camp)
  "{steps} {recalled} {borrowed} {at_camp} {on_summit} {hint}"
}

type Word = anna | cello | daughter
type Fragment = List<Word> where 1 <= it.size <= 5

test "repeats in an agreed fragment change nothing that she does with it" (fragment: Fragment) {
  said = fragment.map(word => word.name)
  once = Set.of(said.map(word => copy word)).keys()
  expect uses_of(said.join(" "), once) == uses_of(once.join(" "), once)
}

test "a word for a sentence that nobody said opens with its meaning, and credits nobody" {
  call = each(Call.all)
  coiner = each(Speaker.all)
  var notebook = Notebook()
  notebook.add(notebook.draft(Phrase("ripe banana"), :call(call), coiner, :glacier))
  for word in ["banana", "mango"] {
    entry = notebook.draft(Phrase(word), :call(call), :player, :summit)
    for speaker in Speaker.all {
      text = gloss(Turn { speaker, phrase: entry.phrase, sense: :meant(entry) }, [crevasse])
      expect text.starts_with(call.plain)
      expect not ["said", "told", "listening"].any(verb => text.contains(verb))
    }
  }
}
