import ./fixtures { agree, slack, steps_from }
import ./notebook { Notebook }

// The words that the line is a slip for. It makes no difference if the last has yet to stand.
fn words_for(line: Str, phrases: [Str]) -> List<Text> {
  var notebook = Notebook()
  for phrase in phrases { agree(edit notebook, phrase, slack) }
  entries = notebook.entries
  found = intended(Phrase(line), entries, none)
  expect intended(Phrase(line), entries[..entries.size - 1], entries.last()) == found
  found.map(entry => entry.phrase.text)
}

test "a slip is one step from the word, without case, apostrophes or a final s" {
  for line in ["slakc", "lsack", "slak", "lack", "slaack", "slsck", "sl4ck", "SLAKC!", "sl'akcs"] {
    expect words_for(line, ["slack"]) == ["slack"]
  }

  for line in ["slack", "Slack's", "slkac", "sla", "klacs", "some slakc", "slakc slakc", "", "!"] {
    expect words_for(line, ["slack"]).is_empty()
  }
}

test "the word has four letters or more, counted in the same way" {
  expect words_for("hod", ["hold"]) == ["hold"]
  expect words_for(each("cafe", "caéf"), ["cafe\u{301}"]).size == 1
  for (line, word) in [("dgo", "dog"), ("beex", "bees"), ("Iwe", "I've"), ("zoe", "Zoë")] {
    expect words_for(line, [word]).is_empty()
  }
}

test "the word was agreed by itself, and is said without repeats or punctuation" {
  expect words_for("slakc", ["Give me some slack", "slack now"]).is_empty()
  expect words_for("slakc", [each("Slack!", "Slack, slack")]) == ["Slack"]
  expect words_for("nevre", ["never, never"]).is_empty()
}

test "a yes, a no, an objection, a call or a part of an agreed phrase is no slip" {
  (line, word) = each(
    ("yeah", "year"),
    ("right", "tight"),
    ("nope", "rope"),
    ("not", "knot"),
    ("cancel", "cancer"),
    ("cold", "hold"),
    ("bath", "path"),
  )
  expect words_for(line, [word, "My dog sleeps in the bath"]).is_empty()
}

test "a slip can be near several words" {
  expect words_for("bold", ["hold", "slack", "cold"]) == ["hold", "cold"]
}

test "of all short words, those one step apart are just those that a step makes of each other" {
  var words: List<Text> = [""]
  for _ in 0..5 {
    words = [""] + words.flat_map(word => ["a", "b", "c"].map(letter => word + letter))
  }

  for a in words {
    near = Set.of(steps_from(a, "abc"))
    for b in words {
      expect is_one_step(a.char_list(), b.char_list()) == near.has(b)
    }
  }
}

// Few letters, so that a step often leaves an s at the end.
type Letter = b | k | s
type Letters = List<Letter> where 3 <= it.size <= 5

test "every step from a word is forgiven, wherever it leaves an s" (letters: Letters) {
  word = letters.map(letter => letter.name).join("") + "t"
  for line in steps_from(word, "bst") {
    // The plural is the word itself, and so needs no forgiving.
    if line != "{word}s" { expect words_for(line, [word]) == [word] }
  }
}

test "with its final s counted, a slip is held to the same conditions" {
  expect words_for(each("toas", "TOAS!", "toa’s"), [each("toast", "toasts")]).size == 1
  expect words_for("toas", ["toast", "My dog is called Toa"]).is_empty()
  for (line, word) in [("yes", "yest"), ("as", "ask"), ("tos", "toast")] {
    expect words_for(line, [word]).is_empty()
  }
}
