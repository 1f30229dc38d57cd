import ./fixtures { agree, slack, steps_from }
import ./notebook { Notebook }

// The words that the line is a slip for. It makes no difference if the last has yet to stand.
fn words_for(line: Str, phrases: [Str]) -> List<Text> {
  var notebook = Notebook()
  for phrase in phrases { agree(edit notebook, phrase, slack) }
  entries = notebook.entries
  found = intended(Phrase(line), entries, none)
  expect intended(Phrase(line), entries[..entries.size - 1], entries.last()) == found
  found.map(entry => entry.phrase.text)
}

test "a slip is one step from the word, without case, apostrophes or a final s" {
  for line in ["slakc", "lsack", "slak", "lack", "slaack", "slsck", "sl4ck", "SLAKC!", "sl'akcs"] {
    expect words_for(line, ["slack"]) == ["slack"]
  }

  for line in ["slack", "Slack's", "slkac", "sla", "klacs", "some slakc", "slakc slakc", "", "!"] {
    expect words_for(line, ["slack"]).is_empty()
  }
}

test "the word has four letters or more, counted in the same way" {
  expect words_for("hod", ["hold"]) == ["hold"]
  expect words_for(each("cafe", "caéf"), ["cafe\u{301}"]).size == 1
  for (line, word) in [("dgo", "dog"), ("beex", "bees"), ("Iwe", "I've"), ("zoe", "Zoë")] {
    expect words_for(line, [word]).is_empty()
  }
}

test "the word was agreed by itself, and is said without repeats or punctuation" {
  expect words_for("slakc", ["Give me some slack", "slack now"]).is_empty()
  expect words_for("slakc", [each("Slack!", "Slack, slack")]) == ["Slack"]
  expect words_for("nevre", ["never, never"]).is_empty()
}

test "a yes, a no, an objection, a call or a part of an agreed phrase is no slip" {
  (line, word) = each(
    ("yeah", "year"),
    ("right", "tight"),
    ("nope", "rope"),
    ("not", "knot"),
    ("cancel", "cancer"),
    ("cold", "hold"),
    ("bath", "path"),
  )
  expect words_for(line, [word, "My dog sleeps in the bath"]).is_empty()
}

test "a slip can be near several words" {
  expect words_for("bold", ["hold", "slack", "cold"]) == ["hold", "cold"]
}

test "of all short words, those one step apart are just those that a step makes of each other" {
  var words: List<Text> = [""]
  for _ in 0..5 {
    words = [""] + words.flat_map(word => ["a", "b", "c"].map(letter => word + letter))
  }

  for a in words {
    near = Set.of(steps_from(a, "abc"))
    for b in words {
      expect is_one_step(a.char_list(), b.char_list()) == near.has(b)
    }
  }
}
