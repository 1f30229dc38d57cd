// Which words she may borrow from the phrases that have worked, to put in a check or a request.
import ./answers { is_lone_answer }
import ./meaning { Meaning, calls_in, is_telling }
import ./negation { has_negative, is_hedge }
import ./notebook { Notebook }
import ./phrase { Phrase }

// The agreed fragments that can only mean this, shortest first.
pub fn fragments(notebook: Notebook, meaning: Meaning) -> List<Phrase> {
  notebook.shorthand(meaning).map(entry => entry.phrase).filter(phrase => not phrase.is_sentence())
}

// The single words of this meaning's phrases that belong to nothing else, longest first. She
// leaves out words like "right", which the player needs for answering her.
pub fn telling_words(notebook: Notebook, meaning: Meaning) -> List<Phrase> {
  notebook.entries_for(meaning)
    .flat_map(entry => entry.phrase.words().map(word => Phrase(word)))
    .filter(word => word.keys.all(key => is_telling(key)) and can_point_to(notebook, word, meaning))
    .filter(word => not is_lone_answer(word))
    .sorted_by(word => -word.text.size)
}

// Whether the words are enough to point to this meaning. If they haven't been agreed, they mustn't
// say something else, as the "slack" of "Give me no slack" would.
fn can_point_to(notebook: Notebook, words: Phrase, meaning: Meaning) -> Bool {
  keeps_sense =
    calls_in(words).all(call => meaning == :call(call)) and words.keys.any(key => not is_hedge(key))
  notebook.can_only_mean(words, meaning) and (keeps_sense or notebook.knows(words, meaning))
}

// A check only has to point, since a note spells out what she's asking. But the player acts on a
// request with no such note, and its words then become shorthand. So they also mustn't have lost a
// negative, as "Continue!" would have if she had only heard it in "I can't continue". Words that
// are agreed, or that name the call, are safe, and a memory has no opposite to be taken for.
pub fn can_request_with(notebook: Notebook, words: Phrase, meaning: Meaning) -> Bool {
  if not can_point_to(notebook, words, meaning) { return false }
  :call(call) = meaning else return true

  calls_in(words).has(call)
    or notebook.knows(words, meaning)
    or words.keys.all(key => was_used_without_negative(notebook, key, meaning))
}

// Whether the word is in an agreed phrase for this meaning that has no negative.
fn was_used_without_negative(notebook: Notebook, key: Text, meaning: Meaning) -> Bool {
  notebook.entries.any(entry => {
    entry.meaning == meaning and entry.phrase.keys.has(key) and not has_negative(entry.phrase)
  })
}
