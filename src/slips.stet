// Slips of the finger: lines that are one step from a word that's been agreed.
import ./answers { answer_in, has_objection_words }
import ./meaning { calls_in }
import ./notebook { Entry }
import ./phrase { Phrase }

const min_letters = 4

// The agreed words that the line is a slip for, oldest first, each in the form in which it's said.
// `pending` is the reading that's waiting to stand. It counts as agreed, since a slip is no
// objection.
pub fn intended(typed: Phrase, agreed: [Entry], pending: Entry?) -> List<Entry> {
  spec can_slip = typed.size() == 1
    and answer_in(typed) is none
    and not has_objection_words(typed)
    and calls_in(typed).is_empty()
    and not (pending is some(entry) and typed.is_part_of(entry.phrase))
    and every entry in agreed { not typed.is_part_of(entry.phrase) }

  claim result.is_empty() or can_slip
  claim every word in result {
    word.phrase.size() == 1
      and ((pending is some(entry) and word.phrase.has_same_words(entry.phrase))
        or any entry in agreed { word.phrase.has_same_words(entry.phrase) })
  }

  [key] = typed.keys else return []
  if (pending is some(entry) and typed.is_part_of(entry.phrase))
      or agreed.any(entry => typed.is_part_of(entry.phrase))
      or speaks_for_itself(typed) {
    return []
  }

  // A final s may be a plural's, as in "celos", or the word's own, as in "toas".
  forms = ([key] + typed.spellings()).map(form => form.char_list())
  var near = agreed.filter(entry => is_near(forms, entry))
  if pending is some(entry) and is_near(forms, entry) { near.push(entry) }
  near.map(entry => as_word(entry))
}

fn speaks_for_itself(line: Phrase) -> Bool {
  answer_in(line) is not none or has_objection_words(line) or not calls_in(line).is_empty()
}

// Whether the entry is for a word by itself that's long enough, and one step from any of these.
fn is_near(forms: [List<Char>], entry: Entry) -> Bool {
  if entry.phrase.different_words != 1 { return false }
  word = entry.phrase.keys[0].char_list()
  word.size >= min_letters
    and forms.any(form => is_one_step(form, word))
    and entry.briefly().phrase.size() == 1
}

fn as_word(entry: Entry) -> Entry {
  Entry { ..entry, phrase: entry.briefly().phrase.unpunctuated() }
}

// A step is a letter added, left out or changed, or two neighbouring letters swapped.
fn is_one_step(a: [Char], b: [Char]) -> Bool {
  var same = 0
  while same < a.size and same < b.size and a[same] == b[same] { same += 1 }
  x = a[same..]
  y = b[same..]
  if x.is_empty() or y.is_empty() { return x.size + y.size == 1 }

  is_swap = x.size > 1 and y.size > 1 and x[0] == y[1] and x[1] == y[0] and x[2..] == y[2..]
  x[1..] == y or x == y[1..] or x[1..] == y[1..] or is_swap
}
