// Negatives, and the other words that can turn a sentence around. Together they're called hedges,
// and each belongs with the word after it.
import ./phrase { Phrase }

pub const negatives = """
  no, not, never, cannot, none, nothing, nobody, nowhere, neither, nor, ain't, aren't, can't,
  couldn't, daren't, didn't, doesn't, don't, hadn't, hasn't, haven't, isn't, mightn't, mustn't,
  needn't, shan't, shouldn't, wasn't, weren't, won't, wouldn't
  """

// "Too" can do as much as a negative, as in "The rope is too tight".
const hedges: Text = "{negatives}, too, less, enough"

const negative_keys: Set<Text> = Set.of(Phrase(negatives).keys)
const hedge_keys: Set<Text> = Set.of(Phrase(hedges).keys)

fn is_negative(key: Str) -> Bool { negative_keys.has(key) }

pub fn has_negative(phrase: Phrase) -> Bool { phrase.keys.any(key => is_negative(key)) }

pub fn is_hedge(key: Str) -> Bool { hedge_keys.has(key) }

pub fn is_hedged(phrase: Phrase) -> Bool { phrase.keys.any(key => is_hedge(key)) }

// Each word like "not" or "too" in `a` is followed by the same word in `b`, or ends both.
pub fn has_hedges_in(a: Phrase, b: Phrase) -> Bool {
  every at, key in a.keys { not is_hedge(key) or has_same_sequel(a, at, b) }
}

// The same, for just the negatives.
pub fn has_negatives_in(a: Phrase, b: Phrase) -> Bool {
  every at, key in a.keys { not is_negative(key) or has_same_sequel(a, at, b) }
}

// Whether this word of `a` is followed by the same word in `b`, or ends both.
fn has_same_sequel(a: Phrase, at: Int, b: Phrase) -> Bool {
  any other, key in b.keys {
    key == a.keys[at] and b.keys.get(other + 1) == a.keys.get(at + 1)
  }
}

// "Slack, not tight" has the same hedges as "not tight, slack", and "tight, not slack" doesn't.
pub fn has_same_hedges(a: Phrase, b: Phrase) -> Bool {
  claim if result {
    every key in b.keys {
      if is_hedge(key) { a.keys.has(key) }
    }
  }

  has_hedges_in(a, b) and has_hedges_in(b, a)
}

// Whether saying one counts as saying the other.
pub fn has_same_wording(a: Phrase, b: Phrase) -> Bool {
  a.has_same_words(b) and has_same_hedges(a, b)
}
