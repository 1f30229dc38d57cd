// A line of speech, and the words in it.
import unicode

pub type Phrase {
  pub readonly text: Text,
  pub readonly keys: List<Text>,  // One for each word, in the form in which words are compared.

  // Saying a word again takes breath, but tells her nothing more.
  pub readonly different_words: Size,
}
  // The words that are counted are those of the text that gets printed.
  claim @keys.size == word_count(@text)
  claim @different_words == Set.of(@keys).size

// A word is whatever has a letter or a digit in it, between spaces and punctuation.
pub spec fn word_count(text: Str) -> Int {
  text.chars.remaining()
    .split_where(c => parts_words(c))
    .count(run => run.any(c => unicode.is_letter(c) or unicode.is_digit(c)))
}

// Anyone has the breath for this, at any height.
pub spec fn is_one_word(text: Str) -> Bool {
  opaque
  has_no_gap(text) and word_count(text) == 1
}

// A few letters and a closing mark make one word.
pub proof fn closed_word(text: Str) {
  require text.size > 1, text[text.size - 1] is '.' | '?'
  require every at in 0..text.size - 1 { text[at] is 'a'..='z' | 'A'..='Z' }
  claim is_one_word(text)

  chars = text.chars.remaining()
  utf8_ascii(text)
  prove chars.size == text.size
  prove every at, c in chars { Int(c) == Int(text[at]) }
  prove every c: Char {
    if c is 'a'..='z' | 'A'..='Z' {
      unicode.is_letter(c) and not parts_words(c) and not is_gap(c)
    }
  }
}

spec fn has_no_gap(text: Str) -> Bool { text.chars.remaining().all(c => not is_gap(c)) }

spec fn parts_words(c: Char) -> Bool {
  c != '\'' and c != '’' and (c.is_space() or unicode.is_punctuation_or_symbol(c))
}

// Anything shorter is a fragment, which means nothing until it's been agreed on.
pub const min_sentence_words = 4

const zero_width_space: Char = '\u{200b}'

// Control characters become spaces, so the text is safe to print.
pub fn Phrase.new(line: Str) -> Phrase {
  claim if has_no_gap(line) { result.text == line }

  text = if line.chars.any(is_gap) { single_spaced(line) } else { copy line }
  keys = split_words(text).map(word => key_of(word))
  Phrase { text, different_words: Set.of(keys).size, keys }
}

pub fn Phrase.size(self) -> Size { @keys.size }

pub fn Phrase.is_sentence(self) -> Bool { @different_words >= min_sentence_words }

// The words as they were written, without the punctuation between them.
pub fn Phrase.words(self) -> List<Text> { split_words(@text) }

// Like the keys, but each keeps its final s.
pub fn Phrase.spellings(self) -> List<Text> { @words().map(word => folded(word).replace("'", "")) }

// Whether this could be a shortening of `longer`. The order of the words doesn't matter.
pub fn Phrase.is_part_of(self, longer: Phrase) -> Bool {
  claim result == every key in @keys { longer.keys.has(key) }

  @keys.all(key => longer.keys.has(key))
}

pub fn Phrase.has_same_words(self, other: Phrase) -> Bool {
  @is_part_of(other) and other.is_part_of(self)
}

// Whether the other's words appear here side by side, and in order.
pub fn Phrase.quotes(self, other: Phrase) -> Bool { @has_run(other.keys) }

pub fn Phrase.has_run(self, keys: [Text]) -> Bool {
  " {@keys.join(" ")} ".contains(" {keys.join(" ")} ")
}

// The words with a capital letter and a new closing mark, as in "Some slack?".
pub fn Phrase.ending_in(self, mark: Str) -> Text { capitalized(@words().join(" ")) + mark }

// The same words with a capital and a period, unless the capital would make another word of the
// first, as it does of a dotless i.
pub fn Phrase.as_statement(self) -> Phrase {
  claim result.keys == @keys

  written = Phrase(@ending_in("."))
  if written.keys == @keys { written } else { self }
}

// Just the words, as in "Sardines" for "Sardines!", unless they wouldn't read back the same.
pub fn Phrase.unpunctuated(self) -> Phrase {
  claim result.keys == @keys

  written = Phrase(@words().join(" "))
  if written.keys == @keys { written } else { self }
}

// Each word just once, as in "More slack" for "More slack, more slack!".
pub fn Phrase.without_repeats(self) -> Phrase {
  claim result.has_same_words(self)

  if @different_words == @size() { return self }
  var seen = Set<Text>(), kept = List<Text>()
  for word in @words() {
    if seen.add(key_of(word)) { kept.push(word) }
  }

  shorter = Phrase(kept.join(" "))
  if not shorter.has_same_words(self) { panic("a word reads back as itself") }
  shorter
}

// What follows an opening of just these words, if a comma, a period or an exclamation mark sets it
// off, as "slack" follows "No, no!". Otherwise it's the whole phrase.
pub fn Phrase.after_opening(self, openers: [Text]) -> Phrase {
  chars = @text.char_list()
  spans = word_spans(chars)
  first_other = @keys.find_where(key => not openers.has(key)) else @size() - 1
  for next in reverse 1..=first_other {
    gap = chars[spans[next - 1].end..spans[next].start]
    if not gap.any(c => c is ',' | '.' | '!') { continue }

    // The rest keeps an opening quotation mark or bracket, or it would have only the closing one.
    start = spans[next].start - if gap.last() is some('"' | '“' | '‘' | '(') { 1 } else { 0 }
    return Phrase(Text.from_chars(chars[start..]))
  }

  self
}

// The text as it would be written in a paragraph, since players seldom type capitals or periods.
pub fn Phrase.punctuated(self) -> Text {
  is_closed = @text.char_list().last() is some('.' | '!' | '?' | '…')
  capitalized(@text) + if is_closed { "" } else { "." }
}

fn single_spaced(line: Str) -> Text {
  unicode.split_where(line, is_gap).filter(piece => not piece.is_empty()).join(" ")
}

fn capitalized(text: Str) -> Text {
  var output = ""
  for c in text.chars {
    output.push_char(if output.is_empty() { unicode.title_char(c) } else { c })
  }

  output
}

fn is_gap(c: Char) -> Bool {
  c.is_space() or c.is_unsafe_to_print() or c == zero_width_space
}

fn is_apostrophe(c: Char) -> Bool { c is '\'' | '’' }

fn is_in_word(c: Char) -> Bool {
  is_apostrophe(c) or not (c.is_space() or unicode.is_punctuation_or_symbol(c))
}

// Where a word is among the characters of a text.
data Span { start: Size, end: Size }

// Hyphens and commas part words too, or "give-me-slack" would take only one word of breath.
fn word_spans(chars: [Char]) -> List<Span> {
  claim result.size == chars
    .split_where(c => parts_words(c))
    .count(run => run.any(c => unicode.is_letter(c) or unicode.is_digit(c)))

  runs = chars.split_where(c => not is_in_word(c))
  var spans = List<Span>(), start = 0
  for at, run in runs {
    invariant spans.size == runs[..at].count(done => is_word(done))

    if is_word(run) { spans.push(Span { start, end: start + run.size }) }
    start += run.size + 1
  }

  spans
}

fn is_word(run: [Char]) -> Bool { run.any(c => unicode.is_letter(c) or unicode.is_digit(c)) }

fn split_words(text: Str) -> List<Text> {
  claim result.size == word_count(text)

  chars = text.char_list()
  word_spans(chars).map(span => without_quotes(Text.from_chars(chars[span.start..span.end])))
}

fn without_quotes(word: Str) -> Text { unicode.trim_where(word, is_apostrophe) }

// An unseen mark that follows some emoji, and so begins any word that's typed right after one.
const emoji_style = "\u{fe0f}"

fn folded(word: Str) -> Text {
  unicode.name_key(word).replace(emoji_style, "").replace("’", "'")
}

// Ignores case, apostrophes and a final s, so that "Lemons" recalls "lemon", and "Chris's" "Chris".
fn key_of(word: Str) -> Text {
  key = folded(word).trim_suffix("'s").replace("'", "")
  if key.size > 2 { key.trim_suffix("s") } else { key }
}
