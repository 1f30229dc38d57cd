test "punctuation parts words, and isn't a word itself" {
  expect Phrase("Give me some slack!").size() == 4
  expect Phrase("give-me,some_slack/now").size() == 5
  expect Phrase("rope\u{a0}rope\u{3000}rope\u{200b}rope").size() == 4
  expect Phrase(each("", "  ", "...", "' ’ -", "❤️")).size() == 0
}

test "an apostrophe or an accent stays inside its word" {
  expect Phrase("I can't feel my 'toes'").words() == ["I", "can't", "feel", "my", "toes"]
  expect Phrase("Zoe\u{308}’s café").size() == 2
}

test "case, apostrophes, plurals and order don't matter to a shortening" {
  whole = Phrase("Zoë's lemon tree is in the bath.")
  expect Phrase(each("LEMONS", "bath, tree", "zoe\u{308}", "Zoë’s")).is_part_of(whole)
  expect not Phrase(each("lem", "lemon pie")).is_part_of(whole)
}

// Few letters, so that words often end in one s or two.
type Letter = a | o | j | s
type Letters = List<Letter> where 2 <= it.size <= 6

test "any word is the same in capitals, the possessive or the plural, or beside a mark" (
  letters: Letters,
) {
  word = letters.map(letter => letter.name).join("")
  var forms: List<Text> = [word.upper_ascii(), "{word}'s", "{word}’S", "{word}'", "⚠️{word}☀️"]
  if not word.ends_with("s") { forms += ["{word}s", "{word}s'"] }
  for form in forms { expect Phrase(form).keys == Phrase(word).keys }
  expect Phrase("{word}t").keys != Phrase(word).keys
}

test "an emoji leaves nothing on the word after it" {
  expect Phrase("❤️slack").is_part_of(Phrase("Give me some slack"))
}

test "a quotation keeps whole words together and in order" {
  expect Phrase("Please take in the rope").quotes(Phrase("take in"))
  expect not Phrase(each("take a rest in here", "in take", "take inside")).quotes(Phrase("take in"))
}

test "a phrase can be said back as a question" {
  expect Phrase("émile's cello!!").ending_in("?") == "Émile's cello?"
}

test "a phrase is safe to print, and reads back with the same words" (line: Text) {
  phrase = Phrase(line)
  expect not phrase.text.chars.any(c => c.is_unsafe_to_print())
  expect Phrase(phrase.text) == phrase
  expect Phrase(phrase.ending_in("?")).size() == phrase.size()
}

test "words are counted whatever stands between them" (gaps: List<u8>) {
  marks: List<Text> = [" ", "-", ", ", "\t", "…", " — ", "\u{1b}", "."]
  line = gaps.map(gap => "it's" + marks[Int(gap) % marks.size]).join("")
  expect Phrase(line).size() == gaps.size
}

test "a sentence gets a capital and a period, if it lacks them" {
  expect Phrase("my son, the beekeeper").punctuated() == "My son, the beekeeper."
  expect Phrase("Are you there?").punctuated() == "Are you there?"
}

test "shorthand is said back with a capital, unless that would change the word" {
  expect Phrase("anna's cello!").as_statement().text == "Anna's cello."
  expect Phrase("ılık").as_statement().text == "ılık"
}

test "what follows an opening keeps its own quotation mark or bracket" {
  rest = each("“Rex” barks", "\"Rex\"", "‘Rex’", "'Rex'", "(Rex)", "('Rex')")
  expect Phrase("no, {rest}").after_opening(["no"]).text == rest
}

test "a phrase is left whole if it has no opening, or nothing after one" {
  phrase = Phrase(each("", "...", "no!", "no no", "oh, no, Rex"))
  expect phrase.after_opening(["no"]) == phrase
}
