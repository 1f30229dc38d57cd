// How she tells a yes, a no or an objection from other talk.
import ./meaning { Meaning, calls_in, cues_in, has_cue, has_cue_beyond, is_telling }
import ./negation { has_negative, has_negatives_in, is_hedged, negatives }
import ./phrase { Phrase }

// Anywhere in a line, these tell her that she has got something wrong.
const complaints = """
  nope, nah, wrong, incorrect, mistake, mistaken, misheard, misunderstood, misunderstand,
  misunderstanding, forget that, forget it, scratch that, take that back, take it back, cancel,
  undo, something else
  """

const denials: Text = "{negatives}, {complaints}"

// Words that go with a denial, without saying what was meant instead.
const denial_padding = "mean meant say said right quite sorry mind understand understood you've got"

const yeses = "yes yess y yeah yep yup aye"

// These are a yes only by themselves, since "right hand" isn't one.
const lone_yeses = "ok, okay, right, sure, exactly, correct, that's right, that's it"

// These often go with a yes, and then they aren't a call.
const thanks = "thanks grateful"

const complaint_phrases = cues_in(complaints)
const denial_phrases = cues_in(denials)
const correction_phrases = cues_in("I mean, I meant")
const lone_yes_phrases = cues_in(lone_yeses)
const thanks_keys: List<Text> = Phrase(thanks).keys

const denial_keys: Set<Text> = Set.of(Phrase(denials).keys + Phrase(denial_padding).keys)

const plain_no_keys: List<Text> = ["no", "nope", "nah"]
const yes_keys: Set<Text> = Set.of(Phrase(yeses).keys)
const lone_yes_keys: Set<Text> = Set.of(Phrase(lone_yeses).keys)

pub type Answer = yes | no

// Reads a reply to a question. A sentence that goes on from "no" to say something else is a
// correction, which needs to be heard for itself, so it isn't an answer.
pub fn answer_in(phrase: Phrase) -> Answer? {
  first = try phrase.keys.first()
  if is_roundabout_no(phrase) or (opens_with_no(phrase) and not phrase.is_sentence()) { return :no }
  if has_negative_or_complaint(phrase) or is_hedged(phrase) or phrase.keys.has("but") {
    return none
  }

  if yes_keys.has(first) or is_lone_yes(phrase) { :yes } else { none }
}

// Reads a reply to her guess at what `earlier` meant. "Yeah, I need to rest" and "Yes, I meant
// tight" aren't a yes unless that's what she guessed.
pub fn answer_to(phrase: Phrase, earlier: Phrase, guess: Meaning) -> Answer? {
  claim result == answer_in(phrase) or (answer_in(phrase) == :yes and result is none)
  claim if result == :yes { not names_other_call(phrase, earlier, guess) }
  claim if not names_other_call(phrase, earlier, guess) and not is_correction(phrase) {
    result == answer_in(phrase)
  }

  answer = try answer_in(phrase)
  if answer == :no { return :no }
  if names_other_call(phrase, earlier, guess) { return none }
  if is_correction(phrase) and leaves_out(phrase, guess) { none } else { :yes }
}

// A yes or a no, and nothing more.
pub fn is_lone_answer(phrase: Phrase) -> Bool {
  (phrase.different_words == 1 or is_lone_yes(phrase)) and answer_in(phrase) is not none
}

// What she goes by when she hears a line for itself: "slack" for "No, slack", but all of "No
// slack".
pub fn without_opening_no(line: Phrase) -> Phrase {
  claim result == line or (line.size() > 1 and plain_no_keys.has(line.keys[0]))

  if line.size() > 1 and plain_no_keys.has(line.keys[0]) {
    line.after_opening(plain_no_keys)
  } else {
    line
  }
}

// Whether the line says that `earlier` didn't mean `reading`. That reading is either waiting to
// stand, or has missed and won't be kept anyway.
pub fn objects_to(line: Phrase, earlier: Phrase, reading: Meaning, is_waiting: Bool) -> Bool {
  // A yes never objects. A no always does, unless it only shortens a line that's waiting to stand.
  claim if answer_to(line, earlier, reading) is some(answer) {
    result == (answer == :no and not (is_waiting and only_shortens(line, earlier, is_waiting)))
  }

  (sounds_like_no(line) or has_objection_words(line))
    and answer_to(line, earlier, reading) != :yes
    and not only_shortens(line, earlier, is_waiting)
}

// Whether the line only says some of `earlier` again, and so is no objection, whatever its words.
fn only_shortens(line: Phrase, earlier: Phrase, is_waiting: Bool) -> Bool {
  if not line.is_part_of(earlier) { return false }

  // To say all of an objection again is to insist on it.
  if has_objection_words(line) and earlier.is_part_of(line) { return false }
  if not sounds_like_no(line) { return true }

  // A no that she overlooked would let a wrong reading stand for good, so it has to be clearly the
  // earlier line's own, as "I can't be there" is of "I can't be there for her birthday".
  is_waiting
    and line.different_words >= 2
    and 2 * line.different_words >= earlier.different_words
    and without_opening_no(line) == line
    and has_negatives_in(line, earlier)
}

// "Not that dog", "I didn't mean that dog" and "You misheard" have them, whatever came before. Most
// negatives are just talk, as in "I can't wait".
pub fn has_objection_words(phrase: Phrase) -> Bool {
  phrase.keys.first() is some("not")
    or (has_negative(phrase) and phrase.keys.any(key => key is "mean" | "meant"))
    or has_cue(phrase, complaint_phrases)
    or is_correction(phrase)
}

// Unlike `answer_in`, this counts a whole sentence that begins with a no.
fn sounds_like_no(phrase: Phrase) -> Bool { opens_with_no(phrase) or is_roundabout_no(phrase) }

fn is_lone_yes(phrase: Phrase) -> Bool { lone_yes_phrases.has(Set.of(phrase.keys).keys()) }

// "N" and "wrong" say no as well. But they can also be part of what's meant, as in "N. Ireland is
// home", so only a plain no is ever cut off the front of a line.
fn opens_with_no(phrase: Phrase) -> Bool {
  phrase.keys.first() is some(key) and (plain_no_keys.has(key) or key is "n" | "wrong")
}

fn has_negative_or_complaint(phrase: Phrase) -> Bool { has_cue(phrase, denial_phrases) }

// As in "That's not what I meant", which names nothing in place of what it denies.
fn is_roundabout_no(phrase: Phrase) -> Bool {
  phrase.different_words > 1
    and has_negative_or_complaint(phrase)
    and phrase.keys.all(key => not is_telling(key) or denial_keys.has(key))
}

// "I meant the other rope" is one, and "That's what I meant" isn't.
fn is_correction(phrase: Phrase) -> Bool {
  has_cue(phrase, correction_phrases) and phrase.keys.last() is not some("mean" | "meant")
}

// Thanks don't name a call, and nor do the words that she's asking about.
fn names_other_call(phrase: Phrase, earlier: Phrase, guess: Meaning) -> Bool {
  var excused = Set.of(thanks_keys + earlier.keys)
  if guess is :memory(sentence) { excused.extend(Phrase(sentence).keys) }
  calls_in(phrase).any(call => guess != :call(call) and has_cue_beyond(phrase, call, excused))
}

// Whether a yes goes on to name something, but not her guess.
fn leaves_out(phrase: Phrase, guess: Meaning) -> Bool {
  named = phrase.keys.filter(key => {
    is_telling(key) and not (denial_keys.has(key) or yes_keys.has(key) or lone_yes_keys.has(key))
  })

  not named.is_empty() and match guess {
    :call(call) => not calls_in(phrase).has(call)
    :memory(sentence) => not Phrase(sentence).keys.any(key => named.has(key))
  }
}
