// The things that can be meant, and how to find them in a sentence that's never been said before.
import ./phrase { Phrase }

pub type Topic = ropes | rests | weather | home

// The things that any climber might need to say. `question` asks whether that's what was meant.
pub table Call | topic: Topic | plain: Str                  | question: Str {
  slack        | :ropes       | "Give me some slack."       | "You want more slack?"
  tight        | :ropes       | "Keep the rope tight."      | "You want it tighter?"
  knots        | :ropes       | "Will you check my knot?"   | "You mean the knots?"
  rest         | :rests       | "I need to rest."           | "You need a rest?"
  drink        | :rests       | "Pass me the flask."        | "You want the flask?"
  onward       | :rests       | "I'm ready to go on."       | "Ready to go on?"
  health       | :rests       | "How are you doing?"        | "You're asking about me?"
  storm        | :weather     | "There's a storm coming."   | "Is bad weather coming?"
  cold         | :weather     | "My hands are freezing."    | "Are you getting cold?"
  clear        | :weather     | "Look at that view."        | "You mean the view?"
  forecast     | :weather     | "What will the weather do?" | "You want the forecast?"
  afraid       | :home        | "I'm scared of this."       | "Are you feeling scared?"
  glad         | :home        | "I'm glad you're here."     | "Are you thanking me?"
}

// A memory is anything that either climber says about home, in their own words.
pub type Meaning = call(Call) | memory(Text)

pub fn Meaning.topic(self) -> Topic {
  match self {
    :call(call) => call.topic
    :memory(_) => :home
  }
}

pub fn Meaning.plain(self) -> Text {
  match self {
    :call(call) => call.plain
    :memory(sentence) => sentence
  }
}

// What the partner can ask without relying on any shorthand.
pub fn Meaning.question(self) -> Phrase {
  match self {
    :call(call) => Phrase(call.question)
    :memory(_) => Phrase("Is that about home?")
  }
}

table cues(call: Call) -> Str {
  :slack    => "slack, slacken, loose, loosen, looser, pay out, let out, feed, more rope, extra rope"
  :tight    => """
    tight, tighten, tighter, taut, tension, take in, pull, haul, reel, hold me, catch me, falling,
    slipping, don't let go
    """
  :knots    => "knot, harness, anchor, belay, carabiner, tie in, tied in"
  :rest     => "rest, stop, pause, break, breather, breath, wait, sit, tired, exhausted, hold on"
  :drink    => "drink, water, tea, flask, thirsty, sip, parched"
  :onward   => "go on, lets go, onward, ready, keep going, move on, carry on, climb on, set off"
  :health   => "how are you, you ok, you okay, you all right, you alright, holding up, you feel"
  :storm    => "storm, cloud, thunder, lightning, blizzard, wind, bad weather, shelter, snow coming"
  :cold     => "cold, freezing, frozen, numb, frostbite, shivering, fingers, warm"
  :clear    => "view, clear, clearing, beautiful, stars, sun, sunrise, sunset, gorgeous"
  :forecast => "weather, forecast, sky, snow, rain"
  :afraid   => "scared, afraid, frightened, terrified, nervous, worried, fear"
  :glad     => "thank, glad, grateful, love you, trust you, without you, proud"
}

const home_cues = """
  home, house, kitchen, garden, family, wife, husband, girlfriend, boyfriend, mother, father, mum,
  mom, dad, parents, son, daughter, kids, children, baby, sister, brother, grandmother, grandfather,
  grandma, grandpa, dog, cat, miss
  """

const negatives = """
  no, not, never, cannot, none, nothing, nobody, nowhere, neither, nor, ain't, aren't, can't,
  couldn't, daren't, didn't, doesn't, don't, hadn't, hasn't, haven't, isn't, mightn't, mustn't,
  needn't, shan't, shouldn't, wasn't, weren't, won't, wouldn't
  """

// These can turn a sentence around, as in "The rope is too tight".
const hedges: Text = "{negatives}, too, less, enough"

// Anywhere in a line, these tell her that she has got something wrong.
const complaints = """
  nope, nah, wrong, incorrect, mistake, mistaken, misheard, misunderstood, misunderstand,
  misunderstanding, forget that, forget it, scratch that, take that back, take it back, cancel,
  undo, something else
  """

const denials: Text = "{negatives}, {complaints}"

// Words that go with a denial, without saying what was meant instead.
const denial_padding = "mean meant say said right quite sorry mind understand understood you've got"

const yeses = "yes yess y yeah yep yup aye"

// These are a yes only by themselves, since "right hand" isn't one.
const lone_yeses = "ok, okay, right, sure, exactly, correct, that's right, that's it"

// These often go with a yes, and then they aren't a call.
const thanks = "thanks grateful"

// Words that say nothing about which thing is meant.
const fillers = """
  a an the and or but so of to in on at by up out off for from with as if than then that this there
  here it its is am are was were be been has have had do does did will would can could should i i'm
  i'll i've me my you you're your we us our he him his she her they them their some any all one very
  just now please need want give get let like what when where who how about always every really
  """

// The keys of each phrase in a list. A constant Phrase would need a proof of its word count.
pub type Cues = List<List<Text>>

pub fn cues_in(list: Str) -> Cues { list.split(',').map(item => Phrase(item).keys) }

pub fn has_cue(phrase: Phrase, wanted: Cues) -> Bool { wanted.any(cue => phrase.has_run(cue)) }

const cues_by_call: List<Cues> = Call.all.map(call => cues_in(cues(call)))
const home_phrases = cues_in(home_cues)
const complaint_phrases = cues_in(complaints)
const denial_phrases = cues_in(denials)
const correction_phrases = cues_in("I mean, I meant")
const lone_yes_phrases = cues_in(lone_yeses)
const thanks_keys: List<Text> = Phrase(thanks).keys
const denial_keys: Set<Text> = Set.of(Phrase(denials).keys + Phrase(denial_padding).keys)
const no_keys: List<Text> = ["no", "nope", "nah"]
const yes_keys: Set<Text> = Set.of(Phrase(yeses).keys)
const lone_yes_keys: Set<Text> = Set.of(Phrase(lone_yeses).keys)
const negative_keys: Set<Text> = Set.of(Phrase(negatives).keys)
const hedge_keys: Set<Text> = Set.of(Phrase(hedges).keys)
const filler_keys: Set<Text> = Set.of(Phrase(fillers).keys)

pub fn calls_in(phrase: Phrase) -> List<Call> {
  named = Call.all.filter(call => has_cue(phrase, cues_by_call[Int(call)]))

  // "Bad weather" or "a clear sky" says something definite, so it isn't also a question.
  is_definite = named.any(call => call.topic is :weather and call != :forecast)
  named.filter(call => not (is_definite and call == :forecast))
}

pub fn mentions_home(phrase: Phrase) -> Bool { has_cue(phrase, home_phrases) }

fn is_negative(key: Str) -> Bool { negative_keys.has(key) }

pub fn has_negative(phrase: Phrase) -> Bool { phrase.keys.any(key => is_negative(key)) }

pub fn is_hedge(key: Str) -> Bool { hedge_keys.has(key) }

pub fn is_hedged(phrase: Phrase) -> Bool { phrase.keys.any(key => is_hedge(key)) }

// Each word like "not" or "too" in `a` is followed by the same word in `b`, or ends both.
pub fn has_hedges_in(a: Phrase, b: Phrase) -> Bool {
  every at, key in a.keys { not is_hedge(key) or has_same_sequel(a, at, b) }
}

// Whether this word of `a` is followed by the same word in `b`, or ends both.
fn has_same_sequel(a: Phrase, at: Int, b: Phrase) -> Bool {
  any other, key in b.keys {
    key == a.keys[at] and b.keys.get(other + 1) == a.keys.get(at + 1)
  }
}

// "Slack, not tight" has the same hedges as "not tight, slack", and "tight, not slack" doesn't.
pub fn has_same_hedges(a: Phrase, b: Phrase) -> Bool {
  claim if result {
    every key in b.keys {
      if is_hedge(key) { a.keys.has(key) }
    }
  }

  has_hedges_in(a, b) and has_hedges_in(b, a)
}

// Whether saying one counts as saying the other.
pub fn has_same_wording(a: Phrase, b: Phrase) -> Bool {
  a.has_same_words(b) and has_same_hedges(a, b)
}

pub fn is_telling(key: Str) -> Bool { not filler_keys.has(key) }

pub type Answer = yes | no

// Reads a reply to a question. A sentence that goes on from "no" to say something else is a
// correction, which needs to be heard for itself, so it isn't an answer.
pub fn answer_in(phrase: Phrase) -> Answer? {
  first = try phrase.keys.first()
  if is_only_denial(phrase) or (opens_with_no(phrase) and not phrase.is_sentence()) { return :no }
  if has_denial(phrase) or is_hedged(phrase) or phrase.keys.has("but") { return none }

  if yes_keys.has(first) or is_lone_yes(phrase) { :yes } else { none }
}

// Reads a reply to her guess at what `earlier` meant. "Yeah, I need to rest" and "Yes, I meant
// tight" aren't a yes unless that's what she guessed.
pub fn answer_to(phrase: Phrase, earlier: Phrase, guess: Meaning) -> Answer? {
  claim result == answer_in(phrase) or (answer_in(phrase) == :yes and result is none)
  claim if result == :yes { not names_other_call(phrase, earlier, guess) }
  claim if not names_other_call(phrase, earlier, guess) and not is_correction(phrase) {
    result == answer_in(phrase)
  }

  answer = try answer_in(phrase)
  if answer == :no { return :no }
  if names_other_call(phrase, earlier, guess) { return none }
  if is_correction(phrase) and leaves_out(phrase, guess) { none } else { :yes }
}

// A yes or a no, and nothing more.
pub fn is_lone_answer(phrase: Phrase) -> Bool {
  (phrase.different_words == 1 or is_lone_yes(phrase)) and answer_in(phrase) is not none
}

// What she goes by when she hears a line for itself: "slack" for "No, slack", but all of "No
// slack".
pub fn without_opening_no(line: Phrase) -> Phrase {
  claim result == line or (line.size() > 1 and no_keys.has(line.keys[0]))

  if line.size() > 1 and no_keys.has(line.keys[0]) { line.after_opening(no_keys) } else { line }
}

// Whether `next` says that `earlier` didn't mean `reading`.
pub fn objects_to(next: Phrase, earlier: Phrase, reading: Meaning) -> Bool {
  // A no always counts, and a yes never does.
  claim if answer_to(next, earlier, reading) is some(answer) { result == (answer == :no) }

  if answer_to(next, earlier, reading) is some(answer) { return answer == :no }
  if opens_with_no(next) { return true }

  // "Never calls" only shortens "My brother never calls".
  is_shortening = next.is_part_of(earlier) and not earlier.is_part_of(next)
  is_objection(next) and not is_shortening
}

// Whether `next` says `earlier` again, or half of it or more, with each negative before the same
// word. A no that's set off isn't before any word, and to repeat an objection is to insist on it.
pub fn restates(next: Phrase, earlier: Phrase) -> Bool {
  next.different_words >= 2
    and 2 * next.different_words >= earlier.different_words
    and next.is_part_of(earlier)
    and without_opening_no(next) == next
    and not (is_objection(next) and earlier.is_part_of(next))
    and every at, key in next.keys { not is_negative(key) or has_same_sequel(next, at, earlier) }
}

// Whether the line has the words of an objection, other than a plain no.
pub fn is_objection(phrase: Phrase) -> Bool {
  has_cue(phrase, complaint_phrases) or denies_reading(phrase) or is_correction(phrase)
}

// "Not that dog" and "I didn't mean that dog" do. Most negatives are just talk, as in "I can't
// wait".
fn denies_reading(phrase: Phrase) -> Bool {
  phrase.keys.first() is some("not")
    or (has_negative(phrase) and phrase.keys.any(key => key is "mean" | "meant"))
}

fn is_lone_yes(phrase: Phrase) -> Bool { lone_yes_phrases.has(Set.of(phrase.keys).keys()) }

fn opens_with_no(phrase: Phrase) -> Bool {
  phrase.keys.first() is some("no" | "n" | "nope" | "nah" | "wrong")
}

fn has_denial(phrase: Phrase) -> Bool { has_cue(phrase, denial_phrases) }

// As in "That's not what I meant", which names nothing in place of what it denies.
fn is_only_denial(phrase: Phrase) -> Bool {
  phrase.different_words > 1
    and has_denial(phrase)
    and phrase.keys.all(key => not is_telling(key) or denial_keys.has(key))
}

// "I meant the other rope" is one, and "That's what I meant" isn't.
fn is_correction(phrase: Phrase) -> Bool {
  has_cue(phrase, correction_phrases) and phrase.keys.last() is not some("mean" | "meant")
}

// Thanks don't name a call, and nor do the words that she's asking about.
fn names_other_call(phrase: Phrase, earlier: Phrase, guess: Meaning) -> Bool {
  var excused = Set.of(thanks_keys + earlier.keys)
  if guess is :memory(sentence) { excused.extend(Phrase(sentence).keys) }
  calls_in(phrase).any(call => {
    telling = cues_by_call[Int(call)].filter(cue => not cue.all(key => excused.has(key)))
    guess != :call(call) and has_cue(phrase, telling)
  })
}

// Whether a yes goes on to name something, but not her guess.
fn leaves_out(phrase: Phrase, guess: Meaning) -> Bool {
  named = phrase.keys.filter(key => {
    is_telling(key) and not (denial_keys.has(key) or yes_keys.has(key) or lone_yes_keys.has(key))
  })

  not named.is_empty() and match guess {
    :call(call) => not calls_in(phrase).has(call)
    :memory(sentence) => not Phrase(sentence).keys.any(key => named.has(key))
  }
}
