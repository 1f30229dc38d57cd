// The things that can be meant, and how to find them in a sentence that's never been said before.
import ./phrase { Phrase }

pub type Topic = ropes | rests | weather | home

// The things that any climber might need to say. `question` asks whether that's what was meant.
pub table Call | topic: Topic | plain: Str                  | question: Str {
  slack        | :ropes       | "Give me some slack."       | "You want more slack?"
  tight        | :ropes       | "Keep the rope tight."      | "You want it tighter?"
  knots        | :ropes       | "Will you check my knot?"   | "You mean the knots?"
  rest         | :rests       | "I need to rest."           | "You need a rest?"
  drink        | :rests       | "Pass me the flask."        | "You want the flask?"
  onward       | :rests       | "I'm ready to go on."       | "Ready to go on?"
  health       | :rests       | "How are you doing?"        | "You're asking about me?"
  storm        | :weather     | "There's a storm coming."   | "Is bad weather coming?"
  cold         | :weather     | "My hands are freezing."    | "Are you getting cold?"
  clear        | :weather     | "Look at that view."        | "You mean the view?"
  forecast     | :weather     | "What will the weather do?" | "You want the forecast?"
  afraid       | :home        | "I'm scared of this."       | "Are you feeling scared?"
  glad         | :home        | "I'm glad you're here."     | "Are you thanking me?"
}

// A memory is anything that either climber says about home, in their own words.
pub type Meaning = call(Call) | memory(Text)

pub fn Meaning.topic(self) -> Topic {
  match self {
    :call(call) => call.topic
    :memory(_) => :home
  }
}

pub fn Meaning.plain(self) -> Text {
  match self {
    :call(call) => call.plain
    :memory(sentence) => sentence
  }
}

// What the partner can ask without relying on any shorthand.
pub fn Meaning.question(self) -> Phrase {
  match self {
    :call(call) => Phrase(call.question)
    :memory(_) => Phrase("Is that about home?")
  }
}

table cues(call: Call) -> Str {
  :slack    => "slack, slacken, loose, loosen, looser, pay out, let out, feed, more rope, extra rope"
  :tight    => """
    tight, tighten, tighter, taut, tension, take in, pull, haul, reel, hold me, catch me, falling,
    slipping, don't let go
    """
  :knots    => "knot, harness, anchor, belay, carabiner, tie in, tied in"
  :rest     => "rest, stop, pause, break, breather, breath, wait, sit, tired, exhausted, hold on"
  :drink    => "drink, water, tea, flask, thirsty, sip, parched"
  :onward   => "go on, lets go, onward, ready, keep going, move on, carry on, climb on, set off"
  :health   => "how are you, you ok, you okay, you all right, you alright, holding up, you feel"
  :storm    => "storm, cloud, thunder, lightning, blizzard, wind, bad weather, shelter, snow coming"
  :cold     => "cold, freezing, frozen, numb, frostbite, shivering, fingers, warm"
  :clear    => "view, clear, clearing, beautiful, stars, sun, sunrise, sunset, gorgeous"
  :forecast => "weather, forecast, sky, snow, rain"
  :afraid   => "scared, afraid, frightened, terrified, nervous, worried, fear"
  :glad     => "thank, glad, grateful, love you, trust you, without you, proud"
}

const home_cues = """
  home, house, kitchen, garden, family, wife, husband, girlfriend, boyfriend, mother, father, mum,
  mom, dad, parents, son, daughter, kids, children, baby, sister, brother, grandmother, grandfather,
  grandma, grandpa, dog, cat, miss
  """

// Words that say nothing about which thing is meant.
const fillers = """
  a an the and or but so of to in on at by up out off for from with as if than then that this there
  here it its is am are was were be been has have had do does did will would can could should i i'm
  i'll i've me my you you're your we us our he him his she her they them their some any all one very
  just now please need want give get let like what when where who how about always every really
  """

// The keys of each phrase in a list. A constant Phrase would need a proof of its word count.
pub type Cues = List<List<Text>>

pub fn cues_in(list: Str) -> Cues { list.split(',').map(item => Phrase(item).keys) }

pub fn has_cue(phrase: Phrase, wanted: Cues) -> Bool { wanted.any(cue => phrase.has_run(cue)) }

const cues_by_call: List<Cues> = Call.all.map(call => cues_in(cues(call)))
const home_phrases = cues_in(home_cues)
const filler_keys: Set<Text> = Set.of(Phrase(fillers).keys)

pub fn calls_in(phrase: Phrase) -> List<Call> {
  named = Call.all.filter(call => has_cue(phrase, cues_by_call[Int(call)]))

  // "Bad weather" or "a clear sky" says something definite, so it isn't also a question.
  is_definite = named.any(call => call.topic is :weather and call != :forecast)
  named.filter(call => not (is_definite and call == :forecast))
}

// Whether the phrase has a cue for the call that isn't made of just the excused words.
pub fn has_cue_beyond(phrase: Phrase, call: Call, excused: Set<Text>) -> Bool {
  has_cue(phrase, cues_by_call[Int(call)].filter(cue => not cue.all(key => excused.has(key))))
}

pub fn mentions_home(phrase: Phrase) -> Bool { has_cue(phrase, home_phrases) }

pub fn is_telling(key: Str) -> Bool { not filler_keys.has(key) }
