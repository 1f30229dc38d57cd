// How the partner makes sense of a line, and when she lets it into the notebook. No other module
// can change her notebook.
import ./answers { Answer, answer_in, answer_to, is_lone_answer, objects_to, without_opening_no }
import ./meaning { Call, Meaning, calls_in, mentions_home }
import ./negation { has_hedges_in, has_same_wording, is_hedged }
import ./notebook { Entry, Notebook }
import ./phrase { Phrase, min_sentence_words }
import ./request { Action, serves }
import ./script { Stage }
import ./slips
import ./stories { Reply, is_her_sentence, is_hers, is_question, is_rightly_credited }

// What the moment is about.
pub type Focus =
  | need(Call)
  | home
  | camp  // Anything can be said, but being ready to go on ends the evening.
  | anything
  | last_word  // The player won't get another line in which to object.

pub data Reading { phrase: Phrase, meaning: Meaning }

// She's asking whether the player meant `guess`. After a no, she tries the others in turn. They're
// all of the same phrase, unless it was a slip that's near several words.
pub data Question {
  guess: Entry,
  others: List<Reading>,
  is_retry: Bool,  // A no has brought her to another of those words, which hasn't been said yet.
}

// What the player has said aloud. Only the whole `line` can answer her check. When she takes it for
// itself, she goes by `heard`, which leaves out an opening no.
type Utterance { line: Phrase, heard: Phrase }
  claim @heard == without_opening_no(@line)

fn Utterance.new(line: Phrase) -> Utterance { Utterance { line, heard: without_opening_no(line) } }

pub type Footing =
  | known        // It was already in the notebook.
  | agreed       // It has just gone in.
  | provisional  // It goes in unless the player's next line objects.
  | unkept       // It missed what the player needs, so it never goes in.

pub type Response =
  | acts(Entry, Footing)
  | asks(Question)
  | replies(Reply)  // It was a question about her life.
  | nods            // It was a yes or a no, but nothing had been asked.
  | puzzled

pub type Listener {
  pub readonly notebook: Notebook,
  pub readonly question: Question? = none,
  pub readonly provisional: Entry? = none,
  pub readonly unkept: Entry? = none,  // It's remembered for a line, so that a no can be about it.
}
  // Her stories are never credited to the player.
  claim every entry in @notebook.entries { is_rightly_credited(entry) }
  claim if @provisional is some(entry) { is_rightly_credited(entry) }

  // She never asks whether the player meant a story that they don't share, so a yes can't add one.
  claim if @question is some(asked) {
    is_rightly_credited(asked.guess)
      and not is_untold(@notebook, asked.guess.meaning)
      and every other in asked.others { not is_untold(@notebook, other.meaning) }
  }

pub spec fn is_untold(notebook: Notebook, meaning: Meaning) -> Bool {
  is_hers(meaning) and not notebook.is_established(meaning)
}

spec fn is_new_memory(notebook: Notebook, meaning: Meaning) -> Bool {
  meaning is :memory(_) and not notebook.is_established(meaning)
}

// Whether going on, or any answers to her question, could give the player a new memory.
pub spec fn Listener.may_keep_memory(self) -> Bool {
  (@provisional is some(entry)
      and entry.origin.speaker == :player
      and is_new_memory(@notebook, entry.meaning))
    or (@question is some(asked)
      and (is_new_memory(@notebook, asked.guess.meaning)
        or any other in asked.others { is_new_memory(@notebook, other.meaning) }))
}

pub fn Listener.new() -> Listener { Listener { notebook: Notebook() } }

// If the line is a slip, the agreed words that it may be for, likeliest first. The player says the
// first of them in place of what was typed.
pub fn Listener.intended(self, typed: Phrase, focus: Focus) -> List<Phrase> {
  claim result.size == slips.intended(typed, @notebook.entries, @provisional).size
  claim every word in result {
    any entry in slips.intended(typed, @notebook.entries, @provisional) { entry.phrase == word }
  }

  slips.intended(typed, @notebook.entries, @provisional)
    .sorted_by(entry => not focus.wants(entry.meaning))
    .map(entry => entry.phrase)
}

// Whether she lets her latest reading go on hearing the line, because it objects to that.
pub fn Listener.drops_reading_on(self, line: Phrase) -> Bool {
  // A plain no always objects to a reading that's waiting to stand, however often it's said.
  claim if @provisional is not none
      and line.different_words == 1
      and line.keys.first() is some("no" | "nope" | "nah") {
    result
  }

  latest = @provisional else @unkept
  latest is some(entry)
    and objects_to(line, entry.phrase, entry.meaning, is_waiting: @provisional is not none)
}

// Her latest reading stands or falls by the player's next line, which is none if they act or keep
// silent. Returns the reading if the player objects to it.
pub fn Listener.settle(edit self, next: Phrase?) -> Entry? {
  spec latest = (old @provisional) else old @unkept
  spec objects = next is some(line) and (old self).drops_reading_on(line)

  claim @notebook.entries.starts_with(old @notebook.entries)
  claim every entry in @notebook.entries {
    (old @notebook.entries).has(entry) or (old @provisional == entry and not objects)
  }

  claim result == if objects { latest } else { none }
  claim @provisional is none and @unkept is none
  claim if old @provisional is some(entry) and not objects {
    @notebook.knows(entry.phrase, entry.meaning)
  }

  claim @question == if next is none { none } else { old @question }

  if next is none { @question = none }
  is_taken_back = next is some(line) and @drops_reading_on(line)
  pending = @provisional.take()
  missed = @unkept.take()
  entry = try (pending else missed)
  if is_taken_back { return entry }
  if pending is not none { @notebook.add(entry) }
  none
}

// What she makes of a line, once her last reading is settled. After a slip, `rivals` are the other
// agreed words that it may have been for.
pub fn Listener.respond(
  edit self,
  line: Phrase,
  rivals: [Phrase],
  stage: Stage,
  focus: Focus,
) -> Response {
  proved require @provisional is none and @unkept is none

  // Agreed shorthand that fits only what the player needs is acted on.
  spec heard = without_opening_no(line)
  claim if focus is :need(call)
      and rivals.is_empty()
      and (old self).answer(line) is none
      and (old @notebook).knows(heard, :call(call))
      and (old @notebook).can_only_mean(heard, :call(call)) {
    result is :acts(entry, _) and entry.meaning == :call(call)
  }

  said = Utterance(line)
  if @reply(said, stage, focus) is some(reply) { return :replies(reply) }
  if @doubt(line, rivals, stage, focus) is some(check) { return check }
  @hear(said, stage, focus)
}

// Her reply, if the line asks about her life.
fn Listener.reply(edit self, said: Utterance, stage: Stage, focus: Focus) -> Reply? {
  proved require @provisional is none and @unkept is none

  // Nothing is learned yet, and only what she goes on to say can be left for `settle`.
  claim @notebook == old @notebook and @unkept is none
  claim @provisional == if result is some(:offers(entry)) { some(entry) } else { none }
  claim @question == if result is none { old @question } else { none }
  claim if result is some(reply) {
    reply == stories.reply_to(@notebook, said.heard, stage) and not @may_keep_memory()
  }

  // She replies to just the questions at a camp that aren't an answer, shorthand or a call.
  claim (result is not none)
    == (focus is :home | :camp
      and is_question(said.heard)
      and (old self).answer(said.line) is none
      and answer_in(said.line) != :yes
      and answer_in(said.heard) != :no
      and calls_in(said.heard).is_empty()
      and every entry in @notebook.entries { not said.heard.is_part_of(entry.phrase) })

  if not focus.invites(said.heard)
      or @answer(said.line) is not none
      or answer_in(said.line) == :yes  // What follows a no is never a yes.
      or answer_in(said.heard) == :no
      or @notebook.entries.any(entry => said.heard.is_part_of(entry.phrase))
      or not calls_in(said.heard).is_empty() {
    return none
  }

  reply = stories.reply_to(@notebook, said.heard, stage)
  @question = none
  if reply is :offers(entry) { @provisional = entry }
  reply
}

// Her check, if a slip was near words that stand for different things.
fn Listener.doubt(
  edit self,
  word: Phrase,
  rivals: [Phrase],
  stage: Stage,
  focus: Focus,
) -> Response? {
  claim @notebook == old @notebook and @provisional == old @provisional and @unkept == old @unkept
  claim if result is none { @question == old @question }
  claim if result is some(response) {
    response is :asks(question)
      and @question == question
      and not rivals.is_empty()
      and (@provisional is not none or not @may_keep_memory())
  }

  claim if could_mean_two(@notebook, word, rivals) { result is not none }

  if rivals.all(rival => rival.keys == word.keys) { return none }
  readings = readings_of(@notebook, [word] + rivals, focus)
  if readings.size > 1 { @ask_in_turn(readings, stage) } else { none }
}

// Whether the word fits one established thing, and a different word among its rivals fits another.
pub spec fn could_mean_two(notebook: Notebook, word: Phrase, rivals: [Phrase]) -> Bool {
  any rival in rivals {
    rival.keys != word.keys and any a in notebook.entries {
      any b in notebook.entries {
        word.is_part_of(a.phrase) and rival.is_part_of(b.phrase) and a.meaning != b.meaning
      }
    }
  }
}

// Takes the line as the answer to her check, or else works out what it means.
fn Listener.hear(edit self, said: Utterance, stage: Stage, focus: Focus) -> Response {
  proved require @provisional is none and @unkept is none

  spec is_answer = (old self).answer(said.line) is not none
  spec is_confirmation = (old self).answer(said.line) == :yes
  spec before = old @notebook.entries

  // If it could stand for two established things, she asks.
  claim every a in before {
    every b in before {
      if said.heard.is_part_of(a.phrase)
          and said.heard.is_part_of(b.phrase)
          and a.meaning != b.meaning {
        is_answer or result is :asks(_) or (is_lone_answer(said.heard) and result is :nods)
      }
    }
  }

  // Without a yes, she never acts on one thing when the words were part of another.
  claim if result is :acts(entry, _) and not is_confirmation {
    entry.phrase == said.heard and every earlier in before {
      if said.heard.is_part_of(earlier.phrase) { earlier.meaning == entry.meaning }
    }
  }

  // She takes a new fragment without a check only if its different words are half of those in a
  // phrase that has worked.
  claim if result is :acts(_, :agreed | :provisional | :unkept) and not is_confirmation {
    kept = Set.of(said.heard.keys).size
    kept >= min_sentence_words or any longer in before {
      said.heard.is_part_of(longer.phrase) and 2 * kept >= longer.phrase.different_words
    }
  }

  // Nor does she take a shortening without a check if it drops or moves a word like "not" or "too".
  claim if result is :acts(entry, _)
      and not is_confirmation
      and any earlier in before { said.heard.is_part_of(earlier.phrase) } {
    any longer in before {
      longer.meaning == entry.meaning
        and said.heard.is_part_of(longer.phrase)
        and has_hedges_in(said.heard, longer.phrase)
        and has_hedges_in(longer.phrase, said.heard)
    }
  }

  // A yes confirms just what was asked.
  claim if old @question is some(asked) and is_confirmation {
    result is :acts(entry, _) and entry == asked.guess
  }

  // A phrase gains a meaning only if it was confirmed, or got the player what they needed.
  claim every entry in @notebook.entries {
    before.has(entry)
      or (result is :acts(acted, _)
        and acted == entry
        and (is_confirmation or (focus is :need(call) and entry.meaning == :call(call))))
  }

  // Only something that she has just acted on can be left for `settle`.
  claim @provisional == if result is :acts(entry, :provisional) { some(entry) } else { none }
  claim @unkept == if result is :acts(entry, :unkept) { some(entry) } else { none }

  // A new reading that she didn't ask about is lost just if it misses what the player needs.
  claim if result is :acts(entry, footing) {
    is_miss = focus is :need(call) and entry.meaning != :call(call)
    is_new = not (old @notebook).knows(entry.phrase, entry.meaning)
    (footing is :unkept) == (is_miss and is_new and not is_confirmation)
  }

  // A question is open only if she has just asked it, and anything else that she acts on is agreed.
  claim @question == if result is :asks(question) { some(question) } else { none }
  claim if result is :acts(entry, :known | :agreed) { @notebook.knows(entry.phrase, entry.meaning) }

  // A reading is never left to stand when it has missed, or when it's too late to object.
  claim if focus is :need(_) | :last_word { result is not :acts(_, :provisional) }

  // Without a yes, only words that were already agreed can end a camp.
  claim if focus is :camp and result is :acts(entry, _) and entry.meaning == :call(:onward) {
    is_confirmation or (old @notebook).knows(said.heard, entry.meaning)
  }

  // A question at a camp is never taken for a new memory, nor any line for a story that's untold.
  claim if focus is :home | :camp and is_question(said.heard) and not is_answer {
    not @may_keep_memory()
  }

  claim if @provisional is some(entry) { not is_untold(@notebook, entry.meaning) }

  // Her stories are left to `reply`.
  claim result is not :replies(_)

  // Nothing is forgotten, and agreed shorthand that fits only one thing works as agreed.
  claim @notebook.entries.starts_with(before)
  claim every agreed in before {
    if has_same_wording(agreed.phrase, said.heard)
        and not is_answer
        and (old @notebook).can_only_mean(said.heard, agreed.meaning) {
      result is :acts(entry, :known) and entry.meaning == agreed.meaning
    }
  }

  answer = @answer(said.line)
  if @question.take() is some(asked) and answer is not none {
    if answer == :no {
      return @ask_in_turn(asked.others, stage, denied: asked.guess.phrase)
    }

    footing: Footing = if @knows(asked.guess) { :known } else { :agreed }
    @notebook.add(asked.guess)
    return :acts(asked.guess, footing)
  }

  heard = said.heard
  if is_lone_answer(heard) and not @notebook.has(heard) { return :nods }

  meaning = sure_meaning(@notebook, heard, focus)
    else return @ask(heard, guesses(@notebook, heard, stage, focus), stage)

  entry = @notebook.draft(heard, meaning, :player, stage)
  if @knows(entry) { return :acts(entry, :known) }
  if focus.wants(meaning) {
    @notebook.add(entry)
    return :acts(entry, :agreed)
  }

  if focus is :need(_) {
    @unkept = entry
    return :acts(entry, :unkept)
  }

  // A no would come too late once the game is over, or the camp is left.
  is_final = focus is :last_word or (focus is :camp and meaning == :call(:onward))
  if is_final { return @ask(heard, [meaning], stage) }
  @provisional = entry
  :acts(entry, :provisional)
}

// How the line answers her open question, if it does.
pub fn Listener.answer(self, line: Phrase) -> Answer? {
  claim result
    == if @question is some(asked) {
      answer_to(line, asked.guess.phrase, asked.guess.meaning)
    } else {
      none
    }

  asked = try @question
  answer_to(line, asked.guess.phrase, asked.guess.meaning)
}

// She has said something, and sees what the player does about it. Returns whether that was right.
pub fn Listener.watch(edit self, said: Entry, action: Action) -> Bool {
  proved require is_rightly_credited(said)
  claim result == serves(action, said.meaning)
  claim @notebook.entries == old @notebook.entries
    or (result and @notebook.entries == old @notebook.entries + [said])
  claim if result { @notebook.knows(said.phrase, said.meaning) }
  claim @provisional == old @provisional and @question == old @question

  if not serves(action, said.meaning) { return false }
  @notebook.add(said)
  true
}

fn Listener.knows(self, entry: Entry) -> Bool { @notebook.knows(entry.phrase, entry.meaning) }

fn Listener.ask(edit self, phrase: Phrase, meanings: [Meaning], stage: Stage) -> Response {
  proved require every meaning in meanings { not is_untold(@notebook, meaning) }

  @ask_in_turn(read_as(phrase, meanings), stage)
}

// `denied` is the phrase of her last guess, if the player has just said no to that.
fn Listener.ask_in_turn(
  edit self,
  readings: [Reading],
  stage: Stage,
  denied: Phrase? = none,
) -> Response {
  proved require every reading in readings { not is_untold(@notebook, reading.meaning) }

  first = readings.first() else return :puzzled
  question = Question {
    guess: @notebook.draft(first.phrase, first.meaning, :player, stage),
    others: copy readings[1..],
    is_retry: denied is some(word) and word != first.phrase,
  }

  @question = question
  :asks(question)
}

pub fn Focus.wants(self, meaning: Meaning) -> Bool {
  self is :need(call) and meaning == :call(call)
}

// Whether the line is a question, at a time when the player can ask one.
fn Focus.invites(self, phrase: Phrase) -> Bool { self is :home | :camp and is_question(phrase) }

// Whether she would take the phrase for something else without asking, when the player needs this.
pub fn would_mistake(notebook: Notebook, phrase: Phrase, needed: Call) -> Bool {
  sure_meaning(notebook, phrase, :need(needed)) is some(meaning) and meaning != :call(needed)
}

// What the phrase means, if there's no need to check.
fn sure_meaning(notebook: Notebook, phrase: Phrase, focus: Focus) -> Meaning? {
  if notebook.entries.first_where(entry => phrase.is_part_of(entry.phrase)) is some(longer) {
    is_familiar = notebook.knows(phrase, longer.meaning) or notebook.is_small_step(phrase)
    if is_familiar and notebook.can_only_mean(phrase, longer.meaning) { return longer.meaning }
    return none
  }

  if phrase.is_sentence() { new_sentence_meaning(notebook, phrase, focus) } else { none }
}

fn new_sentence_meaning(notebook: Notebook, phrase: Phrase, focus: Focus) -> Meaning? {
  claim if result is some(meaning) and meaning is :memory(_) { can_be_new(meaning, phrase, focus) }

  memory = new_memory(phrase, focus)
  if focus is :home and memory is not none { return memory }

  meaning: Meaning = match (calls_in(phrase), mentions_home(phrase)) {
    ([call], false) if not is_hedged(phrase) => :call(call)
    ([], true) if focus is :camp | :anything => try memory
    else => return none
  }

  if notebook.near_misses(phrase).all(near => near == meaning) { meaning } else { none }
}

spec fn can_be_new(memory: Meaning, phrase: Phrase, focus: Focus) -> Bool {
  not is_hers(memory) and not focus.invites(phrase)
}

// The memory that a line would be, if it can be one of the player's.
fn new_memory(phrase: Phrase, focus: Focus) -> Meaning? {
  if not phrase.is_sentence() or focus.invites(phrase) or is_her_sentence(phrase) { return none }
  :memory(phrase.text)
}

// What she would ask about, likeliest first. She can always point back to something established,
// but she can suggest anything else only while she has the breath to ask in full.
fn guesses(notebook: Notebook, phrase: Phrase, stage: Stage, focus: Focus) -> List<Meaning> {
  claim if any entry in notebook.entries { phrase.is_part_of(entry.phrase) } { result.size > 0 }
  claim every meaning in result {
    not is_new_memory(notebook, meaning) or can_be_new(meaning, phrase, focus)
  }

  readings = notebook.readings(phrase)
  recalled = if readings.is_empty() { notebook.near_misses(phrase) } else { readings }
  named = calls_in(phrase).map(call => Meaning.call(call))
  likely = (recalled + askable(named, stage)).sorted_by(meaning => not focus.wants(meaning))

  prove every meaning in likely { not is_new_memory(notebook, meaning) }

  var hunches = List<Meaning>()
  if focus is :need(call) { hunches.push(:call(call)) }
  if new_memory(phrase, focus) is some(memory) { hunches.push(memory) }

  prove every meaning in hunches { meaning is :call(_) or can_be_new(meaning, phrase, focus) }
  Set.of(likely + askable(hunches, stage)).keys()
}

// Each established thing that any of the words could stand for, likeliest first. It goes with a
// word that's agreed for it, if there is one.
fn readings_of(notebook: Notebook, words: [Phrase], focus: Focus) -> List<Reading> {
  claim every reading in result { notebook.is_established(reading.meaning) }
  claim every word in words {
    every entry in notebook.entries {
      if word.is_part_of(entry.phrase) {
        any reading in result { reading.meaning == entry.meaning }
      }
    }
  }

  all = words.flat_map(word => read_as(word, notebook.readings(word)))
  prove every word in words {
    every entry in notebook.entries {
      if word.is_part_of(entry.phrase) {
        any reading in all { reading.meaning == entry.meaning }
      }
    }
  }

  first_for_each_meaning(all.sorted_by(reading => {
    (not notebook.knows(reading.phrase, reading.meaning), not focus.wants(reading.meaning))
  }))
}

fn read_as(phrase: Phrase, meanings: [Meaning]) -> List<Reading> {
  claim every reading in result { reading.phrase == phrase and meanings.has(reading.meaning) }
  claim every meaning in meanings {
    any reading in result { reading.meaning == meaning }
  }

  meanings.map(meaning => Reading { phrase, meaning })
}

fn first_for_each_meaning(readings: [Reading]) -> List<Reading> {
  claim every first in result { readings.has(first) }
  claim every reading in readings {
    any first in result { first.meaning == reading.meaning }
  }

  var seen = Set<Meaning>(), firsts = List<Reading>()
  for reading in readings {
    invariant every meaning in seen {
      any first in firsts { first.meaning == meaning }
    }

    if seen.add(reading.meaning) { firsts.push(reading) }
  }

  firsts
}

fn askable(meanings: [Meaning], stage: Stage) -> List<Meaning> {
  claim every meaning in result { meanings.has(meaning) }

  meanings.filter(meaning => is_askable(meaning, stage))
}

fn is_askable(meaning: Meaning, stage: Stage) -> Bool {
  meaning.question().size() <= stage.allowance
}
