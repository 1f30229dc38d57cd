// A referee who holds each turn of the generated climbs to rules 2 to 13 of NOTES.md. It goes by
// what was typed and printed, and matches words by itself, so it also covers what the proofs take
// as given: what's a yes, an objection or a part of a phrase.
import random
import ./climbs { Exchange, Move, climb, objections, own_words, pick, play, questions }
import ./fixtures { steps_from }
import ./meaning { Call }
import ./notebook { Entry }

// Every line here is ASCII.
fn words_in_order(text: Str) -> List<Text> {
  var spaced = ""
  for c in text.lower_ascii().replace("'", "").chars {
    spaced.push_char(if c is 'a'..='z' | '0'..='9' { c } else { ' ' })
  }

  spaced.words().map(word => copy if word.size > 2 { word.trim_suffix("s") } else { word })
}

fn words_of(text: Str) -> Set<Text> { Set.of(words_in_order(text)) }

// These are the negatives that the climbs use, and the other words that can turn a line around.
const negatives: List<Text> = ["no", "not", "never", "none", "nobody", "cant", "dont", "wouldnt"]
const hedges: List<Text> = negatives + ["too", "enough"]

// Each use of one of those words, with the word after it or a period.
fn uses_of(wanted: [Text], text: Str) -> Set<Text> {
  words = words_in_order(text) + ["."]
  var uses = Set<Text>()
  for at, word in words {
    if wanted.has(word) { uses.add("{word} {words[at + 1]}") }
  }

  uses
}

fn is_as_agreed(entries: [Entry], line: Str) -> Bool {
  entries.any(entry => {
    words_of(entry.phrase.text) == words_of(line)
      and uses_of(hedges, entry.phrase.text) == uses_of(hedges, line)
  })
}

fn meanings_fitting(entries: [Entry], text: Str) -> List<Meaning> {
  words = words_of(text)
  fitting = entries.filter(entry => words_of(entry.phrase.text).has_all(words))
  Set.of(fitting.map(entry => entry.meaning)).keys()
}

// What she goes by if she hears the line for itself. The moves have no other opening no.
fn after_no(line: Str) -> Str { line.trim_prefix("No, ") }

fn Exchange.heard(self) -> Str { after_no(@line) }

fn Exchange.is_spoken(self) -> Bool { not @said_by(:player).is_empty() }

// It's a question at a camp, and isn't shorthand, a call, a yes or a no.
fn Exchange.asks_for_story(self) -> Bool {
  @is_spoken()
    and @task is :home(_) | :camp
    and is_question(@line)
    and meanings_fitting(@after, @line).is_empty()
    and meaning.calls_in(Phrase(@line)).is_empty()
    and answer_in(Phrase(@line)) is none
}

fn is_question(line: Str) -> Bool {
  words_in_order(line).starts_with(["tell", "me"])
    or (line.trim().ends_with("?")
      and words_of(line).has_any(words_of("you your you've you're you'd you'll yourself")))
}

// A new sentence, or at least half of a phrase that had worked, with the same hedges.
fn needs_no_check(entries: [Entry], line: Str) -> Bool {
  words = words_of(line)
  words.size >= 4 or entries.any(entry => {
    longer = words_of(entry.phrase.text)
    longer.has_all(words)
      and 2 * words.size >= longer.size
      and uses_of(hedges, entry.phrase.text) == uses_of(hedges, line)
  })
}

// It has two words or more, adds none, and has each of its negatives before the same word.
fn keeps_half(line: Str, earlier: Str) -> Bool {
  kept = words_of(line)
  kept.size >= 2
    and 2 * kept.size >= words_of(earlier).size
    and words_of(earlier).has_all(kept)
    and uses_of(negatives, earlier).has_all(uses_of(negatives, line))
}

// What the player's next line may be answering, going only by what has been printed. Each Set has
// the words of a phrase, and is empty if there's no such phrase.
type Seen {
  checked: Set<Text> = Set(),     // The line that her open check is about.
  waiting: Set<Text> = Set(),     // The phrase that will stand unless the player objects.
  explanation: Text = "",         // What the player was told that this phrase means.
  her_latest: Set<Text> = Set(),  // What she said last, which may be a request.
}

// An entry that's new in this exchange must have come in one of the four ways of rule 2.
fn Seen.judge_new_entry(self, exchange: Exchange, entry: Entry) {
  words = words_of(entry.phrase.text)
  heard = words_of(exchange.heard())
  if words == @waiting {
    // The player let it stand.
    expect not objections.has(exchange.line)
      or (heard != @waiting and keeps_half(exchange.line, entry.phrase.text))
    expect [entry.origin.sentence, entry.meaning.plain(), "piece of home"].any(
      sense => @explanation.contains(sense)
    )
  } else if exchange.task is :request(meaning, outcomes) {
    // The player did what she needed.
    expect words == @her_latest and entry.meaning == meaning
    expect exchange.lines.any(line => line is :story(text) and text.ends_with(outcomes.understood))
  } else if words == heard {
    // It got the player what was needed.
    expect exchange.task is :need(call, _) and entry.meaning == :call(call)
    expect needs_no_check(exchange.after.filter(other => other != entry), exchange.heard())
  } else {
    // The player said yes to it.
    expect words == @checked and heard.has_any(words_of("yes right"))
  }
}

fn Seen.take_in(edit self, exchange: Exchange) {
  if exchange.said_by(:partner).last() is some(text) { @her_latest = words_of(text) }

  // A command, or a line that's refused, leaves everything open.
  if not exchange.is_spoken() and exchange.lines.all(line => line is :row(_) | :note(_)) { return }

  // After a no, her next question is still about the line before it.
  if exchange.note_with("Yes or no?") is none {
    @checked = Set()
  } else if @checked.is_empty() or answer_in(Phrase(exchange.line)) != :no {
    @checked = words_of(exchange.heard())
  }

  @explanation = exchange.note_with("unless you say no") else ""
  if @explanation.is_empty() {
    @waiting = Set()
  } else if exchange.asks_for_story() {
    // What may stand is what she said. A whole story explains itself.
    @waiting = @her_latest
    if @her_latest.size > 1 { @explanation.add(exchange.said_by(:partner)[0]) }
  } else {
    @waiting = words_of(exchange.heard())
    expect needs_no_check(exchange.after, exchange.heard())
  }
}

test "a phrase is learned only from an exchange that the player saw and went along with" (
  moves: List<Move>,
) {
  var seen = Seen {}
  for exchange in climb(moves) {
    expect exchange.after.starts_with(exchange.before)
    for entry in exchange.after[exchange.before.size..] { seen.judge_new_entry(exchange, entry) }
    seen.take_in(exchange)
  }
}

test "a line that missed the need isn't learned when the player goes on" (moves: List<Move>) {
  exchanges = climb(moves)
  for at, exchange in exchanges {
    :need(_, outcomes) = exchange.task else continue
    is_miss = exchange.note_with("You still need") is not none
      or exchange.lines.has(:story(outcomes.missed))
    next = exchanges[at + 1..].first_where(later => later.line != "/words") else continue

    // The next line may be the same one, in a scene where it's right.
    if not is_miss or words_of(next.heard()) == words_of(exchange.heard()) { continue }
    for entry in next.after[next.before.size..] {
      expect entry.phrase.text != exchange.heard().trim()
    }
  }
}

test "she asks about a line that fits two things, and not about shorthand that fits one" (
  moves: List<Move>,
) {
  var is_asking = false
  for exchange in climb(moves) {
    phrase = Phrase(exchange.line)
    is_answer = answer_in(phrase) is not none
    asks = exchange.note_with("Yes or no?") is not none
    if exchange.is_spoken()
        and exchange.task is not :request(_, _)
        and not (is_asking and is_answer) {
      is_agreed = is_as_agreed(exchange.before, exchange.heard())
      if meanings_fitting(exchange.before, exchange.heard()).size > 1 {
        expect asks or is_answer
        expect exchange.lines.all(line => line is not :story(_))
      } else if is_agreed and meanings_fitting(exchange.after, exchange.heard()) is [meaning] {
        expect not asks and exchange.note_with("nods") is none
        expect exchange.said_by(:partner).first() is some(reply) and not voice.puzzlement.has(reply)
        if exchange.task is :need(call, outcomes) {
          expect exchange.lines.has(:story(outcomes.understood)) == (meaning == :call(call))
        }
      }
    }

    if exchange.is_spoken() or exchange.line.is_empty() { is_asking = asks }
  }
}

test "she says that she remembers a memory just if it was already in her notebook" (
  moves: List<Move>,
) {
  for exchange in climb(moves) {
    reply = exchange.said_by(:partner).first() else continue
    if words_of(exchange.heard()).size < 4 or exchange.task is :request(_, _) { continue }
    if exchange.note_with("Yes or no?") is not none
        or answer_in(Phrase(exchange.line)) is not none {
      continue
    }

    // A reading that this line lets stand is in the notebook by the time that she replies.
    is_old_memory = meanings_fitting(exchange.after, exchange.heard()) is [:memory(_)]
    expect reply.starts_with("I remember.") == is_old_memory
  }
}

test "her requests and questions use only shorthand that fits what she means" (moves: List<Move>) {
  exchanges = climb(moves)
  for at, exchange in exchanges {
    said = exchange.said_by(:partner).last() else continue
    if words_of(said).size >= 4 { continue }

    fits = meanings_fitting(exchange.after, said)
    if exchange.note_with("What do you do?") is not none {
      if exchange.note_with("wave an arm") is not none { continue }
      expect exchanges[at + 1].task is :request(meaning, _) and fits == [meaning]
    } else if exchange.note_with("She's asking if you mean") is some(note) {
      // With nothing better, she says the player's own words back.
      if said == "This?"
          or exchanges[..=at].any(earlier => words_of(earlier.heard()) == words_of(said)) {
        continue
      }

      expect fits is [meaning] and exchange.after.any(entry => {
        entry.meaning == meaning
          and (note.contains(entry.origin.sentence) or note.contains(meaning.plain()))
      })
    }
  }
}

test "a word on the summit is spelled out if it was agreed, and only as what was agreed" (
  moves: List<Move>,
) {
  summit = climb(moves).filter(exchange => exchange.task is :summit)
  end = summit[summit.size - 1]
  turns = summit.sum(exchange => exchange.said_by(:player).size + exchange.said_by(:partner).size)
  rows = end.lines.last_items(turns).map(line => line.text().words().list()[1..].join(" "))

  var at = 0
  for exchange in summit {
    for line in exchange.lines {
      :speech(speech) = line else continue
      word = speech.phrase.text
      row = rows[at]
      at += 1

      is_spelled_out = end.after.any(entry => {
        words_of(entry.phrase.text) == words_of(word) and row.contains(entry.origin.sentence)
      })

      was_clear =
        is_as_agreed(exchange.before, word) and meanings_fitting(exchange.after, word).size == 1
      if speech.speaker == :partner {
        expect is_spelled_out or word == "Yes." or word.ends_with("?")
      } else if was_clear {
        expect is_spelled_out
      } else {
        expect is_spelled_out
          or row.ends_with("[Only you know what this meant.]")
          or row is "Yes, just that." | "No, not that."
      }
    }
  }
}

test "the summit credits a sentence only to someone who said it, at the place that it names" (
  moves: List<Move>,
) {
  exchanges = climb(moves)
  speeches = exchanges.flat_map(exchange => exchange.speeches())
  turns = speeches.filter(speech => speech.stage == script.Stage.summit)
  for at, line in exchanges[exchanges.size - 1].lines.last_items(turns.size) {
    row = line.text().words().list()[1..].join(" ")
    is_quoted = row.contains("As you said")
    if not is_quoted and not row.contains("I told you") and not row.contains("I was listening") {
      continue
    }

    expect speeches.any(speech => {
      sentence = Phrase(after_no(speech.phrase.text)).punctuated()
      place = speech.stage.title
      if speech.speaker == turns[at].speaker {
        row.starts_with("{sentence} I told you that at {place}")
      } else {
        row.starts_with("As you said at {place}: “{sentence}”")
      }
    })
  }
}

// These climbs keep asking, so that most of them get as far as a story's word.
fn curious_climb(moves: [Move], question: u8, opening: List<Text> = []) -> List<Exchange> {
  climb(moves.chunks(2).list().flat_map(chunk => [Move.ask(question)] + chunk), opening)
}

// The memories that are new in the notebook, as the entries that first stood for them.
fn Exchange.new_memories(self) -> List<Entry> {
  @after[@before.size..].filter(entry => {
    entry.meaning is :memory(_) and not @before.any(earlier => earlier.meaning == entry.meaning)
  })
}

test "a new memory belongs to whoever said it, and is never a question that I asked at a camp" (
  moves: List<Move>,
  question: u8,
) {
  var mine = Set<Text>()
  var hers = Set<(Text, script.Stage)>()
  var told = Set.of([stories.lemon_sentence])
  for exchange in curious_climb(moves, question) {
    for entry in exchange.new_memories() {
      text = entry.phrase.text
      if entry.origin.speaker == :player {
        expect mine.has(text) and not told.has(text)
      } else {
        expect hers.has((text, entry.origin.stage)) and entry.origin.sentence == text
      }
    }

    for entry in exchange.after {
      if entry.meaning is not :memory(_) { continue }
      expect exchange.after.first_where(first => first.meaning == entry.meaning)?.origin
        == entry.origin
    }

    for line in exchange.lines {
      :speech(speech) = line else continue
      if speech.speaker == :partner {
        hers.add((speech.phrase.text, speech.stage))
        if exchange.note_with("Her story") is not none { told.add(speech.phrase.text) }
      } else if not (exchange.task is :home(_) | :camp and is_question(exchange.line)) {
        mine.add(after_no(speech.phrase.text))
      }
    }
  }
}

test "she answers a question with the story, its word or other words that fit only it" (
  moves: List<Move>,
  question: u8,
  are_words_taken: Bool,
) {
  taking_words: List<Text> = [
    "",
    "",
    "",
    "",
    "My aunt hates opera, lemons, bishops and lighthouses",
  ]
  for exchange in curious_climb(moves, question, if are_words_taken { taking_words } else { [] }) {
    if not exchange.asks_for_story() { continue }
    expect exchange.lines.all(line => line is not :story(_))
    (_, wanted) = questions.first_where(((line, _)) => line == exchange.line) else continue
    [said] = exchange.said_by(:partner) else panic("she answers in one line")
    :speech(asked) = exchange.lines[0] else panic("the question is spoken first")
    may_stand = exchange.note_with("unless you say no") is not none

    word = wanted else {
      expect said.contains("story") and not may_stand
      continue
    }

    story = exchange.after.first_where(entry => {
      entry.origin.speaker == :partner
        and words_of(entry.phrase.text).has_all(words_of(word))
        and entry.meaning is :memory(_)
    }) else {
      has_breath = asked.stage == :base_camp or (asked.stage == :camp_one and word != "lemon")
      expect may_stand == has_breath and said.contains(word) == has_breath
      continue
    }

    if meanings_fitting(exchange.after, word) == [story.meaning] {
      expect words_of(said) == words_of(word) and may_stand != is_as_agreed(exchange.after, word)
      continue
    }

    expect not may_stand
    shortest = exchange.after
      .filter(entry => meanings_fitting(exchange.after, entry.phrase.text) == [story.meaning])
      .map(entry => entry.briefly().phrase.size())
      .min()
    if shortest is some(size) and size <= asked.stage.allowance {
      expect is_as_agreed(exchange.after, said) and words_in_order(said).size == size
      expect meanings_fitting(exchange.after, said) == [story.meaning]
    } else {
      expect said.lower_ascii().contains("told you")
    }
  }
}

// The agreed words that a line of one word is a slip for, as NOTES.md defines a slip.
fn slipped_from(entries: [Entry], line: Str) -> List<Text> {
  [typed] = words_in_order(line) else return []
  if typed == "not"
      or answer_in(Phrase(line)) is not none
      or not meaning.calls_in(Phrase(line)).is_empty()
      or not meanings_fitting(entries, line).is_empty() {
    return []
  }

  // A final s of the line may be left out, or counted.
  entries.map(entry => words_in_order(entry.phrase.text)[0]).filter(word => {
    word.size >= 4
      and steps_from(word, line).any(step => step == typed or step == line)
      and is_as_agreed(entries, word)
  })
}

// Tries the line on a copy of the game, and the word that she hears on another.
fn Game.judge_fumble(self, line: Str, agreed: [Entry]) {
  words = if @scene().task is :request(_, _) { List<Text>() } else { slipped_from(agreed, line) }
  var fumbling = copy self, careful = copy self
  fumbled = play(edit fumbling, line)
  expect (fumbled.note_with("You typed “{line}”") is none) == words.is_empty()
  if words.is_empty() {
    expect fumbled.said_by(:player).all(said => said == line)
    return
  }

  [said] = fumbled.said_by(:player) else panic("one word is said")
  expect words.has(words_in_order(said).join(" "))
  if Set.of(words).size > 1
      and Set.of(words.flat_map(word => meanings_fitting(agreed, word))).size > 1 {
    expect fumbled.note_with("Yes or no?") is not none and fumbling.position == @position
  } else {
    expect fumbled.lines[..1] + fumbled.lines[2..] == play(edit careful, said).lines
    expect fumbling == careful
  }

  for answers in ["yes", "no yes", "no no yes"] {
    var game = copy fumbling, hers = fumbled.said_by(:partner)
    for answer in answers.words() {
      if game.listener.question is not none { hers += play(edit game, answer).said_by(:partner) }
    }

    // Her own sentences may happen to have the word in them.
    expect not hers.any(
      text => words_of(text.split_in(sentence_ends).first() else "") == words_of(line)
    )
    expect not is_as_agreed(game.listener.notebook.entries, line)
  }
}

const sentence_ends = ascii_set(".?!")

test "at any point of a climb, a slip does what its word does, and any other line is said as typed" (
  moves: List<Move>,
  seed: u32,
) {
  // "Bold" is a step from both of these.
  opening: List<Text> = ["fold", "yes", "2", "bolt", "yes"]
  var game = Game(), rng = random.new(seed)
  for line in opening { _ = play(edit game, line) }
  for exchange in climb(moves, opening) {
    var agreed = copy game.listener.notebook.entries
    if game.listener.provisional is some(entry) { agreed.push(entry) }

    word = words_in_order(agreed[rng.below(agreed.size)].phrase.text)[0]
    fumbles = steps_from(word, "bt")
    game.judge_fumble(fumbles[rng.below(fumbles.size)], agreed)
    game.judge_fumble("bold", agreed)
    _ = play(edit game, exchange.line)
  }
}

// Tries the correction on a copy of the game, and a no and then the rest by itself on another.
fn Game.judge_correction(self, opening: Str, rest: Str) {
  line = "{opening}{rest}"
  var corrected = copy self, apart = copy self
  correction = play(edit corrected, line)
  if words_in_order(line).size > @script.stage.allowance {
    expect not correction.is_spoken() and corrected == self
    return
  }

  expect correction.said_by(:player)[0] == line
  has_reading = (@listener.provisional else @listener.unkept) is not none
  is_just_no = answer_in(Phrase(line)) == :no
    and (@listener.question is not none
      or (has_reading and not is_as_agreed(correction.before, line)))
  if is_just_no or has_reading { apart.hear(Phrase("no"), []) }
  if not is_just_no {
    _ = apart.settle(none)  // This drops her question.
    apart.hear(Phrase(rest), [])
  }

  expect correction.lines[1..] == apart.take_lines() and corrected == apart

  _ = play(edit corrected, "yes")
  expect corrected.listener.notebook.entries.all(entry => entry.phrase.text != line)
}

test "at any point of a climb, a no that's set off is no part of what she hears or keeps" (
  moves: List<Move>,
  seed: u32,
) {
  openings: List<Text> = ["no, ", "No! ", "nope. ", "NAH,", "no... ", "No, no! ", "no no, "]
  var rests: List<Text> = ["yes", "yes, I need slack", "that's right", "ropw", "slack"]
  rests += own_words + questions.map(((question, _)) => question)

  var game = Game(), rng = random.new(seed)
  for line in ["rope", "yes"] { _ = play(edit game, line) }
  for exchange in climb(moves, ["rope", "yes"]) {
    game.judge_correction(openings[rng.below(openings.size)], rests[rng.below(rests.size)])
    _ = play(edit game, exchange.line)
  }
}

// Many lines of these words read as a no, or as another objection.
type Word = no | nope | never | cant | wrong | i | meant | there | too | dog
type Wording = List<Word> where 1 <= it.size <= 6

test "a line that keeps half of mine and its negatives lets it stand, and a plain no never does" (
  wording: Wording,
  turn: u8,
) {
  words = wording.map(word => copy word.name) + ["for", "her", "birthday"]
  memory = words.join(" ")
  var waiting = Game()
  for line in ["", "", "", "", memory] { _ = play(edit waiting, line) }

  // Each run of its words, as they are, from another word round, and with a word added.
  var lines = List<Text>()
  for start in 0..words.size {
    for end in start + 1..=words.size {
      run = words[start..end]
      at = Int(turn) % run.size
      lines += [run.join(" "), (run[at..] + run[..at]).join(" "), "{run.join(" ")} that"]
    }
  }

  for line in lines {
    var game = copy waiting, patient = copy waiting
    exchange = play(edit game, line)
    is_insisting = words_of(line) == words_of(memory) and answers.has_objection_words(Phrase(line))
    if keeps_half(line, memory) and not is_insisting {
      _ = play(edit patient, "ok")
      expect exchange.lines == play(edit patient, line).lines and game == patient
    } else {
      // It's no better off than if nothing were waiting to stand.
      expect (exchange.note_with("She lets") is not none)
        == answers.objects_to(Phrase(line), Phrase(memory), :memory(memory), is_waiting: false)
    }
  }

  for line in ["no", "No!", "nope", "nah", "no no", "no, nope", "no, {words[1..].join(" ")}"] {
    var game = copy waiting
    exchange = play(edit game, line)
    expect exchange.note_with("She lets") is not none and exchange.after.is_empty()
  }
}

// Whether the line gets me what I need, if I answer her checks truthfully.
fn Game.is_served_by(self, line: Str) -> Bool {
  var game = copy self
  game.play(line)
  while game.listener.question is some(asked) {
    game.play(if game.focus().wants(asked.guess.meaning) { "yes" } else { "no" })
  }

  game.mementos.size > @mementos.size
}

test "what a hint quotes gets me what I need, and it holds back only a sentence that wouldn't" (
  moves: List<Move>,
  spoiled: List<(Call, u8)>,
) {
  // Stock sentences become parts of the phrases for other things.
  endings: List<Text> = ["Banana", "Not today", "So my aunt says", "So my old aunt from Leeds says"]
  lines = spoiled.map(((call, n)) => "{call.plain} {pick(endings, n)}") + ["", ""]
  opening: List<Text> = ["", "", "", "", lines[0], "{lines[1]} dog", "no", "yes"]

  var game = Game()
  for line in opening + climb(moves, opening).map(exchange => exchange.line) {
    exchange = play(edit game, line)
    :need(call, _) = game.scene().task else continue
    hint =
      exchange.note_with("sentence of your own") else exchange.note_with("has worked") else continue
    if hint.cut_text("“").1?.cut_text("”").0 is some(quoted) {
      expect game.is_served_by(quoted)
        or (hint.contains("Try fewer")
          and words_in_order(quoted).size > game.script.stage.allowance)
    } else {
      expect not game.is_served_by(call.plain)
    }
  }
}
