// Whole climbs of generated moves. The tests here need only what's printed, and the referee in
// game_rules.tests holds the same climbs to the other rules.
import ./game { Game, agreed_in, scene_of }
import ./meaning { Call }
import ./notebook { Entry }
import ./request { Action, serves }
import ./route { Task }
import ./script { Line, Speaker, Speech, Stage }

pub type Move =
  | fitting  // What the scene calls for, so that there's something to shorten.
  | call(Call)
  | own_words(u8)
  | cut(entry: u8, kept: u8)  // Keeps the words of an agreed phrase that `kept` has a bit for.
  | stammer(entry: u8, word: u8, times: u8)
  | rotate(entry: u8, word: u8)  // Begins an agreed phrase at another of its words.
  | agreed(u8)
  | echo(earlier: u8, kept: u8)  // Keeps the last words of a line that either has spoken.
  | ask(u8)
  | parrot  // Says her latest line back to her.
  | yes
  | no
  | objection(u8)
  | act(u8)
  | silence
  | word_list

// These share words with each other, and with her idioms.
pub const own_words: List<Text> = [
  "Take in the slack",
  "Pay out right now",
  "The rope is too tight",
  "My mother hates sardines",
  "I left my hat at home",
  "My dog snores loudly",
  "dog snores",
  "My brother never calls",
  "no slack",
  "slack, not tight",
  "Stop pulling on the rope",
  "Are you ready for tomorrow?",
  "Does your dog like tea?",
  "rope",
  "banana",
  "My aunt hates the opera",
  "opera",
  "one two three four five six seven eight nine ten eleven twelve thirteen fourteen fifteen",
]

// Each has the word of the story that it asks for, or none if it names no subject.
pub const questions: List<(Text, Text?)> = [
  ("Tell me about your father", "opera"),
  ("Your dad?", "opera"),
  ("Your mother?", "lemon"),
  ("Do you miss your family?", "bishops"),
  ("And you?", "lighthouse"),
  ("And yourself?", "lighthouse"),
  ("Do you like jazz?", none),
  ("Your jazz?", none),
  ("What's the highest you've been?", none),
]

pub const objections: List<Text> = [
  "no",
  "wrong",
  "not that",
  "not the rope",
  "That's not what I meant",
  "You misunderstood me",
  "I meant the other one",
  "No, I need to stop",
]

pub fn pick<T: Copy>(items: [T], n: u8) -> T { items[Int(n) % items.size] }

fn line_for(move: Move, game: Game, spoken: [Speech]) -> Text {
  agreed = agreed_in(game).map(entry => entry.phrase.text) + ["rope"]
  match move {
    :fitting => match scene_of(game).task {
      :need(call, _) => call.plain
      :request(meaning, _) =>
        "{1 + (Action.all.find_where(action => serves(action, meaning)) else 0)}"
      :home(_) | :camp => "My dog snores loudly"
      :summit => "dog"
    }
    :call(call) => call.plain
    :own_words(n) => pick(own_words, n)
    :cut(entry, kept) => {
      var words = List<Text>()
      for at, word in pick(agreed, entry).words().list() {
        if ((Int(kept) >> (at % 8)) & 1) == 1 { words.push(word) }
      }

      words.first_items(scene_of(game).stage.allowance).join(" ")
    }
    :stammer(entry, word, times) =>
      "{pick(pick(agreed, entry).words().list(), word)} ".repeat(1 + Int(times) % 4)
    :rotate(entry, word) => {
      words = pick(agreed, entry).words().list()
      start = Int(word) % words.size
      (words[start..] + words[..start]).join(" ")
    }
    :agreed(entry) => pick(agreed.sorted_by(text => text.size), entry)
    :echo(earlier, kept) => {
      if spoken.is_empty() { return "slack" }
      speech = pick(spoken, earlier)
      words = speech.phrase.text.words().list()
      words.last_items(1 + Int(kept) % words.size).join(" ")
    }
    :ask(n) => pick(questions, n).0
    :parrot => spoken.last_where(speech => speech.speaker == :partner)?.phrase.text else ""
    :yes => "yes"
    :no => "no"
    :objection(n) => pick(objections, n)
    :act(n) => "{1 + n % 6}"
    :silence => ""
    :word_list => "/words"
  }
}

// One typed line, and all that came of it.
pub data Exchange {
  line: Text,
  task: Task,
  before: List<Entry>,
  after: List<Entry>,
  lines: List<Line>,
}

pub fn Exchange.speeches(self) -> List<Speech> {
  @lines.filter_map(line => if line is :speech(speech) { some(speech) } else { none })
}

pub fn Exchange.said_by(self, speaker: Speaker) -> List<Text> {
  @speeches().filter(speech => speech.speaker == speaker).map(speech => speech.phrase.text)
}

pub fn Exchange.note_with(self, part: Str) -> Text? {
  @lines
    .filter_map(line => if line is :note(text) and text.contains(part) { some(text) } else { none })
    .first()
}

pub fn play(edit game: Game, line: Str) -> Exchange {
  task = scene_of(game).task
  before = agreed_in(game)
  game.play(line)
  Exchange { line, task, before, after: agreed_in(game), lines: game.take_lines() }
}

// The moves are dealt out over the whole route, with a silence after each hand of six, so that
// every stage gets some.
pub fn climb(moves: [Move], opening: List<Text> = []) -> List<Exchange> {
  var game = Game(), exchanges = List<Exchange>(), spoken = List<Speech>(), next = 0
  for line in opening { game.play(line) }
  _ = game.take_lines()
  while not game.is_over {
    is_silent = moves.is_empty() or exchanges.size % 7 == 6
    line = if is_silent { "" } else { line_for(moves[next % moves.size], game, spoken) }
    if not is_silent { next += 1 }

    // A slip is judged as the word that was said. The referee's `judge_fumble` checks that they
    // come to the same.
    var exchange = play(edit game, line)
    if exchange.note_with("You typed") is not none { exchange.line = exchange.said_by(:player)[0] }
    spoken += exchange.speeches()
    exchanges.push(exchange)
  }

  exchanges
}

// All that a climb prints, from its first heading.
fn lines_of(moves: [Move]) -> List<Line> {
  var start = Game()
  start.take_lines() + climb(moves).flat_map(exchange => exchange.lines)
}

test "nobody outruns the allowance in the last heading, even by speaking twice" (
  moves: List<Move>,
) {
  var allowance = 0, last_speaker: Speaker? = none
  for line in lines_of(moves) {
    match line {
      :arrival(_) => {
        announced = line.text().cut_text("breath for ").1?.words().first()?.to_int()
        allowance = announced else panic("a heading gives the allowance")
      }
      :speech(speech) => {
        expect line.text().words().count() - 1 <= allowance
        expect not (speech.speaker == :partner and last_speaker == :partner)
        last_speaker = speech.speaker
      }
      :story(_) => last_speaker = none
      :note(_) | :row(_) => {}
    }
  }
}

test "both printings follow what was said on the summit, line for line" (moves: List<Move>) {
  lines = lines_of(moves)
  said = lines
    .filter(line => line is :speech(speech) and speech.stage == Stage.summit)
    .map(line => line.text())
  if said.is_empty() {
    expect lines.last() == :story("Neither of you said a word on the summit.")
    return
  }

  ending = lines.last_items(2 * said.size + 2).map(line => line.text())
  expect ending[0].contains("AS SPOKEN") and ending[1..=said.size] == said
  expect ending[said.size + 1].contains("AS MEANT")
  for at, meant in ending[said.size + 2..] {
    expect meant.first_bytes(8) == said[at].first_bytes(8)
    expect meant.words().count() > 2
  }
}

test "any line at all can be typed, anywhere" (typed_lines: List<Text>) {
  var game = Game()
  while not game.is_over {
    for line in typed_lines.first_items(4) + [""] {
      if not game.is_over { game.play(line) }
    }

    for line in game.take_lines() {
      expect line.text().chars.all(c => c == '\n' or not c.is_unsafe_to_print())
    }
  }
}
