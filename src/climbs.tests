// Whole climbs with generated moves, judged by what the player would see.
import ./game { Game }
import ./meaning { Call }
import ./script { Line, Speaker, Stage }

type Move =
  | call(Call)
  | own_words(u8)
  | shorten(earlier: u8, kept: u8)  // Keeps some of the words of a line that either has spoken.
  | yes
  | no
  | act(u8)
  | silence
  | word_list

// These share words with each other, and with her idioms.
const own_words: List<Text> = [
  "Take in the slack",
  "The rope is too tight",
  "My mother hates sardines",
  "I left my hat at home",
  "No, I need to stop",
  "Tell me about your father",
  "Your mother?",
  "And you?",
  "Your jazz?",
  "banana",
  "rope",
  "one two three four five six seven eight nine ten eleven twelve thirteen fourteen fifteen",
]

fn typed(move: Move, spoken: [Text]) -> Text {
  match move {
    :call(call) => call.plain
    :own_words(n) => own_words[Int(n) % own_words.size]
    :shorten(earlier, kept) => {
      if spoken.is_empty() { return "slack" }
      words = spoken[Int(earlier) % spoken.size].words().list()
      words.last_items(1 + Int(kept) % words.size).join(" ")
    }
    :yes => "yes"
    :no => "no"
    :act(n) => "{1 + n % 6}"
    :silence => ""
    :word_list => "/words"
  }
}

// The moves are dealt out over the whole route, with a silence after each hand, so that every stage
// gets some.
fn climb(moves: [Move]) -> List<Line> {
  var game = Game(), lines = game.take_lines(), spoken = List<Text>(), next = 0
  while not game.is_over {
    for _ in 0..min(moves.size, 5) {
      if game.is_over { break }
      game.play(typed(moves[next % moves.size], spoken))
      next += 1
      for line in game.take_lines() {
        if line is :speech(speech) { spoken.push(speech.phrase.text) }
        lines.push(line)
      }
    }

    if not game.is_over { game.play("") }
  }

  lines + game.take_lines()
}

test "nobody outruns the allowance in the last heading, even by speaking twice" (
  moves: List<Move>,
) {
  var allowance = 0, last_speaker: Speaker? = none
  for line in climb(moves) {
    match line {
      :arrival(_) => {
        announced = line.text().cut_text("breath for ").1?.words().first()?.to_int()
        allowance = announced else panic("a heading gives the allowance")
      }
      :speech(speech) => {
        expect line.text().words().count() - 1 <= allowance
        expect not (speech.speaker == :partner and last_speaker == :partner)
        last_speaker = speech.speaker
      }
      :story(_) => last_speaker = none
      :note(_) | :row(_) => {}
    }
  }
}

test "both printings follow what was said on the summit, line for line" (moves: List<Move>) {
  lines = climb(moves)
  said = lines
    .filter(line => line is :speech(speech) and speech.stage == Stage.summit)
    .map(line => line.text())
  if said.is_empty() {
    expect lines.last() == :story("Neither of you said a word on the summit.")
    return
  }

  ending = lines.last_items(2 * said.size + 2).map(line => line.text())
  expect ending[0].contains("AS SPOKEN") and ending[1..=said.size] == said
  expect ending[said.size + 1].contains("AS MEANT")
  for at, meant in ending[said.size + 2..] {
    expect meant.first_bytes(8) == said[at].first_bytes(8)
    expect meant.words().count() > 2
  }
}

test "any line at all can be typed, anywhere" (typed_lines: List<Text>) {
  var game = Game()
  while not game.is_over {
    for line in typed_lines.first_items(4) + [""] {
      if not game.is_over { game.play(line) }
    }

    for line in game.take_lines() {
      expect line.text().chars.all(c => c == '\n' or not c.is_unsafe_to_print())
    }
  }
}
