// Everything that the player gets to read. Speech can only be added within the allowance.
import unicode
import unicode/wrapping
import ./phrase { Phrase, word_count }

pub table Stage | title: Str      | meters: Int | allowance: Size {
  base_camp     | "Base Camp"     | 4200        | 14
  glacier       | "the Glacier"   | 5000        | 10
  camp_one      | "Camp One"      | 5700        | 7
  icefall       | "the Icefall"   | 6400        | 5
  high_camp     | "High Camp"     | 7100        | 3
  ridge         | "the Ridge"     | 7600        | 2
  last_step     | "the Last Step" | 7900        | 1
  summit        | "the Summit"    | 7985        | 1
}

// The air only gets thinner, but there's always breath for a word.
claim every low: Stage {
  every high: Stage {
    if Int(low) < Int(high) { low.allowance >= high.allowance >= 1 }
  }
}

pub table Speaker | label: Str {
  player          | "You"
  partner         | "Ines"
}

pub type Speech {
  pub readonly stage: Stage,
  pub readonly speaker: Speaker,
  pub readonly phrase: Phrase,
}
  // Neither speaker ever exceeds the allowance.
  claim word_count(@phrase.text) <= @stage.allowance

pub type Line =
  | arrival(Stage)
  | story(Text)
  | speech(Speech)
  | note(Text)  // Guidance for the player, from outside the story.
  | row(Text)   // Part of a list, printed as it is.

pub type Script { pub readonly stage: Stage, pub readonly lines: List<Line> }

pub fn Script.new() -> Script { Script { stage: :base_camp, lines: [:arrival(:base_camp)] } }

pub fn Script.climb_to(edit self, stage: Stage) {
  if stage != @stage { @lines.push(:arrival(stage)) }
  @stage = stage
}

// Returns false, and says nothing, if there isn't breath for the phrase.
pub fn Script.say(edit self, speaker: Speaker, phrase: Phrase) -> Bool {
  claim result == (word_count(phrase.text) <= @stage.allowance)
  claim @stage == old @stage
  claim if result {
    @lines == old @lines + [:speech(Speech { stage: @stage, speaker, phrase })]
  } else {
    @lines == old @lines
  }

  if phrase.size() > @stage.allowance { return false }
  @lines.push(:speech(Speech { stage: @stage, speaker, phrase }))
  true
}

// Whether this is the earlier script with just one more line, in which the phrase is spoken.
pub spec fn Script.has_added(self, earlier: Script, speaker: Speaker, phrase: Phrase) -> Bool {
  @lines.size == earlier.lines.size + 1
    and @lines.starts_with(earlier.lines)
    and @lines[earlier.lines.size] is :speech(speech)
    and speech.speaker == speaker
    and speech.phrase == phrase
}

pub fn Script.tell(edit self, text: Str) { @lines.push(:story(text)) }

pub fn Script.note(edit self, text: Str) { @lines.push(:note(text)) }

pub fn Script.row(edit self, text: Str) { @lines.push(:row(text)) }

// Hands over the lines that were added since the last call.
pub fn Script.take_lines(edit self) -> List<Line> { replace(edit @lines, []) }

const page_width = 78

// Wraps the text to the page, with `lead` before its first row, and the others indented to match.
pub fn hanging(lead: Str, text: Str) -> Text {
  rows = wrapping.at_spaces(
    text.replace("\n", " "),
    F64(page_width - lead.size),
    word => F64(unicode.display_width(word)),
  )
  lead + rows.join("\n" + " ".repeat(lead.size))
}

pub fn Speaker.saying(self, text: Str) -> Text { hanging("  {@label}:".pad_end(8), text) }

pub fn Line.text(self) -> Text {
  claim if self is :speech(speech) { result == speech.speaker.saying(speech.phrase.text) }

  match self {
    :arrival(stage) => {
      place = "{stage.title.upper_ascii()}, {stage.meters.with_commas()} m"
      "\n== {place}: breath for {stage.allowance.with_noun("word", "words")} =="
    }
    :story(text) => "\n" + hanging("", text)
    :speech(speech) => speech.speaker.saying(speech.phrase.text)
    :note(text) => hanging("        ", "({text})")
    :row(text) => text
  }
}
