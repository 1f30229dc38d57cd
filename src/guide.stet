// The notes that tell the player where things stand. None of this is spoken, so it takes no breath.
import ./listener { Footing, would_mistake }
import ./meaning { Call }
import ./notebook { Entry, Notebook }
import ./phrase { Phrase, min_sentence_words }
import ./request { Action }
import ./script { Stage, hanging }
import ./stories

// Above this, the player is only reminded of a phrase after a miss.
pub const last_coached_stage: Stage = :camp_one

pub const help: List<Text> = [
  "FEW WORDS AT ALTITUDE",
  "",
  "Type what you want to say to Ines, your partner. The higher you climb, the",
  "fewer words you'll have, so shorten what has worked while there's still time",
  "to be misunderstood. Keep half of the words and she'll follow. Cut deeper,",
  "and she'll check. On the summit you'll have one word each.",
  "",
  "At a camp you can ask her about her life, as in “Tell me about your father”.",
  "",
  "  (empty line)  say nothing, and move on",
  "  /words        list the shorthand that you share",
  "  /help         show this again",
  "  /quit         turn back",
]

pub const about_home: Text = "Answer in a sentence of {min_sentence_words} different words or more. She'll remember it as you put it."

pub fn quoted(text: Str) -> Text { "“{text}”" }

pub fn out_of_breath(phrase: Phrase, stage: Stage) -> Text {
  "That's {phrase.size()} words, and you have breath for {stage.allowance}. Nothing comes out."
}

pub fn slip(typed: Phrase, word: Phrase, rivals: [Phrase]) -> Text {
  others = Set.of(rivals.filter(rival => rival.keys != word.keys).map(rival => quoted(rival.text)))
  doubt = if others.is_empty() { "" } else { " It's as near to {others.keys().join(" and ")}." }
  "You typed {quoted(typed.text)}, and she hears {quoted(word.text)}.{doubt}"
}

pub fn action_menu() -> List<Text> {
  labels = Action.all.map(action => "{Int(action) + 1} {action.label}".pad_end(20))
  labels.chunks(3).map(row => "        {row.join("").trim_end()}")
}

// Each established sentence, and below it the fragments that stand for the same thing.
pub fn word_list(notebook: Notebook) -> List<Text> {
  if notebook.entries.is_empty() { return ["You have no words in common yet."] }

  var rows = List<Text>()
  for topic, meanings in notebook.meanings()
      .sorted_by(meaning => Int(meaning.topic()))
      .group_by(meaning => meaning.topic()) {
    rows.push(topic.name.upper_ascii())
    for meaning in meanings {
      rows.append(meaning_rows(notebook, notebook.entries_for(meaning)))
    }
  }

  rows
}

fn meaning_rows(notebook: Notebook, entries: [Entry]) -> List<Text> {
  var rows = List<Text>()
  for sentence, same in entries.group_by(entry => entry.origin.sentence) {
    is_hers = same[0].meaning is :memory(_) and same[0].origin.speaker is :partner
    rows.push(hanging("  ", if is_hers { "{sentence} (hers)" } else { sentence }))
    for entry in same {
      if entry.phrase.punctuated() == sentence { continue }
      warning = if notebook.can_only_mean(entry.phrase, entry.meaning) {
        ""
      } else {
        " (fits something else too, so she'll ask)"
      }

      rows.push(hanging("    = ", entry.phrase.ending_in(warning)))
    }
  }

  rows
}

pub fn reminder(notebook: Notebook, call: Call, stage: Stage) -> Text {
  known = notebook.entries_for(:call(call)).map(entry => entry.briefly())
  if known.min_by(entry => (entry.origin.speaker != :player, entry.phrase.size())) is some(best) {
    advice = if best.phrase.size() > 1 { " Try fewer of the same words." } else { "" }
    "{quoted(best.phrase.text)} has worked before.{advice}"
  } else if Phrase(call.question).size() > stage.allowance {
    "You never agreed on words for this, and it's too late now. An empty line moves on."
  } else if would_mistake(notebook, Phrase(call.plain), call) {
    "Say it in a sentence of your own."
  } else {
    "Say it in a sentence of your own, or try {quoted(call.plain)}"
  }
}

// `latest` is the line that the player has just said, if it isn't in the notebook yet.
pub fn at_camp(notebook: Notebook, take latest: Entry?, stage: Stage) -> Text {
  above = Stage.all[Int(stage) + 1]
  advice = if (latest else worth_shortening(notebook)) is some(entry) {
    " Before that, you could try fewer words of {quoted(entry.phrase.text)}"
  } else {
    ""
  }

  invitation = if stage is :base_camp | :camp_one { "You can ask her about her life. " } else { "" }
  "{invitation}An empty line climbs on, to where you'll have {above.allowance} words.{advice}"
}

pub fn at_summit(minutes: Int) -> Text {
  "You can stay {minutes} minutes, and each word takes one. An empty line starts down."
}

// Of the things that have no single word yet, a memory of the player's if there is one.
fn worth_shortening(notebook: Notebook) -> Entry? {
  notebook.meanings()
    .filter_map(meaning => notebook.shorthand(meaning).first())
    .filter(entry => entry.phrase.size() > 1)
    .min_by(entry => (entry.origin.speaker != :player, entry.meaning is :call(_)))
}

// Spells out her question if she couldn't, so that a yes is never given blind.
pub fn asking(notebook: Notebook, guess: Entry, question: Phrase) -> Text {
  claim result.contains(quoted(sense(guess))) or question.quotes(guess.meaning.question())

  count = notebook.readings(guess.phrase).size
  doubt = if count > 1 { "{quoted(guess.phrase.text)} could be {count} things. " } else { "" }
  if question.quotes(guess.meaning.question()) { return "{doubt}Yes or no?" }
  "{doubt}She's asking if you mean {quoted(sense(guess))} Yes or no?"
}

// Says how she took a line, unless that's plain from what happens next.
pub fn understood(notebook: Notebook, entry: Entry, footing: Footing, is_wanted: Bool) -> Text? {
  words = quoted(entry.phrase.text)
  meant = quoted(sense(entry))
  if footing is :provisional { return provisional(entry) }
  if footing is :unkept { return unkept(entry) }
  if entry.phrase.is_sentence() { return none }
  if not notebook.can_only_mean(entry.phrase, entry.meaning) {
    return "{words} fits something else too, so she'll ask every time."
  }

  if footing is :agreed { return learned(entry) }
  if is_wanted { none } else { "Between you, that's {meant}" }
}

pub fn provisional(entry: Entry) -> Text {
  claim result.contains(quoted(sense(entry))) or entry.meaning == :memory(entry.phrase.text)

  if entry.meaning == :memory(entry.phrase.text) {
    "She'll keep that as a piece of home, unless you say no."
  } else {
    "She takes that to mean {quoted(sense(entry))} It'll stand unless you say no."
  }
}

// For a story that she has just told, or its word.
pub fn offered(notebook: Notebook, entry: Entry) -> Text {
  claim result.contains(quoted(sense(entry))) or entry.meaning == :memory(entry.phrase.text)

  if entry.meaning != :memory(entry.phrase.text) {
    return "That's her word for {quoted(sense(entry))} It'll stand unless you say no."
  }

  clashes = notebook.made_ambiguous_by(entry).map(phrase => quoted(phrase.text))
  warning = if clashes.is_empty() {
    ""
  } else {
    " Then {clashes.join(" and ")} would fit two things, and she'd ask every time."
  }

  "Her story will stand unless you say no.{warning}"
}

pub fn subjects_left(notebook: Notebook) -> Text {
  subjects = stories.unshared(notebook).map(story => story.subject)
  if subjects.is_empty() { return "You share all of her stories already." }
  "Stories that you don't share yet: {subjects.join(", ")}."
}

pub fn unkept(entry: Entry) -> Text {
  claim result.contains(quoted(sense(entry)))

  "She takes that to mean {quoted(sense(entry))} That's not what you need, so it isn't kept."
}

pub fn learned(entry: Entry) -> Text {
  "{quoted(entry.phrase.text)} now stands for {quoted(sense(entry))}"
}

// A sentence can't explain itself, so a new one is put in plain words.
fn sense(entry: Entry) -> Text {
  if entry.meaning is :call(_) and entry.origin.sentence == entry.phrase.punctuated() {
    entry.meaning.plain()
  } else {
    entry.origin.sentence
  }
}
