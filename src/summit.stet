// The conversation on the summit, kept so that it can be printed twice.
import ./answers { answer_in }
import ./guide { quoted }
import ./meaning { Meaning }
import ./notebook { Entry, Notebook }
import ./phrase { Phrase }
import ./script { Speaker, Stage }

// A time lower down when the speaker got this meaning across, and what it has carried since.
pub data Memento { meaning: Meaning, speaker: Speaker, stage: Stage, echo: Text }

pub type Sense =
  | meant(Entry)
  | asked(Entry)
  | assent  // She has understood, but has no word to answer with.
  | puzzled
  | unshared  // Nothing has been agreed about it.

pub data Turn { speaker: Speaker, phrase: Phrase, sense: Sense }

// The two printings have one of these for each turn.
pub data Row { speaker: Speaker, text: Text }

pub type Talk { pub readonly turns: List<Turn> = [] }
  claim every turn in @turns { turn.has_own_meaning() }

// A turn is never given the meaning of some other words.
pub spec fn Turn.has_own_meaning(self) -> Bool {
  if @sense is :meant(entry) { entry.phrase.keys == @phrase.keys } else { true }
}

pub fn Talk.new() -> Talk { Talk {} }

pub fn Talk.add(edit self, turn: Turn) {
  proved require turn.has_own_meaning()
  claim @turns == old @turns + [turn]

  @turns.push(turn)
}

// Records what the player's latest use of a phrase turned out to mean, which may be several turns
// on.
pub fn Talk.explain(edit self, entry: Entry) {
  spec before = old @turns

  claim @turns.size == before.size
  claim every at, turn in before {
    is_latest_use = turn.is_use_of(entry)
      and every later in at + 1..before.size { not before[later].is_use_of(entry) }
    @turns[at] == if is_latest_use { Turn { ..turn, sense: :meant(entry) } } else { turn }
  }

  at = @turns.find_last_where(turn => turn.speaker is :player and turn.phrase == entry.phrase)
    else return
  @turns[at].sense = :meant(entry)
}

pub spec fn Turn.is_use_of(self, entry: Entry) -> Bool {
  @speaker == :player and @phrase == entry.phrase
}

// One agreed word that neither has said up here yet, on the same topic as `heard` if she has one.
pub fn Talk.fresh_word(self, notebook: Notebook, heard: Meaning) -> Entry? {
  claim if result is some(word) {
    (any agreed in notebook.entries { agreed.briefly() == word })
      and word.phrase.size() == 1
      and notebook.can_only_mean(word.phrase, word.meaning)
  }

  notebook.entries
    .map(entry => entry.briefly())
    .filter(entry => entry.phrase.size() == 1)
    .filter(entry => entry.meaning != heard and not @has_covered(entry.meaning))
    .filter(entry => notebook.can_only_mean(entry.phrase, entry.meaning))
    .min_by(
      entry => (
        entry.meaning.topic() != heard.topic(),
        entry.meaning is :call(_),
        entry.origin.speaker != :player,
      )
    )
}

fn Talk.has_covered(self, meaning: Meaning) -> Bool {
  @turns.any(turn => turn.sense is :meant(entry) and entry.meaning == meaning)
}

pub fn Talk.as_spoken(self) -> List<Row> {
  claim result.size == @turns.size
  claim every at, turn in @turns {
    result[at] == Row { speaker: turn.speaker, text: turn.phrase.text }
  }

  @turns.map(turn => Row { speaker: turn.speaker, text: turn.phrase.text })
}

pub fn Talk.as_meant(self, mementos: [Memento]) -> List<Row> {
  claim result.size == @turns.size
  claim every at, turn in @turns {
    result[at].speaker == turn.speaker and spells_out(result[at].text, turn, mementos)
  }

  @turns.map(turn => Row { speaker: turn.speaker, text: gloss(turn, mementos) })
}

// What the second printing owes each turn.
pub spec fn spells_out(text: Str, turn: Turn, mementos: [Memento]) -> Bool {
  match turn.sense {
    :meant(entry) => tells_all(text, entry, turn.speaker, mementos)
    :asked(entry) => text.ends_with(quoted(entry.origin.sentence))
    :assent => text.starts_with("Yes.")
    :puzzled => text.starts_with("I don't know")

    // Nothing is made up for a word that was never agreed.
    :unshared => match answer_in(turn.phrase) {
      some(:yes) => text.starts_with("Yes,")
      some(:no) => text.starts_with("No,")
      none => text == turn.phrase.ending_in(".") + " [Only you know what this meant.]"
    }
  }
}

// It opens with the word's whole sentence, credited to whoever said it first, if anyone did, and
// recalls each time that the speaker got that meaning across.
spec fn tells_all(text: Str, entry: Entry, speaker: Speaker, mementos: [Memento]) -> Bool {
  origin = entry.origin
  opens_with_sentence = if origin.speaker == speaker or not origin.was_spoken {
    text.starts_with(origin.sentence)
  } else {
    text.starts_with("As you said at " + origin.stage.title + ": " + quoted(origin.sentence))
  }

  opens_with_sentence and every memento in mementos {
    if memento.meaning == entry.meaning and memento.speaker == speaker {
      text.contains(memento.echo)
    }
  }
}

// What happened with some other meaning never gets into a word's line.
pub proof fn other_mementos_are_left_out(
  entry: Entry,
  speaker: Speaker,
  a: [Memento],
  b: [Memento],
) {
  require a.filter(memento => memento.meaning == entry.meaning)
    == b.filter(memento => memento.meaning == entry.meaning)
  claim in_full(entry, speaker, a) == in_full(entry, speaker, b)
}

fn gloss(turn: Turn, mementos: [Memento]) -> Text {
  claim spells_out(result, turn, mementos)

  match turn.sense {
    :meant(entry) => in_full(entry, turn.speaker, mementos)
    :asked(entry) => "I want to get this right. Do you mean {quoted(entry.origin.sentence)}"
    :assent => "Yes. I know what you mean, and I haven't a word to give you back."
    :puzzled => "I don't know that one. I wish we'd had time for it."
    :unshared => match answer_in(turn.phrase) {
      some(:yes) => "Yes, just that."
      some(:no) => "No, not that."
      none => "{turn.phrase.ending_in(".")} [Only you know what this meant.]"
    }
  }
}

// The sentence that a word goes back to, and then everything that has happened to it since.
fn in_full(entry: Entry, speaker: Speaker, mementos: [Memento]) -> Text {
  claim tells_all(result, entry, speaker, mementos)

  origin = entry.origin
  sentence = origin.sentence
  is_own = origin.speaker == speaker
  opening = if is_own or not origin.was_spoken {
    sentence
  } else {
    "As you said at {origin.stage.title}: {quoted(sentence)}"
  }

  shared = mementos.filter(memento => memento.meaning == entry.meaning)
  echoes = shared.filter(memento => memento.speaker == speaker).map(memento => memento.echo)
  history = if not echoes.is_empty() {
    echoes.join(" ")
  } else if entry.meaning is :memory(_) and not is_own {
    "I've carried that all the way up."
  } else if shared.last() is some(latest) {
    "I haven't forgotten {latest.stage.title}."
  } else if not origin.was_spoken {
    "We've had our own way to put that since {origin.stage.title}."
  } else if is_own {
    "I told you that at {origin.stage.title}, and it's still true."
  } else {
    "I was listening."
  }

  "{opening} {history}"
}
