// The phrases that have worked between the two climbers, and what each one stood for.
import ./meaning { Meaning, is_telling }
import ./negation { has_same_hedges, has_same_wording }
import ./phrase { Phrase }
import ./script { Speaker, Stage }

// The whole sentence that a phrase goes back to. If it's a stock one that wasn't spoken, the
// speaker and the stage are those of the first words that were coined for it.
pub data Origin { sentence: Text, was_spoken: Bool, speaker: Speaker, stage: Stage }

pub data Entry { phrase: Phrase, meaning: Meaning, origin: Origin }

// A fragment that was agreed with repeats in it works just as well without them, unless leaving
// them out would put a negative before another word.
pub fn Entry.briefly(self) -> Entry {
  claim has_same_wording(result.phrase, @phrase)
  claim result.meaning == @meaning and result.origin == @origin

  if @phrase.is_sentence() { return self }
  shorter = @phrase.without_repeats()
  if has_same_hedges(shorter, @phrase) { Entry { ..self, phrase: shorter } } else { self }
}

pub type Notebook { pub readonly entries: List<Entry> = [] }

pub fn Notebook.new() -> Notebook { Notebook {} }

pub fn Notebook.add(edit self, entry: Entry) {
  claim @entries
    == if (old self).knows(entry.phrase, entry.meaning) {
      old @entries
    } else {
      old @entries + [entry]
    }

  if not @knows(entry.phrase, entry.meaning) { @entries.push(entry) }
}

pub fn Notebook.knows(self, phrase: Phrase, meaning: Meaning) -> Bool {
  claim result == any entry in @entries {
    entry.meaning == meaning and has_same_wording(entry.phrase, phrase)
  }

  @entries.any(entry => entry.meaning == meaning and has_same_wording(entry.phrase, phrase))
}

// Whether the phrase has been agreed on, whatever it stands for.
pub fn Notebook.has(self, phrase: Phrase) -> Bool {
  @entries.any(entry => has_same_wording(entry.phrase, phrase))
}

pub fn Notebook.entries_for(self, meaning: Meaning) -> List<Entry> {
  @entries.filter(entry => entry.meaning == meaning)
}

pub spec fn Notebook.is_established(self, meaning: Meaning) -> Bool {
  any entry in @entries { entry.meaning == meaning }
}

// Every established meaning, oldest first.
pub fn Notebook.meanings(self) -> List<Meaning> { meanings_of(@entries) }

// Every established thing that the phrase could stand for.
pub fn Notebook.readings(self, phrase: Phrase) -> List<Meaning> {
  claim if any entry in @entries { phrase.is_part_of(entry.phrase) } { result.size > 0 }
  claim every entry in @entries {
    if phrase.is_part_of(entry.phrase) { result.has(entry.meaning) }
  }

  claim every meaning in result { @is_established(meaning) }

  meanings_of(@entries.filter(entry => phrase.is_part_of(entry.phrase)))
}

// Whether the phrase could stand for this established thing, and for no other.
pub fn Notebook.can_only_mean(self, phrase: Phrase, meaning: Meaning) -> Bool {
  claim result
    == ((any entry in @entries { phrase.is_part_of(entry.phrase) }) and every entry in @entries {
      if phrase.is_part_of(entry.phrase) { entry.meaning == meaning }
    })

  @entries.any(entry => phrase.is_part_of(entry.phrase))
    and @entries.all(entry => entry.meaning == meaning or not phrase.is_part_of(entry.phrase))
}

// The agreed phrases that fit one thing now, and would fit two if this entry were added.
pub fn Notebook.made_ambiguous_by(self, added: Entry) -> List<Phrase> {
  @entries
    .filter(entry => entry.meaning != added.meaning and entry.phrase.is_part_of(added.phrase))
    .filter(entry => @can_only_mean(entry.phrase, entry.meaning))
    .map(entry => entry.phrase)
}

// The established things that the phrase brings to mind. One telling word in common is enough for a
// fragment. A sentence needs two, unless the entry has only one.
pub fn Notebook.near_misses(self, phrase: Phrase) -> List<Meaning> {
  claim every meaning in result { @is_established(meaning) }

  heard = Set.of(phrase.keys)
  meanings_of(@entries.filter(entry => {
    telling = Set.of(entry.phrase.keys).filter(key => is_telling(key))
    needed = if phrase.is_sentence() and telling.size > 1 { 2 } else { 1 }
    telling.count(key => heard.has(key)) >= needed
  }))
}

// Whether the phrase keeps at least half of one that has worked, along with its sense.
pub fn Notebook.is_small_step(self, phrase: Phrase) -> Bool {
  phrase.keys.any(key => is_telling(key)) and @entries.any(entry => {
    phrase.is_part_of(entry.phrase)
      and 2 * phrase.different_words >= entry.phrase.different_words
      and has_same_hedges(phrase, entry.phrase)
  })
}

// The agreed phrases for a meaning that can't be taken for anything else, shortest first.
pub fn Notebook.shorthand(self, meaning: Meaning) -> List<Entry> {
  claim every entry in result {
    any agreed in @entries {
      agreed.meaning == entry.meaning and agreed.origin == entry.origin
    }
  }

  @entries_for(meaning)
    .filter(entry => @can_only_mean(entry.phrase, meaning))
    .map(entry => entry.briefly())
    .sorted_by(entry => entry.phrase.size())
}

// The entry that would record this use of a phrase. It isn't added.
pub fn Notebook.draft(
  self,
  phrase: Phrase,
  meaning: Meaning,
  speaker: Speaker,
  stage: Stage,
) -> Entry {
  claim result.phrase == phrase and result.meaning == meaning

  // It never goes back to a sentence that was about something else.
  claim (any entry in @entries { entry.meaning == meaning and entry.origin == result.origin })
    or (is_own_sentence(phrase, meaning) and result.origin.sentence == phrase.punctuated())
    or result.origin.sentence == Phrase(meaning.plain()).punctuated()

  // A new origin counts as spoken just if it's this very line.
  claim (any entry in @entries { entry.meaning == meaning and entry.origin == result.origin })
    or (result.origin.speaker == speaker
      and result.origin.stage == stage
      and result.origin.was_spoken == is_own_sentence(phrase, meaning)
      and (not result.origin.was_spoken or result.origin.sentence == phrase.punctuated()))

  // Whoever uses a memory, it stays with the one who told it.
  claim if meaning is :memory(_) and @is_established(meaning) {
    any entry in @entries { entry.meaning == meaning and entry.origin == result.origin }
  }

  known = @entries_for(meaning)
  origin = if known.first_where(entry => entry.phrase.has_same_words(phrase)) is some(same) {
    same.origin
  } else if known.first_where(entry => phrase.is_part_of(entry.phrase)) is some(longer) {
    longer.origin
  } else if is_own_sentence(phrase, meaning) and (meaning is :call(_) or known.is_empty()) {
    Origin { sentence: phrase.punctuated(), was_spoken: true, speaker, stage }
  } else if known.min_by(entry => entry.origin.speaker != speaker) is some(earlier) {
    earlier.origin
  } else {
    Origin { sentence: Phrase(meaning.plain()).punctuated(), was_spoken: false, speaker, stage }
  }

  Entry { phrase, meaning, origin }
}

// A call can be put in any sentence, but a memory has only the one that it was told in.
fn is_own_sentence(phrase: Phrase, meaning: Meaning) -> Bool {
  match meaning {
    :call(_) => phrase.is_sentence()
    :memory(sentence) => phrase.text == sentence
  }
}

fn meanings_of(entries: [Entry]) -> List<Meaning> {
  Set.of(entries.map(entry => entry.meaning)).keys()
}
