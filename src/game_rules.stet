// The terms in which the game's claims state the rules of NOTES.md. Only proofs use them. `before`
// is the game as it was before the player's line.
part of game

// Whether the line is said aloud. A command, a chosen action or a line that's too long isn't.
spec fn Game.is_speech(self, line: Phrase) -> Bool {
  1 <= line.size() <= @script.stage.allowance and not @is_silent(line)
}

spec fn Game.is_silent(self, line: Phrase) -> Bool {
  line.text.is_empty()
    or line.text.starts_with("/")
    or (@scene().task is :request(_, _) and action_in(line.text) is not none)
}

// She listens for its meaning, unless she's waiting for an action, or it answers her question.
spec fn Game.is_heard(self, line: Phrase) -> Bool {
  @is_speech(line) and @scene().task is not :request(_, _) and @listener.answer(line) is none
}

spec fn Game.has_learned_fairly(self, before: Game, line: Phrase) -> Bool {
  every entry in @listener.notebook.entries {
    before.listener.notebook.entries.has(entry) or before.was_understood(entry, line)
  }
}

// The exchanges that both understood, given the player's next line.
spec fn Game.was_understood(self, entry: Entry, line: Phrase) -> Bool {
  said_yes =
    @listener.question is some(asked) and asked.guess == entry and @listener.answer(line) == :yes
  got_need = @scene().task is :need(call, _)
    and entry.phrase == without_opening_no(line)
    and entry.meaning == :call(call)
  met_need =
    @request == entry and action_in(line.text) is some(action) and serves(action, entry.meaning)
  went_on = @is_silent(line) or (@is_speech(line) and not @listener.drops_reading_on(line))

  (@is_speech(line) and (said_yes or got_need))
    or met_need
    or (@listener.provisional == entry and went_on)
}

// Nothing has gone into the notebook but the reading that was waiting to stand.
spec fn Game.has_only_settled(self, before: Game) -> Bool {
  every entry in @listener.notebook.entries {
    before.listener.notebook.entries.has(entry) or before.listener.provisional == entry
  }
}

spec fn Game.has_no_new_reading(self, before: Game) -> Bool {
  @has_no_new_provisional(before)
    and (@listener.unkept is none or @listener.unkept == before.listener.unkept)
    and (@listener.question is none or @listener.question == before.listener.question)
}

spec fn Game.has_no_new_provisional(self, before: Game) -> Bool {
  @listener.provisional is none or @listener.provisional == before.listener.provisional
}

// A new reading comes with its note, and the game goes on, so that the player can object. It's
// never of a story that's untold. That can only be left to stand by her saying it.
spec fn Game.has_shown_reading(self, before: Game) -> Bool {
  entry = @listener.provisional else return true
  is_read = @has_noted(before, guide.provisional(entry))
    and not is_untold(@listener.notebook, entry.meaning)
  before.listener.provisional == entry
    or (@is_over == before.is_over and (is_read or @has_offered(before, entry)))
}

spec fn Game.has_offered(self, before: Game, entry: Entry) -> Bool {
  @has_spoken(before, entry.phrase) and @has_noted(before, guide.offered(@listener.notebook, entry))
}

// A memory only comes from a reading that stands or from a yes, and neither is left open.
spec fn Game.has_kept_question_out(self, before: Game, line: Phrase) -> Bool {
  is_asked = before.scene().task is :home(_) | :camp
    and before.is_heard(line)
    and stories.is_question(without_opening_no(line))
  not (is_asked and @listener.may_keep_memory())
}

spec fn Game.has_shown_miss(self, before: Game) -> Bool {
  entry = @listener.unkept else return true
  before.listener.unkept == entry or @has_noted(before, guide.unkept(entry))
}

spec fn Game.has_noted(self, before: Game, text: Str) -> Bool {
  any at in before.script.lines.size..@script.lines.size {
    @script.lines[at] is :note(note) and note == text
  }
}

// A new question is spoken, and the last line is the note that says what it's about.
spec fn Game.has_explained_question(self, before: Game) -> Bool {
  asked = @listener.question else return true
  before.listener.question == asked or any at in before.script.lines.size..@script.lines.size {
    @script.lines[at] is :speech(speech)
      and speech.speaker == :partner
      and @script.lines.last() is some(:note(note))
      and note == guide.asking(@listener.notebook, asked.guess, speech.phrase)
  }
}

// Nothing happens yet, and she asks. A yes or a no may only get a nod, or take a reading back.
spec fn Game.has_asked_if_ambiguous(self, before: Game, line: Phrase) -> Bool {
  heard = without_opening_no(line)
  is_answer = answer_in(line) is not none or answer_in(heard) is not none
  every a in before.listener.notebook.entries {
    every b in before.listener.notebook.entries {
      if heard.is_part_of(a.phrase) and heard.is_part_of(b.phrase) and a.meaning != b.meaning {
        @position == before.position
          and @mementos == before.mementos
          and (@listener.question is not none or is_answer)
      }
    }
  }
}

// The same goes for a slip that's near the words for two things.
spec fn Game.has_asked_if_in_doubt(self, before: Game, word: Phrase, rivals: [Phrase]) -> Bool {
  not could_mean_two(before.listener.notebook, word, rivals)
    or (@position == before.position
      and @mementos == before.mementos
      and (@listener.question is not none or answer_in(word) is not none))
}

// The scene ends well. But straight after a reading, a fragment like "no, slack" is just a no.
spec fn Game.has_met_clear_need(self, before: Game, line: Phrase) -> Bool {
  :need(call, _) = before.scene().task else return true
  has_reading = before.listener.provisional is not none or before.listener.unkept is not none
  if has_reading and answer_in(line) == :no and not before.listener.notebook.has(line) {
    return true
  }

  not before.is_clear(without_opening_no(line), :call(call))
    or (@position == before.position + 1 and @mementos.size == before.mementos.size + 1)
}

// A reading that the phrase lets stand counts as one more thing that it may fit.
spec fn Game.is_clear(self, phrase: Phrase, meaning: Meaning) -> Bool {
  @listener.notebook.knows(phrase, meaning)
    and @listener.notebook.can_only_mean(phrase, meaning)
    and not (@listener.provisional is some(entry)
      and phrase.is_part_of(entry.phrase)
      and entry.meaning != meaning)
}

// It takes an empty line, a yes to her asking about it, or words that are agreed for going on.
spec fn Game.has_left_camp_only_if_told(self, before: Game, line: Phrase) -> Bool {
  if before.scene().task is not :camp or @position == before.position { return true }
  said_yes = before.listener.question is some(asked)
    and asked.guess.meaning == :call(:onward)
    and before.listener.answer(line) == :yes
  line.text.is_empty()
    or said_yes
    or @listener.notebook.knows(without_opening_no(line), :call(:onward))
}

spec fn Game.is_requesting(self, meaning: Meaning) -> Bool {
  @position < scenes.size and scenes[@position].task is :request(wanted, _) and wanted == meaning
}

spec fn Game.has_spoken(self, before: Game, phrase: Phrase) -> Bool {
  any at in before.script.lines.size..@script.lines.size {
    @script.lines[at] is :speech(speech) and speech.speaker == :partner and speech.phrase == phrase
  }
}

spec fn Game.has_printed_twice_if_over(self) -> Bool {
  not (@is_over and @scene().task is :summit) or @has_printed_twice()
}

// The script ends with the turns as spoken, a heading, and the turns as meant.
spec fn Game.has_printed_twice(self) -> Bool {
  turns = @talk.turns.size
  end = @script.lines.size
  turns == 0
    or (@is_printed(end - 2 * turns - 1, @talk.as_spoken())
      and @is_printed(end - turns, @talk.as_meant(@mementos)))
}

spec fn Game.is_printed(self, start: Int, rows: [Row]) -> Bool {
  0 <= start and start + rows.size <= @script.lines.size and every at, row in rows {
    @script.lines[start + at] is :row(text) and text == row.speaker.saying(row.text)
  }
}
