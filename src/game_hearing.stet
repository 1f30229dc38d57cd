// The path of a line that the player has said aloud, from her last reading to her response.
part of game

// All that follows from a line that the player has said aloud. After a slip, `rivals` are the other
// agreed words that it may have been for.
fn Game.hear(edit self, line: Phrase, rivals: [Phrase]) {
  proved require @is_speech(line) and (rivals.is_empty() or line.size() == 1)
  claim if not old @is_over { @has_printed_twice_if_over() }
  claim @has_learned_fairly(old self, line)
  claim @has_shown_reading(old self) and @has_explained_question(old self)
  claim @has_shown_miss(old self) and @has_left_camp_only_if_told(old self, line)
  claim @has_kept_question_out(old self, line)
  claim if (old self).scene().task is :need(_, _) { @listener.provisional is none }
  claim if (old self).is_heard(line) { @has_asked_if_ambiguous(old self, line) }
  claim if (old self).is_heard(line) { @has_asked_if_in_doubt(old self, line, rivals) }
  claim if (old self).is_heard(line) and rivals.is_empty() { @has_met_clear_need(old self, line) }

  dropped = @settle(line)
  @record(:player, line, :unshared)
  if dropped is some(entry) {
    @script.note("She lets {guide.quoted(entry.phrase.text)} go. It stands for nothing new.")

    // Anything but a plain no goes on to say something else, and so does shorthand like "no slack".
    if answer_in(line) == :no and not @listener.notebook.has(line) { return }
  }

  if @scene().task is :request(meaning, _) { return @repeat_request(meaning) }

  match @listener.respond(line, rivals, @script.stage, @focus()) {
    :acts(entry, footing) if @scene().task is :summit => @answer_on_summit(entry, footing)
    :acts(entry, footing) => @act_on(entry, footing)
    :asks(question) => @put_check(question)
    :replies(reply) => @give_reply(reply)
    :nods => @script.note("She nods, and waits for more.")
    :puzzled => @fail_to_follow()
  }
}

// A word on the summit gets its meaning only once her reading has stood. Returns the reading if
// the player objects to it.
fn Game.settle(edit self, next: Phrase?) -> Entry? {
  // Shorthand that was clear still is, once her reading is settled.
  claim if next is some(line) and @focus() is :need(call) {
    heard = without_opening_no(line)
    not (old self).is_clear(heard, :call(call)) or @is_clear(heard, :call(call))
  }

  claim if next is some(line) { @listener.answer(line) == (old @listener).answer(line) }

  pending = @listener.provisional
  dropped = @listener.settle(next)
  if pending is some(entry) and dropped is none { @talk.explain(entry) }
  dropped
}

fn Game.put_check(edit self, question: Question) {
  guess = question.guess
  if question.is_retry { @try_word(guess.phrase) }
  spoken = voice.speak(edit @script, voice.question(@listener.notebook, guess))
  @record(:partner, spoken, :asked(guess))
  @charge_for_check()
  @script.note(guide.asking(@listener.notebook, guess, spoken))
}

fn Game.charge_for_check(edit self) {
  if @script.stage is :ridge | :last_step and not @has_checked {
    @lose_minute("Checking takes time, up here.")
  }

  @has_checked = true
}

fn Game.fail_to_follow(edit self) {
  claim if (old self).scene().task is not :need(_, _) { @position == old @position }
  claim if not old @is_over { @has_printed_twice_if_over() }

  proof closed_word("What?")
  @speak(voice.puzzlement, :puzzled)
  @miss()
}
