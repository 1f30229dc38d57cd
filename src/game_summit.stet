// The stay on the summit, and its two printings.
part of game

fn Game.record(edit self, speaker: Speaker, phrase: Phrase, sense: Sense) {
  proved require Turn { speaker, phrase, sense }.has_own_meaning()
  proved require if sense is :meant(entry) { @listener.notebook.knows(entry.phrase, entry.meaning) }

  if @scene().task is :summit { @talk.add(Turn { speaker, phrase, sense }) }
}

// Up here she answers with a word of their shorthand, and nothing is explained until the way down.
fn Game.answer_on_summit(edit self, heard: Entry, footing: Footing) {
  proved require footing is :provisional or @listener.notebook.knows(heard.phrase, heard.meaning)
  claim if not old @is_over { @has_printed_twice_if_over() }
  claim if old @summit_minutes != 1 { @is_over == old @is_over }
  claim if footing is :provisional { @has_noted(old self, guide.provisional(heard)) }

  is_agreed = footing is not :provisional
  if is_agreed { @talk.explain(heard) }
  if @talk.fresh_word(@listener.notebook, heard.meaning) is some(word) {
    @say_shorthand(word)
  } else if is_agreed
      and heard.phrase.size() == 1
      and @listener.notebook.can_only_mean(heard.phrase, heard.meaning) {
    @say_shorthand(heard)
  } else {
    proof closed_word("Yes.")
    @speak(["Yes."], :assent)
  }

  if not is_agreed { @script.note(guide.provisional(heard)) }
  @spend_minute()
}

fn Game.spend_minute(edit self) {
  claim if not old @is_over { @has_printed_twice_if_over() }

  @summit_minutes -= 1
  if @summit_minutes == 1 { @script.note("One minute left.") }
  if @summit_minutes == 0 { @descend() }
}

fn Game.descend(edit self) {
  claim @is_over and @has_printed_twice()

  @is_over = true
  @script.tell("The wind gets up. She taps her watch, and you start down, on the same rope.")
  if @talk.turns.is_empty() {
    return @script.tell("Neither of you said a word on the summit.")
  }

  @print_rows("THE SUMMIT, AS SPOKEN", @talk.as_spoken())
  @print_rows("THE SUMMIT, AS MEANT", @talk.as_meant(@mementos))
}

fn Game.print_rows(edit self, title: Str, rows: [Row]) {
  claim @script.lines.size == old @script.lines.size + 1 + rows.size
  claim @is_printed(old @script.lines.size + 1, rows)

  @script.row("\n== {title} ==\n")
  for row in rows { @script.row(row.speaker.saying(row.text)) }
}
