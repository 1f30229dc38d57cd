// What's said and shown when the player asks about her life.
part of game

// Her reply to a question about her life. The scene stays as it is.
fn Game.give_reply(edit self, reply: Reply) {
  proved require if reply is :offers(entry) | :recalls(entry) {
    entry.phrase.size() <= @script.stage.allowance
  }

  proved require if reply is :recalls(entry) {
    @listener.notebook.knows(entry.phrase, entry.meaning)
      and @listener.notebook.can_only_mean(entry.phrase, entry.meaning)
  }

  claim if reply is :offers(entry) { @has_offered(old self, entry) }

  match reply {
    :offers(entry) => {
      _ = @script.say(:partner, entry.phrase)
      @script.note(guide.offered(@listener.notebook, entry))
    }
    :recalls(entry) => @say_shorthand(entry)
    :has_no_story => {
      proof closed_word("None.")
      _ = voice.speak(edit @script, voice.no_story)
      @script.note(guide.subjects_left(@listener.notebook))
    }
    :has_no_breath => { _ = voice.speak(edit @script, voice.no_breath) }
    :has_told => { _ = voice.speak(edit @script, voice.already_told) }
  }
}
