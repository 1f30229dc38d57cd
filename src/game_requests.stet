// The scenes in which she needs something, and the player chooses what to do about it.
part of game

fn Game.make_request(edit self, meaning: Meaning) {
  proved require @is_requesting(meaning)

  // What I may learn is what she said, and any shorthand in it comes from what we've understood.
  claim if @request is some(said) {
    @has_spoken(old self, said.phrase)
      and (request.is_whole(said.phrase, meaning)
        or @listener.notebook.can_only_mean(said.phrase, meaning))
  }

  @request = none
  for wording in request.wordings(@listener.notebook, meaning) {
    if @script.say(:partner, wording) {
      @request = @listener.notebook.draft(wording, meaning, :partner, @script.stage)
      break
    }
  }

  if @request is none {
    @script.note("She has no words short enough, and can only wave an arm.")
  }

  @script.note("What do you do? Answer with a number.")
  for row in guide.action_menu() { @script.row(row) }
}

fn Game.repeat_request(edit self, meaning: Meaning) {
  proved require @is_requesting(meaning)

  @script.note("Talk won't help, so she tries again.")
  @make_request(meaning)
}

fn Game.take_action(edit self, action: Action, meaning: Meaning, outcomes: Outcomes) {
  claim @has_no_new_reading(old self)
  claim every entry in @listener.notebook.entries {
    (old @listener.notebook.entries).has(entry)
      or old @listener.provisional == entry
      or (old @request == entry and serves(action, entry.meaning))
  }

  _ = @settle(none)
  if not serves(action, meaning) { return @suffer("{action.deed} {outcomes.missed}") }

  @script.tell("{action.deed} {outcomes.understood}")
  if @request is some(said) {
    is_new = not @listener.notebook.knows(said.phrase, said.meaning)
    if @listener.watch(said, action) and is_new and not said.phrase.is_sentence() {
      @script.note(guide.learned(said))
    }
  }

  @succeed(meaning, :partner, outcomes)
}
