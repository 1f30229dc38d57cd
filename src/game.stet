// The climb as it's played: takes the player's lines, and adds what follows to the script.
import ./answers { answer_in, without_opening_no }
import ./guide
import ./listener { Focus, Footing, Listener, Question, could_mean_two, is_untold }
import ./meaning { Meaning }
import ./notebook { Entry }
import ./phrase { Phrase, closed_word }
import ./request { Action, action_in, serves }
import ./route { Outcomes, Scene, scenes }
import ./script { Line, Script, Speaker }
import ./stories { Reply, is_rightly_credited }
import ./summit { Memento, Row, Sense, Talk, Turn }
import ./voice

part game_hearing, game_requests, game_rules, game_slips, game_stories, game_summit

// After this many lines that don't get a need across, the player manages without.
const max_misses = 3

// Each mishap above base camp costs a minute on the summit, down to the minimum. Where it's too
// exposed to stand and talk, so does a scene in which she has to check.
const max_summit_minutes = 8
const min_summit_minutes = 3

pub type Game {
  script: Script,
  listener: Listener,
  position: Size = 0,
  misses: Size = 0,
  has_checked: Bool = false,  // Whether she has had to ask in this scene.
  request: Entry? = none,     // What she has asked for in this scene, if she found the words.
  mementos: List<Memento> = [],
  summit_minutes: Size = max_summit_minutes,
  talk: Talk,
  pub readonly is_over: Bool = false,
}
  // Shorthand that we've agreed on is never lost.
  claim every method {
    @listener.notebook.entries.starts_with(old @listener.notebook.entries)
  }

  // A line stays in the script until it's handed over to be printed.
  claim every method except [take_lines] { @script.lines.starts_with(old @script.lines) }

  // A request doesn't outlive its scene.
  claim if @request is some(said) { @is_requesting(said.meaning) }

  // Her stories are never credited to the player. The listener claims that of the notebook.
  claim if @request is some(said) { is_rightly_credited(said) }

  // No word on the summit, from either of us, has a meaning that we haven't agreed on.
  claim every turn in @talk.turns {
    if turn.sense is :meant(entry) { @listener.notebook.knows(entry.phrase, entry.meaning) }
  }

pub fn Game.new() -> Game {
  var game = Game { script: Script(), listener: Listener(), talk: Talk() }
  game.open_scene()
  game
}

pub fn Game.take_lines(edit self) -> List<Line> { @script.take_lines() }

pub fn Game.prompt(self) -> Text {
  if @scene().task is :request(_, _) { return "  Do [1-{Action.all.size}]: " }
  "  You [{@script.stage.allowance}]: "
}

pub fn Game.play(edit self, input: Str) {
  require not @is_over

  // The rules go by what I say aloud, which for a slip is an agreed word.
  spec intended = (old self).intended(Phrase(input))
  spec line = intended.first() else Phrase(input)

  // I'm told what she heard in place of a slip.
  claim if not intended.is_empty() {
    @has_noted(old self, guide.slip(Phrase(input), line, intended[1..]))
  }

  // A fragment gains a meaning only through an exchange that we both understood.
  claim @has_learned_fairly(old self, line)

  // While I need something, no reading is left to stand. It gets me that, or she asks, or it's
  // lost.
  claim if (old self).scene().task is :need(_, _) { @has_no_new_provisional(old self) }

  // I'm told of each reading that may stand, in time to object, and of what each question is about.
  claim @has_shown_reading(old self) and @has_explained_question(old self)

  // I'm shown a reading that missed, too, and that it isn't kept.
  claim @has_shown_miss(old self)

  // If what I say could stand for two established things, she asks before she acts.
  claim if (old self).is_heard(line) { @has_asked_if_ambiguous(old self, line) }
  claim if intended.size > 1 and (old self).is_heard(line) {
    @has_asked_if_in_doubt(old self, line, intended[1..])
  }

  // Agreed shorthand that fits only one thing gets me what I need.
  claim if (old self).is_heard(line) and intended.size <= 1 { @has_met_clear_need(old self, line) }

  // A question that I ask at a camp never becomes a new memory.
  claim @has_kept_question_out(old self, line)

  // We never leave a camp on a guess.
  claim @has_left_camp_only_if_told(old self, line)

  // However the stay on the summit ends, the conversation is printed twice.
  claim @has_printed_twice_if_over()

  typed = Phrase(input)
  words = @intended(typed)
  if typed.text.is_empty() {
    @keep_silent()
  } else if typed.text.strip_prefix("/") is some(command) {
    @run_command(command)
  } else if @scene().task is :request(meaning, outcomes) and action_in(typed.text) is some(action) {
    @take_action(action, meaning, outcomes)
  } else if typed.size() == 0 {
    @script.note("There are no words in that. An empty line says nothing, and moves on.")
  } else if words.first() is some(word) {
    _ = @script.say(:player, word)
    @script.note(guide.slip(typed, word, words[1..]))
    @hear(word, words[1..])
  } else if @script.say(:player, typed) {
    @hear(typed, [])
  } else {
    @script.note(guide.out_of_breath(typed, @script.stage))
  }
}

pub fn Game.quit(edit self) {
  claim @is_over and @has_printed_twice_if_over() and @position == old @position
  claim @has_only_settled(old self) and @has_no_new_reading(old self)

  if @scene().task is :summit { return @keep_silent() }
  @script.tell("You point down the mountain, and Ines nods. It'll still be there next year.")
  @is_over = true
}

fn Game.run_command(edit self, command: Str) {
  claim @position == old @position
  claim if not old @is_over { @has_printed_twice_if_over() }
  claim @has_only_settled(old self) and @has_no_new_reading(old self)

  rows = match command.lower_ascii() {
    "quit" => return @quit()
    "words" => guide.word_list(@listener.notebook)
    "help" => guide.help
    else => return @script.note("The commands are /words, /help and /quit.")
  }

  for row in [""] + rows + [""] { @script.row(row) }
}

fn Game.scene(self) -> Scene { scenes[@position] }

fn Game.focus(self) -> Focus {
  match @scene().task {
    :need(call, _) => :need(call)
    :home(_) => :home
    :summit if @summit_minutes == 1 => :last_word
    :camp => :camp
    :request(_, _) | :summit => :anything
  }
}

fn Game.open_scene(edit self) {
  scene = @scene()
  @script.climb_to(scene.stage)
  @script.tell(scene.opening)
  match scene.task {
    :need(call, _) => if Int(scene.stage) <= Int(guide.last_coached_stage) {
      @script.note(guide.reminder(@listener.notebook, call, scene.stage))
    }
    :request(meaning, _) => @make_request(meaning)
    :home(question) => {
      proof closed_word("Home?")
      _ = voice.speak(edit @script, [question, "Home?"])
      @script.note(guide.about_home)
    }
    :camp => {
      if voice.keepsake(@listener.notebook, scene.stage.allowance) is some(keepsake) {
        @say_shorthand(keepsake)
      }

      @script.note(guide.at_camp(@listener.notebook, @listener.provisional, scene.stage))
    }
    :summit => @script.note(guide.at_summit(@summit_minutes))
  }
}

fn Game.next_scene(edit self) {
  claim @position == old @position + 1

  @misses = 0
  @has_checked = false
  @request = none
  @position += 1
  @open_scene()
}

fn Game.keep_silent(edit self) {
  claim if not old @is_over or (old self).scene().task is :summit { @has_printed_twice_if_over() }
  claim @has_only_settled(old self) and @has_no_new_reading(old self)

  _ = @settle(none)
  match @scene().task {
    :need(_, outcomes) | :request(_, outcomes) => @suffer(outcomes.missed)
    :home(_) | :camp => @next_scene()
    :summit => @descend()
  }
}

fn Game.speak(edit self, choices: [Text], sense: Sense) {
  proved require voice.ends_with_one_word(choices) and sense is not :meant(_)

  phrase = voice.speak(edit @script, choices)
  @record(:partner, phrase, sense)
}

fn Game.act_on(edit self, entry: Entry, footing: Footing) {
  proved require @scene().task is not :summit
  claim @is_over == old @is_over
  claim if footing is :provisional { @has_noted(old self, guide.provisional(entry)) }
  claim if footing is :unkept { @has_noted(old self, guide.unkept(entry)) }
  claim if (old self).scene().task is :camp {
    @position == old @position + if entry.meaning == :call(:onward) { 1 } else { 0 }
  }

  claim if (old self).focus().wants(entry.meaning) {
    @position == old @position + 1 and @mementos.size == old @mementos.size + 1
  }

  @speak(voice.reply(@listener.notebook, entry, footing), :assent)
  is_wanted = @focus().wants(entry.meaning)
  if guide.understood(@listener.notebook, entry, footing, is_wanted) is some(note) {
    @script.note(note)
  }

  match (@scene().task, entry.meaning) {
    (:need(needed, outcomes), :call(call)) if call == needed => {
      @script.tell(outcomes.understood)
      @succeed(entry.meaning, :player, outcomes)
    }
    (:need(_, _), _) => @miss()
    (:home(_), :memory(_)) | (:camp, :call(:onward)) => @next_scene()
    (:request(_, _) | :home(_) | :camp | :summit, _) => {}
  }
}

fn Game.miss(edit self) {
  claim if (old self).scene().task is not :need(_, _) { @position == old @position }
  claim if (old self).scene().task is not :summit { @is_over == old @is_over }
  claim if not old @is_over { @has_printed_twice_if_over() }

  if @scene().task is :summit { return @spend_minute() }
  :need(call, outcomes) = @scene().task else return
  @misses += 1
  if @misses < max_misses {
    @script.note("You still need this. {guide.reminder(@listener.notebook, call, @script.stage)}")
  } else {
    @suffer(outcomes.missed)
  }
}

fn Game.succeed(edit self, meaning: Meaning, speaker: Speaker, outcomes: Outcomes) {
  @mementos.push(Memento { meaning, speaker, stage: @script.stage, echo: outcomes.echo })
  @next_scene()
}

fn Game.suffer(edit self, mishap: Str) {
  @script.tell(mishap)
  if @script.stage != :base_camp { @lose_minute("Time lost.") }
  @next_scene()
}

fn Game.lose_minute(edit self, reason: Str) {
  if @summit_minutes <= min_summit_minutes { return }
  @summit_minutes -= 1
  @script.note("{reason} You'll have {@summit_minutes} minutes on the summit.")
}

fn Game.say_shorthand(edit self, entry: Entry) {
  proved require entry.phrase.size() <= @script.stage.allowance

  // She only uses shorthand that's been agreed, and that can't be taken for anything else.
  proved require @listener.notebook.knows(entry.phrase, entry.meaning)
  proved require @listener.notebook.can_only_mean(entry.phrase, entry.meaning)
  claim @script.has_added(old @script, :partner, entry.phrase.as_statement())

  phrase = entry.phrase.as_statement()
  _ = @script.say(:partner, phrase)
  @record(:partner, phrase, :meant(entry))
}
