// The climb as it's played: takes the player's lines, and adds what follows to the script.
import ./guide
import ./listener { Focus, Listener }
import ./meaning { Meaning }
import ./notebook { Entry }
import ./phrase { Phrase }
import ./request { Action, action_in, serves }
import ./route { Outcomes, Scene, scenes }
import ./script { Line, Script }
import ./voice

// After this many lines that don't get a need across, the player manages without.
const max_misses = 3

pub type Game {
  script: Script,
  listener: Listener,
  position: Size = 0,
  misses: Size = 0,
  request: Entry? = none,  // What she has asked for in this scene, if she found the words.
  pub readonly is_over: Bool = false,
}

pub fn Game.new() -> Game {
  var game = Game { script: Script(), listener: Listener() }
  game.open_scene()
  game
}

pub fn Game.take_lines(edit self) -> List<Line> { @script.take_lines() }

pub fn Game.prompt(self) -> Text {
  if @scene().task is :request(_, _) { return "  Do [1-{Action.all.size}]: " }
  "  You [{@script.stage.allowance}]: "
}

pub fn Game.play(edit self, line: Str) {
  require not @is_over

  phrase = Phrase(line)
  if phrase.text.is_empty() {
    @keep_silent()
  } else if @scene().task is :request(meaning, outcomes)
      and action_in(phrase.text) is some(action) {
    @take_action(action, meaning, outcomes)
  } else if phrase.size() == 0 {
    @script.note("There are no words in that. An empty line says nothing, and moves on.")
  } else if @script.say(:player, phrase) {
    @hear(phrase)
  } else {
    @script.note(guide.out_of_breath(phrase, @script.stage))
  }
}

pub fn Game.quit(edit self) {
  @script.tell("You point down the mountain, and Ines nods. It'll still be there next year.")
  @is_over = true
}

fn Game.scene(self) -> Scene { scenes[@position] }

fn Game.focus(self) -> Focus {
  match @scene().task {
    :need(call, _) => :need(call)
    :home(_) => :home
    :request(_, _) | :camp => :anything
  }
}

fn Game.open_scene(edit self) {
  scene = @scene()
  @script.climb_to(scene.stage)
  @script.tell(scene.opening)
  match scene.task {
    :need(call, _) => if Int(scene.stage) <= Int(guide.last_coached_stage) {
      @script.note(guide.reminder(@listener.notebook, call, scene.stage))
    }
    :request(meaning, _) => @make_request(meaning)
    :home(question) => {
      _ = voice.speak(edit @script, [question, "Home?"])
      @script.note(guide.about_home)
    }
    :camp => @script.note(guide.at_camp(@listener.notebook, scene.stage))
  }
}

fn Game.next_scene(edit self) {
  @misses = 0
  if @position + 1 == scenes.size {
    @script.climb_to(:summit)
    @is_over = true
    return
  }

  @position += 1
  @open_scene()
}

fn Game.keep_silent(edit self) {
  _ = @listener.settle(none)
  match @scene().task {
    :need(_, outcomes) | :request(_, outcomes) => @go_without(outcomes)
    :home(_) | :camp => @next_scene()
  }
}

fn Game.hear(edit self, phrase: Phrase) {
  if @listener.settle(phrase) is some(dropped) {
    @script.note("She lets {guide.quoted(dropped.phrase.text)} go. It stands for nothing new.")

    // A whole sentence goes on to say what was meant instead.
    if not phrase.is_sentence() { return }
  }

  if @scene().task is :request(meaning, _) {
    @script.note("She needs you to do something. Choose a number.")
    return @make_request(meaning)
  }

  match @listener.hear(phrase, @script.stage, @focus()) {
    :acts(entry, footing) => {
      _ = voice.speak(edit @script, voice.reply(@listener.notebook, entry))
      is_wanted = @focus().wants(entry.meaning)
      if guide.understood(@listener.notebook, entry, footing, is_wanted) is some(note) {
        @script.note(note)
      }

      @act_on(entry)
    }
    :asks(question) => {
      _ = voice.speak(edit @script, voice.question(@listener.notebook, question.guess))
      @script.note(guide.asking(@listener.notebook, question.guess))
    }
    :nods => @script.note("She nods, and waits for more.")
    :puzzled => {
      _ = voice.speak(edit @script, voice.puzzlement)
      @miss()
    }
  }
}

fn Game.act_on(edit self, entry: Entry) {
  match (@scene().task, entry.meaning) {
    (:need(needed, outcomes), :call(call)) if call == needed => {
      @script.tell(outcomes.understood)
      @next_scene()
    }
    (:need(_, _), _) => @miss()
    (:home(_), :memory(_)) | (:camp, :call(:onward)) => @next_scene()
    (:request(_, _) | :home(_) | :camp, _) => {}
  }
}

fn Game.make_request(edit self, meaning: Meaning) {
  @request = none
  for wording in request.wordings(@listener.notebook, meaning) {
    if @script.say(:partner, wording) {
      @request = @listener.notebook.draft(wording, meaning, :partner, @script.stage)
      break
    }
  }

  if @request is none {
    @script.note("She has no words short enough, and can only wave an arm.")
  }

  for row in guide.action_menu() { @script.row(row) }
}

fn Game.take_action(edit self, action: Action, meaning: Meaning, outcomes: Outcomes) {
  _ = @listener.settle(none)
  if @request.take() is some(said) {
    is_new = not @listener.notebook.knows(said.phrase, said.meaning)
    if @listener.watch(said, action) and is_new and not said.phrase.is_sentence() {
      @script.note(guide.learned(said))
    }
  }

  @script.tell(
    "{action.deed} {if serves(action, meaning) { outcomes.understood } else { outcomes.missed }}"
  )
  @next_scene()
}

fn Game.miss(edit self) {
  :need(call, outcomes) = @scene().task else return
  @misses += 1
  if @misses < max_misses {
    @script.note(guide.reminder(@listener.notebook, call, @script.stage))
  } else {
    @go_without(outcomes)
  }
}

fn Game.go_without(edit self, outcomes: Outcomes) {
  @script.tell(outcomes.missed)
  @next_scene()
}
