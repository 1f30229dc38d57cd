// The helpers for every part of the game, and the tests of needs, camps and commands. Each part has
// the tests of its own subject.
import ./meaning { Call }
import ./script { Stage }

// What has been printed since the last look, as a single row.
fn Game.printed(edit self) -> Text {
  @take_lines().map(line => line.text()).join(" ").words().list().join(" ")
}

// Plays the lines, and returns what the last one printed.
fn Game.after(edit self, lines: [Str]) -> Text {
  for line in lines {
    _ = @take_lines()
    @play(line)
  }

  @printed()
}

// These let climbs.tests, which is outside the game, choose its moves.
pub fn scene_of(game: Game) -> Scene { game.scene() }

pub fn agreed_in(game: Game) -> List<Entry> { game.listener.notebook.entries }

// A scene of the route.
type Place =
  | start_of(Stage)
  | my_need(Stage, Call)
  | her_request(Stage, Meaning)
  | home_question(Stage)
  | evening(Stage)

fn Place.position(self) -> Size {
  scenes.find_where(scene => match self {
    :start_of(stage) => scene.stage == stage
    :my_need(stage, call) => scene.stage == stage and scene.task is :need(need, _) and need == call
    :her_request(stage, meaning) =>
      scene.stage == stage and scene.task is :request(wanted, _) and wanted == meaning
    :home_question(stage) => scene.stage == stage and scene.task is :home(_)
    :evening(stage) => scene.stage == stage and scene.task is :camp
  }) else panic("the route has that scene")
}

// Says nothing until that scene opens. What the last empty line printed is left for `printed`.
fn Game.walk_to(edit self, place: Place) {
  while @position != place.position() {
    _ = @take_lines()
    @play("")
  }
}

// Skips to the first scene of a stage, without the mishaps on the way.
fn Game.jump_to(edit self, stage: Stage) {
  @request = none
  @position = Place.start_of(stage).position()
  @open_scene()
}

// She has just asked about home. `at_supper` is 6 to catch her lemon tree, or 1 to miss it.
fn asked_about_home(at_supper: Str = "6") -> Game {
  var game = Game()
  _ = game.after(["Give me some slack", "2", "Keep the rope tight", at_supper])
  game
}

// It's the evening at Base Camp, and her reading of the memory is waiting to stand.
fn at_camp_with_dog() -> Game {
  var game = asked_about_home()
  _ = game.after(["My dog sleeps in the bath"])
  game
}

// "Opera" is agreed for a memory of the player's.
fn with_aunt() -> Game {
  var game = asked_about_home()
  _ = game.after(["My aunt hates the opera", "opera", "yes"])
  game
}

// The second printing of the summit conversation, after I say just this word there.
fn Game.meant_by(edit self, word: Str) -> Text {
  expect @script.stage == :summit and not @after([word]).contains("Yes or no?")
  @after([""]).cut_text("AS MEANT == ").1 else panic("it's printed twice")
}

// At the first camp, with "cello" and "slack" agreed.
fn with_two_words() -> Game {
  var game = asked_about_home()
  _ = game.after(["My daughter is learning the cello", "cello", "yes", "slack", "yes"])
  game
}

const ask_father = "Tell me about your father"
const opera = "My father sings opera to the gulls while he mends his nets."
const own_sentence_only = "Say it in a sentence of your own.)"

// --- Needs ---

test "a need that's understood moves the climb on" {
  var game = Game()
  expect game.after(["Could I have some slack?"]).contains("The rope eases")
  expect game.position == 1
}

test "after three misses the player manages without" {
  var game = Game()
  expect game.after(["yeti", "no", "Look at that view"]).contains("try “Give me some slack.”")
  expect game.after(["no"]).contains("She lets “Look at that view” go.")
  expect game.after(["yeti", "no"]).contains("You climb down.")
  expect game.listener.notebook.entries.is_empty()
}

test "words that were never agreed on are no use high up" {
  var game = Game()
  game.walk_to(:start_of(:ridge))
  expect game.after(["slack"])
    .contains("Ines: Say again? (You still need this. You never agreed on words for this")
}

// --- Hints ---

test "a need opens with a hint as far as Camp One, and above that only a miss brings one" {
  var game = at_camp_with_dog()
  expect game.after([""])
    .ends_with("(“Give me some slack” has worked before. Try fewer of the same words.)")
  game.walk_to(:start_of(:icefall))
  expect game.printed().ends_with("The rope hangs in a loop.")
  expect game.after(["banana", "no"]).ends_with(
    "(You still need this. “Keep the rope tight” has worked before. Try fewer of the same words.)"
  )
}

test "the hint doesn't offer a sentence that she would take for another call" {
  var game = at_camp_with_dog()
  _ = game.after(["", "Give me some slack", "3"])
  var plain = copy game
  expect game.after(["I need to rest, my hands are freezing", "yes"]).ends_with(own_sentence_only)
  expect game.after(["My fingers have gone numb"]).contains("She holds your hands")
  expect plain.after(["I need to rest"]).ends_with("or try “My hands are freezing.”)")
}

test "the hint doesn't offer a sentence that she would take for a memory, even after a miss" {
  var game = asked_about_home()
  _ = game.after(["I'm so glad you're here with me"])
  game.walk_to(:my_need(:camp_one, :glad))
  expect game.printed().ends_with("thank her. ({own_sentence_only}")
  expect game.after(["I'm glad you're here"]).ends_with("You still need this. {own_sentence_only}")
  expect game.after(["Thank you for the socks"]).contains("There's nobody else I'd tie on to.")
}

// --- Camps ---

test "a camp lasts until the player is ready" {
  var game = Game()
  game.walk_to(:evening(:base_camp))
  expect game.after(["My son keeps bees", "bees", "yes", "bees"])
    == "You: bees Ines: Bees. I remember. (Between you, that's “My son keeps bees.”)"
  expect game.after(["I'm ready to go on", "yes"]).contains("THE GLACIER")
}

test "she asks before leaving a camp on new words, and only a yes leaves" {
  var game = at_camp_with_dog()
  line = "Are you ready for tomorrow?"
  expect game.after([line]) == "You: {line} Ines: Ready to go on? (Yes or no?)"
  _ = game.after(["no"])
  expect game.script.stage == :base_camp and not game.listener.notebook.has(Phrase(line))

  expect game.after([line, "yes"]).contains("THE GLACIER")
  game.walk_to(:evening(:camp_one))
  printed = game.after([line])
  expect printed.contains("THE ICEFALL") and not printed.contains("Yes or no?")
}

test "at every camp, a shortening of the words for going on is checked once" {
  var game = at_camp_with_dog()
  _ = game.after(["Shall we set off now?", "yes"])
  stage = each(Stage.base_camp, Stage.camp_one, Stage.high_camp)
  game.jump_to(stage)
  game.walk_to(:evening(stage))
  camp = game.position
  expect game.after(["we set off"]).ends_with("Yes or no?)") and game.position == camp

  reply = each("yes", "no", "")
  _ = game.after([reply])
  expect (game.position == camp) == (reply == "no")
  expect game.listener.notebook.has(Phrase("we set off")) == (reply == "yes")
}

test "she remembers a memory that's told again in the same words" {
  var game = Game()
  game.walk_to(:evening(:base_camp))
  expect game.after(["My son keeps bees", "My son keeps bees"])
    == "You: My son keeps bees Ines: I remember. I was thinking of it too."
}

test "at a camp she brings up the player's memory, in the player's shorthand" {
  var game = Game()
  game.walk_to(:evening(:base_camp))
  _ = game.after(["my son keeps bees", "bees", "yes"])
  game.jump_to(:high_camp)
  expect game.after(["", "", ""]).contains("daylight. Ines: Bees.")
}

test "she uses a word that was first agreed as 'bees, bees'" {
  var game = Game()
  game.walk_to(:evening(:base_camp))
  _ = game.after(["my son keeps bees", "bees, bees", "yes", "my dog snores loudly", "dog", "yes"])
  game.jump_to(:high_camp)
  expect not game.after(["", "", ""]).contains("try fewer words")
  game.jump_to(:summit)
  expect game.after(["dog"]) == "You: dog Ines: Bees."
}

// --- Lines that aren't spoken ---

test "a line that's too long isn't spoken, and changes nothing" {
  var game = Game()
  expect game.after(["slack-".repeat(15)])
    == "(That's 15 words, and you have breath for 14. Nothing comes out.)"
  expect game.position == 0 and game.misses == 0 and game.listener == Listener()
}

test "a line with no words isn't spoken, and leaves her check open" {
  var game = Game()
  expect game.after(["banana", "!!!"])
    == "(There are no words in that. An empty line says nothing, and moves on.)"
  expect game.after(["yes"]).contains("(“banana” now stands for “Give me some slack.”)")
}

test "a command takes no breath, and leaves a question open" {
  var game = Game()
  _ = game.after(["banana", each("/words", "/HELP", "/dance")])
  expect game.after(["yes"]).contains("The rope eases")
  expect game.after(["/quit"]).contains("next year") and game.is_over
}

test "the word list shows each sentence with its fragments, and warns of ambiguous ones" {
  var game = Game()
  expect game.after(["/words"]) == "You have no words in common yet."
  _ = game.after(["more rope over here", "2", "rope", "yes"])
  expect game.after(["/words"])
    == """
      ROPES More rope over here.
      Take in the rope! Reel me in like one of my father's sardines.
      = Rope (fits something else too, so she'll ask)
      """.replace("\n", " ")
}
