import ./fixtures { slack, tight }
import ./meaning { Call }
import ./script { Stage }

// What has been printed since the last look, as a single row.
fn Game.printed(edit self) -> Text {
  @take_lines().map(line => line.text()).join(" ").words().list().join(" ")
}

// Plays the lines, and returns what the last one printed.
fn Game.after(edit self, lines: [Str]) -> Text {
  for line in lines {
    _ = @take_lines()
    @play(line)
  }

  @printed()
}

// A scene of the route.
type Place =
  | start_of(Stage)
  | my_need(Stage, Call)
  | her_request(Stage, Meaning)
  | home_question(Stage)
  | evening(Stage)

fn Place.position(self) -> Size {
  scenes.find_where(scene => match self {
    :start_of(stage) => scene.stage == stage
    :my_need(stage, call) => scene.stage == stage and scene.task is :need(need, _) and need == call
    :her_request(stage, meaning) =>
      scene.stage == stage and scene.task is :request(wanted, _) and wanted == meaning
    :home_question(stage) => scene.stage == stage and scene.task is :home(_)
    :evening(stage) => scene.stage == stage and scene.task is :camp
  }) else panic("the route has that scene")
}

// Says nothing until that scene opens. What the last empty line printed is left for `printed`.
fn Game.walk_to(edit self, place: Place) {
  while @position != place.position() {
    _ = @take_lines()
    @play("")
  }
}

// Skips to the first scene of a stage, without the mishaps on the way.
fn Game.jump_to(edit self, stage: Stage) {
  @request = none
  @position = Place.start_of(stage).position()
  @open_scene()
}

// She has just asked about home. `at_supper` is 6 to catch her lemon tree, or 1 to miss it.
fn asked_about_home(at_supper: Str = "6") -> Game {
  var game = Game()
  _ = game.after(["Give me some slack", "2", "Keep the rope tight", at_supper])
  game
}

// It's the evening at Base Camp, and her reading of the memory is waiting to stand.
fn at_camp_with_dog() -> Game {
  var game = asked_about_home()
  _ = game.after(["My dog sleeps in the bath"])
  game
}

test "a need that's understood moves the climb on" {
  var game = Game()
  expect game.after(["Could I have some slack?"]).contains("The rope eases")
  expect game.position == 1
}

test "a line that's too long isn't spoken, and changes nothing" {
  var game = Game()
  expect game.after(["slack-".repeat(15)])
    == "(That's 15 words, and you have breath for 14. Nothing comes out.)"
  expect game.position == 0 and game.misses == 0 and game.listener == Listener()
}

test "she waits for an answer before she acts" {
  var game = Game()
  expect game.after(["banana"]) == "You: banana Ines: Banana? You want more slack? (Yes or no?)"
  expect game.position == 0
  expect game.after(["yes"])
    .contains("(“banana” now stands for “Give me some slack.”) The rope eases")
}

test "a sentence with a negative in it is checked before she acts" {
  var game = Game()
  expect game.after(["You mustn't give me slack"]).ends_with("You want more slack? (Yes or no?)")
  expect game.after(["no", "I didn't want it tight"]).ends_with("You want it tighter? (Yes or no?)")
  expect game.listener.notebook.entries.is_empty()
}

test "after three misses the player manages without" {
  var game = Game()
  expect game.after(["yeti", "no", "Look at that view"]).contains("try “Give me some slack.”")
  expect game.after(["no"]).contains("She lets “Look at that view” go.")
  expect game.after(["yeti", "no"]).contains("You climb down.")
  expect game.listener.notebook.entries.is_empty()
}

// At the first camp, just after she has said how she takes "give slack".
fn after_a_reading() -> Game {
  var game = Game()
  _ = game.after(["Give me some slack"])
  game.walk_to(:evening(:base_camp))
  expect game.after(["give slack"]).contains("She takes that to mean “Give me some slack.”")
  game
}

test "an objection in the player's own words takes a reading back" {
  var game = after_a_reading()
  line = each("That's not what I meant", "I didn't mean that", "You've got it wrong", "not that")
  expect game.after([line]) == "You: {line} (She lets “give slack” go. It stands for nothing new.)"
  expect not game.after(["", "/words"]).contains("= Give slack")
}

test "an objection counts whichever verb has the negative" {
  var game = after_a_reading()
  expect game.after(["I wouldn't say that"]).contains("She lets “give slack” go.")
}

test "a yes that goes on to correct her confirms nothing" {
  var game = Game()
  expect game.after(["rope"]).contains("You want more slack?")
  expect game.after(["yeah, I meant tight"]).contains("Ines: Taking in.")
  expect game.listener.notebook.entries.is_empty()

  game = after_a_reading()
  expect game.after(["yeah, I meant tight"]).contains("She lets “give slack” go.")
}

test "an objection that says something more is heard for itself" {
  var game = after_a_reading()
  expect game.after([each("I meant tight", "not the rope")])
    .contains("She lets “give slack” go. It stands for nothing new.) Ines:")
  expect not game.after(["", "/words"]).contains("= Give slack")
}

test "a call with a negative in it lets a reading stand" {
  var game = after_a_reading()
  expect game.after(["don't let go", "/words"]).contains("= Give slack")
}

test "shorthand that begins with a no still works while a reading is waiting to stand" {
  var game = Game()
  _ = game.after(["no slack", "yes"])
  game.walk_to(:evening(:base_camp))
  expect game.after(["My dog snores loudly", "no slack"]).contains("Ines: No slack. All yours.")
}

test "a reading stands if the player agrees, or just goes on" {
  var game = after_a_reading()
  expect game.after([each("yes", "That's what I meant", "I need to rest", ""), "/words"])
    .contains("= Give slack")
}

test "a camp lasts until the player is ready" {
  var game = Game()
  game.walk_to(:evening(:base_camp))
  expect game.after(["My son keeps bees", "bees", "yes", "bees"])
    == "You: bees Ines: Bees. I remember. (Between you, that's “My son keeps bees.”)"
  expect game.after(["I'm ready to go on", "yes"]).contains("THE GLACIER")
}

test "she remembers a memory that's told again in the same words" {
  var game = Game()
  game.walk_to(:evening(:base_camp))
  expect game.after(["My son keeps bees", "My son keeps bees"])
    == "You: My son keeps bees Ines: I remember. I was thinking of it too."
}

test "words that were never agreed on are no use high up" {
  var game = Game()
  game.walk_to(:start_of(:ridge))
  expect game.after(["slack"])
    .contains("Ines: Say again? (You still need this. You never agreed on words for this")
}

test "the word list shows each sentence with its fragments, and warns of ambiguous ones" {
  var game = Game()
  expect game.after(["/words"]) == "You have no words in common yet."
  _ = game.after(["more rope over here", "2", "rope", "yes"])
  expect game.after(["/words"])
    == """
      ROPES More rope over here.
      Take in the rope! Reel me in like one of my father's sardines.
      = Rope (fits something else too, so she'll ask)
      """.replace("\n", " ")
}

test "a command takes no breath, and leaves a question open" {
  var game = Game()
  _ = game.after(["banana", each("/words", "/HELP", "/dance")])
  expect game.after(["yes"]).contains("The rope eases")
  expect game.after(["/quit"]).contains("next year") and game.is_over
}

test "a question that's only a word is spelled out, and a camp suggests the latest memory" {
  var game = Game()
  game.walk_to(:home_question(:base_camp))
  expect game.after(["My son keeps bees"]).contains("fewer words of “My son keeps bees”")
  expect game.after(["bees"])
    == "You: bees Ines: Keeps? (She's asking if you mean “My son keeps bees.” Yes or no?)"
}

test "at a camp she brings up the player's memory, in the player's shorthand" {
  var game = Game()
  game.walk_to(:evening(:base_camp))
  _ = game.after(["my son keeps bees", "bees", "yes"])
  game.jump_to(:high_camp)
  expect game.after(["", "", ""]).contains("daylight. Ines: Bees.")
}

test "she uses a word that was first agreed as 'bees, bees'" {
  var game = Game()
  game.walk_to(:evening(:base_camp))
  _ = game.after(["my son keeps bees", "bees, bees", "yes", "my dog snores loudly", "dog", "yes"])
  game.jump_to(:high_camp)
  expect not game.after(["", "", ""]).contains("try fewer words")
  game.jump_to(:summit)
  expect game.after(["dog"]) == "You: dog Ines: Bees."
}

test "she asks before she acts on a line that moves a negative" {
  (agreed, shouted) = each(
    ("I want slack, not tight", "tight, not slack"),
    ("I want slack, not tight", "not slack"),
    ("Too tight, slack please", "too slack"),
  )
  var game = Game()
  expect game.after([agreed, "yes", "2", shouted]).ends_with("Yes or no?)")
  expect game.position == 2 and game.misses == 0
}

test "the other words can come in any order" {
  var game = Game()
  _ = game.after(["I want slack, not tight", "yes", "2", "Hold me, I'm slipping", "6"])
  expect game.after(["My dog sleeps in the bath", "not tight, slack"])
    .contains("Ines: Not tight slack. All yours.")
}

test "a reading that misses the need is acted on and shown, but never kept" {
  var game = Game()
  printed = game.after(["Stop pulling on the rope"])
  expect printed.contains("Ines: Then we stop.") and game.misses == 1
  expect printed.contains("She takes that to mean “I need to rest.”")

  if each(none, some("no"), some("That's not what I meant")) is some(line) {
    expect not game.after([line]).contains("Ines:") and game.misses == 1
  }

  expect game.after(["Give me some slack"]).contains("The rope eases")
  expect game.after(["/words"]) == "ROPES Give me some slack."
  expect printed.contains("isn't kept")
}

test "a no to the third miss isn't taken for talk in the next scene" {
  var game = Game()
  line = "Stop pulling on the rope"
  expect game.after([line, line, line]).contains("You climb down.")
  expect game.after(["no"]) == "You: no (She lets “{line}” go. It stands for nothing new.)"
}

test "a yes can't keep a reading that missed, unless she asked" {
  var game = Game()
  expect game.after(["Stop pulling on the rope", "yes", "/words"]).contains("no words in common")
  expect game.after(["stop", "yes", "/words"]) == "RESTS I need to rest. = Stop"
}

test "ordinary talk with a negative in it doesn't take a memory back" {
  var game = at_camp_with_dog()
  line = each("I can't wait to see him again", "He doesn't like the postman")
  expect game.after([line, "/words"]).contains("My dog sleeps in the bath.")
}

test "an objection does take a memory back" {
  var game = at_camp_with_dog()
  line =
    each("no", "Not that dog", "I didn't mean that dog", "I wouldn't say that", "You misunderstood")
  expect not game.after([line, "/words"]).contains("My dog sleeps in the bath.")
}

test "a yes that goes on to name another call is heard for itself" {
  var game = Game()
  expect game.after(["banana", "yeah, I need to rest"]).contains("Ines: Then we stop.")
  expect game.after(["/words"]) == "You have no words in common yet."
}

test "a yes can come with thanks or with her guess, or be 'that's right' or 'that's it'" {
  var game = Game()
  reply = each("yes, thank you", "yes, give me slack", "that's right", "that's it")
  expect game.after(["banana", reply]).contains("The rope eases")
  expect game.after(["/words"]) == "ROPES Give me some slack. = Banana"
}

test "she asks before leaving a camp on new words, and only a yes leaves" {
  var game = at_camp_with_dog()
  line = "Are you ready for tomorrow?"
  expect game.after([line]) == "You: {line} Ines: Ready to go on? (Yes or no?)"
  _ = game.after(["no"])
  expect game.script.stage == :base_camp and not game.listener.notebook.has(Phrase(line))

  expect game.after([line, "yes"]).contains("THE GLACIER")
  game.walk_to(:evening(:camp_one))
  printed = game.after([line])
  expect printed.contains("THE ICEFALL") and not printed.contains("Yes or no?")
}

test "at every camp, a shortening of the words for going on is checked once" {
  var game = at_camp_with_dog()
  _ = game.after(["Shall we set off now?", "yes"])
  stage = each(Stage.base_camp, Stage.camp_one, Stage.high_camp)
  game.jump_to(stage)
  game.walk_to(:evening(stage))
  camp = game.position
  expect game.after(["we set off"]).ends_with("Yes or no?)") and game.position == camp

  reply = each("yes", "no", "")
  _ = game.after([reply])
  expect (game.position == camp) == (reply == "no")
  expect game.listener.notebook.has(Phrase("we set off")) == (reply == "yes")
}

const ask_father = "Tell me about your father"
const opera = "My father sings opera to the gulls while he mends his nets."

// "Opera" is agreed for a memory of the player's.
fn with_aunt() -> Game {
  var game = asked_about_home()
  _ = game.after(["My aunt hates the opera", "opera", "yes"])
  game
}

// The second printing of the summit conversation, after I say just this word there.
fn Game.meant_by(edit self, word: Str) -> Text {
  expect @script.stage == :summit and not @after([word]).contains("Yes or no?")
  @after([""]).cut_text("AS MEANT == ").1 else panic("it's printed twice")
}

// At the first camp, with "cello" and "slack" agreed.
fn with_two_words() -> Game {
  var game = asked_about_home()
  _ = game.after(["My daughter is learning the cello", "cello", "yes", "slack", "yes"])
  game
}

// At the crevasse I need slack, but have said our word for a tight rope.
fn after_wrong_word() -> Game {
  var game = at_camp_with_dog()
  _ = game.after(["sardines", "yes", "", "sardines"])
  game
}

test "when I correct her with 'no, slack', only 'slack' is kept, and that's what she calls" {
  var game = after_wrong_word()
  line = each("no, slack", "No! Slack!", "nope, slack")
  expect game.after([line]) == "You: {line} Ines: Slack? You want more slack? (Yes or no?)"
  expect game.after(["yes"]).contains("you land on the far side")

  list = game.after(["/words"])
  expect list.contains("= Slack") and not list.contains("= No")
  game.walk_to(:her_request(:icefall, slack))
  expect game.printed().contains("Ines: Slack! (What do you do?")
}

test "a longer correction objects, and is then heard without its no" {
  var game = Game()
  expect game.after(["Stop pulling on the rope", "No, more slack please"])
    == """
      You: No, more slack please (She lets “Stop pulling on the rope” go. It stands for nothing new.)
      Ines: More slack please? You want more slack? (Yes or no?)
      """.replace("\n", " ")
  expect game.after(["yes", "2", "No more slack!"]).ends_with("Yes or no?)") and game.misses == 0
}

test "'no, slack' is just a no to a reading, or to her check" {
  var game = at_camp_with_dog()
  expect game.after(["no, slack"])
    == "You: no, slack (She lets “My dog sleeps in the bath” go. It stands for nothing new.)"

  game = Game()
  expect game.after(["tight", "no, slack"]).contains("Ines: Tight? You want more slack?")
}

test "what follows an opening no can be shorthand, a memory or a question" {
  var game = with_two_words()
  expect game.after(["", "cello", "no, slack"]).contains("Ines: Slack. All yours. The rope runs")

  game = asked_about_home()
  expect game.after(["No. My dog snores loudly", "ok", "/words"])
    .ends_with(") My dog snores loudly.")
  line = each("No, tell me about your father", "No, your father?", "No, yeah, and your father?")
  expect game.after([line]).contains("Ines: {opera}")
}

test "what follows an opening no is never a yes or a slip, and the no takes breath" {
  var game = with_two_words()
  expect not game.after(["", "banana", "No, yes I want slack", "/words"]).contains("Banana")

  game = with_two_words()
  expect game.after(["", "no, slakc"]).contains("Ines: Slakc? You want more slack?")
  game.walk_to(:start_of(:last_step))
  expect game.after(["no, slack"]).starts_with("(That's 2 words")
}

test "a memory with a negative can be shortened straight away, or objected to" {
  (memory, shortening, listed) = each(
    ("I can't be there for her birthday", "I can't be there", "I can't be there"),
    ("No one waters my plants", "no one waters", "No one waters"),
  )
  var game = asked_about_home()
  printed = game.after([memory, shortening])
  expect not printed.contains("She lets") and not printed.contains("Yes or no?")
  expect game.after(["ok", "/words"]).ends_with("{memory}. = {listed}")

  game = asked_about_home()
  expect game.after([memory, each("no", "That's not what I meant")])
    .contains("She lets “{memory}” go.")
}

test "a memory stands if it's told again, but an objection that she took for one doesn't" {
  (line, stands) = each(
    ("I can't be there", true),
    ("No one waters my plants", true),
    ("That's not what I meant", false),
    ("I meant the other one", false),
  )
  var game = asked_about_home()
  expect game.after([line, line, "/words"]).contains(line) == stands
}

test "a shortening that reads as a no is still one after a miss, since nothing waits to stand" {
  var game = asked_about_home()
  _ = game.after(["I can't be there for her birthday", "", "I can't be there for her"])
  expect game.after(["I can't be there"]).contains("She lets") and game.misses == 1
}

const own_sentence_only = "Say it in a sentence of your own.)"

test "the hint doesn't offer a sentence that she would take for another call" {
  var game = at_camp_with_dog()
  _ = game.after(["", "Give me some slack", "3"])
  var plain = copy game
  expect game.after(["I need to rest, my hands are freezing", "yes"]).ends_with(own_sentence_only)
  expect game.after(["My fingers have gone numb"]).contains("She holds your hands")
  expect plain.after(["I need to rest"]).ends_with("or try “My hands are freezing.”)")
}

test "the hint doesn't offer a sentence that she would take for a memory, even after a miss" {
  var game = asked_about_home()
  _ = game.after(["I'm so glad you're here with me"])
  game.walk_to(:my_need(:camp_one, :glad))
  expect game.printed().ends_with("thank her. ({own_sentence_only}")
  expect game.after(["I'm glad you're here"]).ends_with("You still need this. {own_sentence_only}")
  expect game.after(["Thank you for the socks"]).contains("There's nobody else I'd tie on to.")
}

test "a line with no words isn't spoken, and leaves her check open" {
  var game = Game()
  expect game.after(["banana", "!!!"])
    == "(There are no words in that. An empty line says nothing, and moves on.)"
  expect game.after(["yes"]).contains("(“banana” now stands for “Give me some slack.”)")
}

test "a need opens with a hint as far as Camp One, and above that only a miss brings one" {
  var game = at_camp_with_dog()
  expect game.after([""])
    .ends_with("(“Give me some slack” has worked before. Try fewer of the same words.)")
  game.walk_to(:start_of(:icefall))
  expect game.printed().ends_with("The rope hangs in a loop.")
  expect game.after(["banana", "no"]).ends_with(
    "(You still need this. “Keep the rope tight” has worked before. Try fewer of the same words.)"
  )
}

test "I'm told that a fragment fits two things, before and after I confirm one" {
  var game = Game()
  expect game.after(["more rope over here", "2", "rope"])
    .ends_with("(“rope” could be 2 things. Yes or no?)")
  expect game.after(["yes"])
    .contains("Ines: Got you. (“rope” fits something else too, so she'll ask every time.)")
}

test "with nothing to object to, 'not that' is heard for itself, and a yes makes it shorthand" {
  var game = after_wrong_word()
  expect game.after(["not that"])
    == "You: not that Ines: Not that? You want more slack? (Yes or no?)"
  expect game.after(["yes"]).contains("(“not that” now stands for “Give me some slack.”)")
}
