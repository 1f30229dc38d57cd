import ./fixtures { slack }

// At the first camp, just after she has said how she takes "give slack".
fn after_a_reading() -> Game {
  var game = Game()
  _ = game.after(["Give me some slack"])
  game.walk_to(:evening(:base_camp))
  expect game.after(["give slack"]).contains("She takes that to mean “Give me some slack.”")
  game
}

// At the crevasse I need slack, but have said our word for a tight rope.
fn after_wrong_word() -> Game {
  var game = at_camp_with_dog()
  _ = game.after(["sardines", "yes", "", "sardines"])
  game
}

// --- Her checks ---

test "she waits for an answer before she acts" {
  var game = Game()
  expect game.after(["banana"]) == "You: banana Ines: Banana? You want more slack? (Yes or no?)"
  expect game.position == 0
  expect game.after(["yes"])
    .contains("(“banana” now stands for “Give me some slack.”) The rope eases")
}

test "a sentence with a negative in it is checked before she acts" {
  var game = Game()
  expect game.after(["You mustn't give me slack"]).ends_with("You want more slack? (Yes or no?)")
  expect game.after(["no", "I didn't want it tight"]).ends_with("You want it tighter? (Yes or no?)")
  expect game.listener.notebook.entries.is_empty()
}

test "she asks before she acts on a line that moves a negative" {
  (agreed, shouted) = each(
    ("I want slack, not tight", "tight, not slack"),
    ("I want slack, not tight", "not slack"),
    ("Too tight, slack please", "too slack"),
  )
  var game = Game()
  expect game.after([agreed, "yes", "2", shouted]).ends_with("Yes or no?)")
  expect game.position == 2 and game.misses == 0
}

test "the other words can come in any order" {
  var game = Game()
  _ = game.after(["I want slack, not tight", "yes", "2", "Hold me, I'm slipping", "6"])
  expect game.after(["My dog sleeps in the bath", "not tight, slack"])
    .contains("Ines: Not tight slack. All yours.")
}

test "a question that's only a word is spelled out, and a camp suggests the latest memory" {
  var game = Game()
  game.walk_to(:home_question(:base_camp))
  expect game.after(["My son keeps bees"]).contains("fewer words of “My son keeps bees”")
  expect game.after(["bees"])
    == "You: bees Ines: Keeps? (She's asking if you mean “My son keeps bees.” Yes or no?)"
}

test "I'm told that a fragment fits two things, before and after I confirm one" {
  var game = Game()
  expect game.after(["more rope over here", "2", "rope"])
    .ends_with("(“rope” could be 2 things. Yes or no?)")
  expect game.after(["yes"])
    .contains("Ines: Got you. (“rope” fits something else too, so she'll ask every time.)")
}

test "a yes can come with thanks or with her guess, or be 'that's right' or 'that's it'" {
  var game = Game()
  reply = each("yes, thank you", "yes, give me slack", "that's right", "that's it")
  expect game.after(["banana", reply]).contains("The rope eases")
  expect game.after(["/words"]) == "ROPES Give me some slack. = Banana"
}

test "a yes that goes on to correct her confirms nothing" {
  var game = Game()
  expect game.after(["rope"]).contains("You want more slack?")
  expect game.after(["yeah, I meant tight"]).contains("Ines: Taking in.")
  expect game.listener.notebook.entries.is_empty()

  game = after_a_reading()
  expect game.after(["yeah, I meant tight"]).contains("She lets “give slack” go.")
}

test "a yes that goes on to name another call is heard for itself" {
  var game = Game()
  expect game.after(["banana", "yeah, I need to rest"]).contains("Ines: Then we stop.")
  expect game.after(["/words"]) == "You have no words in common yet."
}

// --- Readings that miss ---

test "a reading that misses the need is acted on and shown, but never kept" {
  var game = Game()
  printed = game.after(["Stop pulling on the rope"])
  expect printed.contains("Ines: Then we stop.") and game.misses == 1
  expect printed.contains("She takes that to mean “I need to rest.”")

  if each(none, some("no"), some("That's not what I meant")) is some(line) {
    expect not game.after([line]).contains("Ines:") and game.misses == 1
  }

  expect game.after(["Give me some slack"]).contains("The rope eases")
  expect game.after(["/words"]) == "ROPES Give me some slack."
  expect printed.contains("isn't kept")
}

test "a no to the third miss isn't taken for talk in the next scene" {
  var game = Game()
  line = "Stop pulling on the rope"
  expect game.after([line, line, line]).contains("You climb down.")
  expect game.after(["no"]) == "You: no (She lets “{line}” go. It stands for nothing new.)"
}

test "a yes can't keep a reading that missed, unless she asked" {
  var game = Game()
  expect game.after(["Stop pulling on the rope", "yes", "/words"]).contains("no words in common")
  expect game.after(["stop", "yes", "/words"]) == "RESTS I need to rest. = Stop"
}

// --- Objections ---

test "an objection in the player's own words takes a reading back" {
  var game = after_a_reading()
  line = each("That's not what I meant", "I didn't mean that", "You've got it wrong", "not that")
  expect game.after([line]) == "You: {line} (She lets “give slack” go. It stands for nothing new.)"
  expect not game.after(["", "/words"]).contains("= Give slack")
}

test "an objection counts whichever verb has the negative" {
  var game = after_a_reading()
  expect game.after(["I wouldn't say that"]).contains("She lets “give slack” go.")
}

test "an objection that says something more is heard for itself" {
  var game = after_a_reading()
  expect game.after([each("I meant tight", "not the rope")])
    .contains("She lets “give slack” go. It stands for nothing new.) Ines:")
  expect not game.after(["", "/words"]).contains("= Give slack")
}

test "an objection does take a memory back" {
  var game = at_camp_with_dog()
  line =
    each("no", "Not that dog", "I didn't mean that dog", "I wouldn't say that", "You misunderstood")
  expect not game.after([line, "/words"]).contains("My dog sleeps in the bath.")
}

test "with nothing to object to, 'not that' is heard for itself, and a yes makes it shorthand" {
  var game = after_wrong_word()
  expect game.after(["not that"])
    == "You: not that Ines: Not that? You want more slack? (Yes or no?)"
  expect game.after(["yes"]).contains("(“not that” now stands for “Give me some slack.”)")
}

// --- Lines that let a reading stand ---

test "a reading stands if the player agrees, or just goes on" {
  var game = after_a_reading()
  expect game.after([each("yes", "That's what I meant", "I need to rest", ""), "/words"])
    .contains("= Give slack")
}

test "a call with a negative in it lets a reading stand" {
  var game = after_a_reading()
  expect game.after(["don't let go", "/words"]).contains("= Give slack")
}

test "ordinary talk with a negative in it doesn't take a memory back" {
  var game = at_camp_with_dog()
  line = each("I can't wait to see him again", "He doesn't like the postman")
  expect game.after([line, "/words"]).contains("My dog sleeps in the bath.")
}

test "a memory with a negative can be shortened straight away, or objected to" {
  (memory, shortening, listed) = each(
    ("I can't be there for her birthday", "I can't be there", "I can't be there"),
    ("No one waters my plants", "no one waters", "No one waters"),
  )
  var game = asked_about_home()
  printed = game.after([memory, shortening])
  expect not printed.contains("She lets") and not printed.contains("Yes or no?")
  expect game.after(["ok", "/words"]).ends_with("{memory}. = {listed}")

  game = asked_about_home()
  expect game.after([memory, each("no", "That's not what I meant")])
    .contains("She lets “{memory}” go.")
}

test "a memory stands if it's told again, but an objection that she took for one doesn't" {
  (line, stands) = each(
    ("I can't be there", true),
    ("No one waters my plants", true),
    ("That's not what I meant", false),
    ("I meant the other one", false),
  )
  var game = asked_about_home()
  expect game.after([line, line, "/words"]).contains(line) == stands
}

test "a shortening that reads as a no is still one after a miss, since nothing waits to stand" {
  var game = asked_about_home()
  _ = game.after(["I can't be there for her birthday", "", "I can't be there for her"])
  expect game.after(["I can't be there"]).contains("She lets") and game.misses == 1
}

// --- An opening no ---

test "'no, slack' is just a no to a reading, or to her check" {
  var game = at_camp_with_dog()
  expect game.after(["no, slack"])
    == "You: no, slack (She lets “My dog sleeps in the bath” go. It stands for nothing new.)"

  game = Game()
  expect game.after(["tight", "no, slack"]).contains("Ines: Tight? You want more slack?")
}

test "when I correct her with 'no, slack', only 'slack' is kept, and that's what she calls" {
  var game = after_wrong_word()
  line = each("no, slack", "No! Slack!", "nope, slack")
  expect game.after([line]) == "You: {line} Ines: Slack? You want more slack? (Yes or no?)"
  expect game.after(["yes"]).contains("you land on the far side")

  list = game.after(["/words"])
  expect list.contains("= Slack") and not list.contains("= No")
  game.walk_to(:her_request(:icefall, slack))
  expect game.printed().contains("Ines: Slack! (What do you do?")
}

test "a longer correction objects, and is then heard without its no" {
  var game = Game()
  expect game.after(["Stop pulling on the rope", "No, more slack please"])
    == """
      You: No, more slack please (She lets “Stop pulling on the rope” go. It stands for nothing new.)
      Ines: More slack please? You want more slack? (Yes or no?)
      """.replace("\n", " ")
  expect game.after(["yes", "2", "No more slack!"]).ends_with("Yes or no?)") and game.misses == 0
}

test "what follows an opening no can be shorthand, a memory or a question" {
  var game = with_two_words()
  expect game.after(["", "cello", "no, slack"]).contains("Ines: Slack. All yours. The rope runs")

  game = asked_about_home()
  expect game.after(["No. My dog snores loudly", "ok", "/words"])
    .ends_with(") My dog snores loudly.")
  line = each("No, tell me about your father", "No, your father?", "No, yeah, and your father?")
  expect game.after([line]).contains("Ines: {opera}")
}

test "what follows an opening no is never a yes or a slip, and the no takes breath" {
  var game = with_two_words()
  expect not game.after(["", "banana", "No, yes I want slack", "/words"]).contains("Banana")

  game = with_two_words()
  expect game.after(["", "no, slakc"]).contains("Ines: Slakc? You want more slack?")
  game.walk_to(:start_of(:last_step))
  expect game.after(["no, slack"]).starts_with("(That's 2 words")
}

test "shorthand that begins with a no still works while a reading is waiting to stand" {
  var game = Game()
  _ = game.after(["no slack", "yes"])
  game.walk_to(:evening(:base_camp))
  expect game.after(["My dog snores loudly", "no slack"]).contains("Ines: No slack. All yours.")
}
