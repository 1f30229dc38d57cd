import ./script { Stage }

// At the first camp, with "fold" agreed for slack and "bolt" for a tight rope.
fn with_close_words() -> Game {
  var game = Game()
  _ = game.after(["fold", "yes", "2", "bolt", "yes", "6", ""])
  game
}

// --- What counts as a slip ---

test "a word that the slip itself lets stand counts as agreed" {
  var game = with_two_words()
  expect game.after([ask_father, "Your father?", "opear"])
    .ends_with("Ines: Opera. I remember. (Between you, that's “{opera}”)")
  expect game.after(["ok", "/words"]).ends_with("{opera} (hers) = Opera")
}

test "she forgives 'toas' for 'toast', but not 'toa' or 'tos'" {
  var game = asked_about_home()
  _ = game.after(["The smell of toast on Sunday mornings", "toast", "yes"])
  game.walk_to(:start_of(:summit))
  var careful = copy game, careless = copy game
  note = "(You typed “toas”, and she hears “toast”.) "
  expect game.after(["toas"]) == careful.after(["toast"]).replace("Ines:", "{note}Ines:")
  expect game.after([""]) == careful.after([""])
  expect careless.after([each("toa", "tos")]).ends_with("Ines: What?")
}

test "two steps, two words or a word that isn't agreed by itself make no slip" {
  var game = with_two_words()
  expect game.after(["", "slkac"]).contains("Ines: Slkac? You want more slack?")
  expect game.after(["some slakc"]).contains("Ines: Some slakc? You want more slack?")

  game = asked_about_home()
  expect game.after(["My daughter is learning the cello", "cello", "yes", "", "slakc"])
    == "You: slakc Ines: Slakc? You want more slack? (Yes or no?)"
}

test "a call is no slip, and a short word has none" {
  var game = Game()
  _ = game.after(["Give me some slack", "2", "hold", "yes", "6", "My dog sleeps in the bath"])
  expect game.after(["cold"]).contains("Ines: Cold? Are you getting cold?")
  expect game.after(["no", "dog", "yes", "dgo"]).contains("Ines: I don't follow.")
  expect game.after(["hlod"]).contains("Ines: Hold. Got you.")
}

test "nothing is a slip while she waits for a number, and nor is a command" {
  var game = with_two_words()
  expect game.after(["/slakc"]) == "(The commands are /words, /help and /quit.)"
  expect game.after(["", "", "slakc"]).starts_with("You: slakc (Talk won't help")
}

// --- What a slip does ---

test "she takes a slip for the agreed word, and neither keeps it nor says it back" {
  var game = with_two_words()
  line = each("slakc", "slak", "slaack", "slsck", "SLAKC!")
  list = game.after(["", "/words"])
  expect game.after([line]).starts_with(
    "You: slack (You typed “{line}”, and she hears “slack”.) Ines: Slack. All yours. The rope runs free"
  )
  expect list.contains("= Slack") and game.after(["", "/words"]) == list
}

test "a slip costs nothing on the Ridge" {
  var game = with_two_words()
  game.walk_to(:start_of(:ridge))
  expect game.after(["slakc"]).contains("Ines: Slack. She gives you exactly one stride of rope.")
}

test "both printings go by the agreed word, even in the last minute" {
  var game = with_two_words()
  game.walk_to(:start_of(:summit))
  var careful = copy game
  ending = game.after(["celo", ""])
  expect ending == careful.after(["cello", ""])
  expect ending.contains("AS SPOKEN == You: cello Ines: Slack. ==")
  expect ending.contains("AS MEANT == You: My daughter is learning the cello.")

  game = with_two_words()
  game.walk_to(:start_of(:summit))
  expect game.after(["yeti", "yeti"]).contains("One minute left.")
  expect game.after(["celo"]).contains("You: My daughter is learning the cello.") and game.is_over
}

test "a slip for the wrong word misses, as that word does" {
  var game = with_two_words()
  expect game.after(["", "celo"])
    .contains("(Between you, that's “My daughter is learning the cello.”) (You still need this.")
  expect game.misses == 1
}

test "a slip drops her open question" {
  var game = with_two_words()
  expect game.after(["daughter", "celo", "yes"]).contains("She nods")
}

test "a slip can leave a camp, or object, if its word would" {
  var game = with_two_words()
  expect game.after(["onward", "yes"]).contains("THE GLACIER")
  _ = game.after(["cancel", "yes"])
  game.walk_to(:evening(:camp_one))
  expect game.after(["My son keeps bees", "cancle"]).contains("She lets “My son keeps bees” go.")
  expect game.after(["onwrad"]).contains("THE ICEFALL")
}

test "she asks about a slip whose word fits two things" {
  var game = with_aunt()
  expect game.after([ask_father, "opear"]).contains("“opera” could be 2 things")
  expect not game.after(["yes", "/words"]).contains("Opear")
}

// --- A slip that's near several words ---

test "she asks about a slip that's near the words for two things, and keeps nothing" {
  var game = with_close_words()
  list = game.after(["/words"])
  expect game.after(["bold"])
    == """
      You: fold (You typed “bold”, and she hears “fold”. It's as near to “bolt”.)
      Ines: Fold? You want more slack? (Yes or no?)
      """.replace("\n", " ")
  expect game.after(["no"])
    == "You: no You: bolt (You try “bolt” instead.) Ines: Bolt? You want it tighter? (Yes or no?)"

  (answer, reply) = each(("yes", "Ines: Bolt. Got you."), ("no", "Ines: I don't follow."))
  expect game.after([answer]).contains(reply) and game.after(["", "/words"]) == list
}

test "she asks about what I need first, and on the Ridge that costs what any check does" {
  var game = with_close_words()
  (stage, sense) =
    each((Stage.ridge, "Give me some slack."), (Stage.last_step, "Take in the rope!"))
  game.jump_to(stage)
  scene = game.position
  expect game.after(["bold"]).contains("She's asking if you mean “{sense}")
  expect game.position == scene and game.misses == 0 and game.summit_minutes == 7
  _ = game.after(["yes"])
  expect game.position == scene + 1 and game.summit_minutes == 7
}

test "the summit spells out the word that I confirm, of two that a slip was near" {
  var game = with_close_words()
  game.walk_to(:start_of(:summit))
  ending = game.after(["bold", "no", "yes", ""])
  expect ending.contains("AS SPOKEN == You: fold Ines: Fold? You: no You: bolt Ines:")
  expect ending.contains("AS MEANT == You: Fold. [Only you know what this meant.]")
  expect ending.contains("You: No, not that. You: As you said at Base Camp: “Take in the rope!")
  expect not ending.lower_ascii().contains("bold")
}

test "two words for the same thing need no check, unless one of them fits something else" {
  var game = Game()
  _ = game.after(["fold", "yes", "", "", ""])
  is_shared = each(false, true)
  _ = game.after([if is_shared { "My son can bolt a door" } else { "" }, "", "bolt", "yes"])
  game.walk_to(:start_of(:ridge))
  printed = game.after(["bold"])
  expect printed.contains("Yes or no?") == is_shared
  expect printed.contains("one stride of rope") != is_shared
}
