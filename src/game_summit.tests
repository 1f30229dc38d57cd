// A climb with every mishap, and one memory that was cut down to "bees".
fn on_summit() -> Game {
  var game = Game()
  game.walk_to(:evening(:base_camp))
  _ = game.after(["my son keeps bees", "bees", "yes"])
  game.walk_to(:start_of(:summit))
  game
}

// "Dog" is half of "dog snores", so it needs no check. There are three minutes on the summit.
fn on_summit_with_dog() -> Game {
  var game = Game()
  game.walk_to(:evening(:base_camp))
  _ = game.after(["My dog snores loudly", "dog snores"])
  game.walk_to(:start_of(:summit))
  game
}

const dog_in_full = "You: My dog snores loudly. I told you that at Base Camp"

// --- The two printings ---

test "the summit conversation is printed as spoken, and then as meant" {
  var game = on_summit()
  ending = game.after(["bees", "love", ""])
  expect game.is_over
  expect ending.cut_text("== THE SUMMIT, AS SPOKEN == ").1
    == """
      You: bees Ines: Bees. You: love Ines: What?
      == THE SUMMIT, AS MEANT ==
      You: My son keeps bees. I told you that at Base Camp, and it's still true.
      Ines: As you said at Base Camp: “My son keeps bees.” I've carried that all the way up.
      You: Love. [Only you know what this meant.]
      Ines: I don't know that one. I wish we'd had time for it.
      """.replace("\n", " ")
}

test "a word that she checks on the summit is printed with the meaning that was confirmed" {
  var game = on_summit()
  ending = game.after(["son", "no", "son", "yes", ""])
  expect ending.contains(
    "AS MEANT == You: Son. [Only you know what this meant.] Ines: I want to get this right."
  )
  expect ending.contains("You: My son keeps bees. I told you that")
}

test "a reading that's taken back on the summit gives neither speaker's word a meaning" {
  var game = on_summit_with_dog()
  expect game.after(["dog"]).contains("She takes that to mean “My dog snores loudly.”")
  expect game.after(["no", ""]).cut_text("AS MEANT == ").1
    == """
      You: Dog. [Only you know what this meant.]
      Ines: Yes. I know what you mean, and I haven't a word to give you back.
      You: No, not that.
      """.replace("\n", " ")
}

test "a reading that stands on the summit is printed for each time that the word was said" {
  var game = on_summit_with_dog()
  times = each(1, 2)
  for _ in 0..times { _ = game.after(["dog"]) }
  expect game.after([each("", "/quit")]).count(dog_in_full) == times
}

test "the summit doesn't say that anyone spoke the stock sentence behind a coined word" {
  var game = Game()
  _ = game.after(["banana", "yes"])
  game.walk_to(:start_of(:summit))
  meant = game.after(["banana", ""]).cut_text("AS MEANT == ").1 else panic("it's printed twice")
  expect meant.starts_with("You: Give me some slack.")
  expect meant.contains("Ines: Give me some slack.") and not meant.contains("As you said")
}

test "a stock sentence that the player did say is still quoted" {
  var game = Game()
  _ = game.after(["Give me some slack"])
  game.walk_to(:start_of(:summit))
  expect game.after(["slack", "yes", ""])
    .contains("Ines: As you said at Base Camp: “Give me some slack.”")
}

test "a word with no scene to recall says where it was coined, or who said its sentence" {
  var coined = at_camp_with_dog(), spoken = at_camp_with_dog()
  _ = coined.after(["view", "yes"])
  coined.walk_to(:start_of(:summit))
  in_full = "Look at that view. We've had our own way to put that since Base Camp."
  expect coined.meant_by("view") == "You: {in_full} Ines: {in_full}"

  _ = spoken.after(["Look at that view", "view", "yes"])
  spoken.walk_to(:start_of(:summit))
  expect spoken.meant_by("view")
    .ends_with("Ines: As you said at Base Camp: “Look at that view.” I was listening.")
}

test "leaving the game on the summit still prints the conversation" {
  var game = on_summit()
  _ = game.after(["bees"])
  game.quit()
  expect game.printed().contains("AS MEANT")
}

// --- The minutes ---

test "each mishap above Base Camp costs a minute, until three are left" {
  var game = Game()
  for _ in 0..6 { expect not game.after([""]).contains("Time lost") }
  for minutes in reverse 3..=7 {
    expect game.after([""]).contains("(Time lost. You'll have {minutes} minutes on the summit.)")
  }

  expect not game.after([""]).contains("Time lost") and game.summit_minutes == 3
}

test "on the ridge a check costs a minute, and shorthand from lower down saves it" {
  var game = Game()
  _ = game.after(["Give me some slack"])
  game.jump_to(:high_camp)
  is_practiced = each(false, true)
  if is_practiced { _ = game.after(["slack", "yes"]) }
  expect game.summit_minutes == 8

  game.jump_to(:ridge)
  if not is_practiced { _ = game.after(["slack", "slack"]) }
  expect game.after([if is_practiced { "slack" } else { "yes" }]).contains("one stride of rope")
  expect game.summit_minutes == if is_practiced { 8 } else { 7 }
}

test "mishaps shorten the stay, but there's always time for three words" {
  var game = on_summit()
  expect game.after(["bees", "bees"]).contains("One minute left.")
  expect game.after(["bees"]).contains("AS MEANT")
  expect game.is_over
}

test "in the last minute she checks a new word, and only a yes gives it a meaning" {
  var game = on_summit_with_dog()
  expect game.after(["yeti", "yeti", "dog"])
    == "You: dog Ines: Snores? (She's asking if you mean “My dog snores loudly.” Yes or no?)"

  reply = each("yes", "no", "", "/quit")
  ending = game.after([reply])
  expect game.is_over
  expect ending.contains(dog_in_full) == (reply == "yes")
  expect ending.contains("You: Dog. [Only you know what this meant.]") == (reply != "yes")
}
