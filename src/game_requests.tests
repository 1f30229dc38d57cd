import ./fixtures { slack, tight }

// On the Glacier, I've understood her own sentence for a rest, and now need one myself.
fn needing_rest() -> Game {
  var game = at_camp_with_dog()
  _ = game.after(["", "", "3"])
  game
}

test "her words are learned only if the player does what she needed" {
  var game = Game()
  expect game.after([""]).contains(
    "my father's sardines. (What do you do? Answer with a number.) 1 pay out rope 2 take in rope"
  )
  action = each(Action.all)
  _ = game.after(["{Int(action) + 1}"])
  expect game.listener.notebook.can_only_mean(Phrase("sardines"), tight) == (action == :take_in)
  expect game.position == 2
}

test "she repeats a request for as long as the player only talks" {
  var game = Game()
  expect game.after(["", "what?", "7"]).contains("she tries again.) Ines: Take in the rope!")
  expect game.position == 1
}

test "she uses the player's own word when she needs the same thing" {
  var game = Game()
  _ = game.after(["banana", "yes"])
  game.walk_to(:start_of(:icefall))
  expect game.after([""]).contains("Ines: Banana!")
}

test "she doesn't shout 'Slack!' when she needs the rope tight" {
  var game = Game()
  expect game.after(["", "", "Give me no slack", "no", "yes"]).contains("She leans back")
  game.walk_to(:start_of(:ridge))
  expect game.after([""]).contains("a foot shorter. (She has no words short enough")
}

test "she doesn't call 'Continue!' when she needs a rest" {
  var game = needing_rest()
  _ = game.after(["I can't continue any more", "yes", "My fingers and toes are numb"])
  game.walk_to(:her_request(:last_step, :call(:rest)))
  expect game.printed().contains("She turns her head. Ines: Count! (What do you do?")
}

test "she still picks a word that names the call, out of a phrase with a negative" {
  var game = needing_rest()
  _ = game.after(["I need to rest", "I can't feel my fingers", "yes"])
  game.walk_to(:her_request(:high_camp, :call(:cold)))
  expect game.printed().contains("Ines: Fingers! (What do you do?")
}

test "with no words in common, she can only gesture" {
  var game = Game()
  game.walk_to(:start_of(:ridge))
  expect game.after([""]).contains("can only wave an arm")
  expect game.after(["2"]).contains("You land her on the snow.")
  expect game.listener.notebook.entries.is_empty()
}
