import ./script { Stage }

const short_opera = "My father sings opera to gulls."
const lemons = "My mother keeps a lemon tree in the bath all winter."

// --- What counts as a question ---

test "the help, and the note at the first two camps, say that I can ask" {
  var game = Game()
  expect game.after(["/help"]).contains("you can ask her about her life")

  stage = each(Stage.base_camp, Stage.camp_one, Stage.high_camp)
  game.walk_to(:evening(stage))
  expect game.printed().contains("You can ask her about her life.") == (stage != :high_camp)
}

test "I can ask while she waits to hear about home, and she goes on waiting" {
  var game = asked_about_home()
  expect game.after(["What about you?"]).contains("Ines: At home we read in flashes")
  expect game.scene().task is :home(_)
  expect game.after(["My dog sleeps in the bath"]).contains("It's the last night")
  list = game.after(["ok", "/words"])
  expect list.contains("lighthouse") and list.contains("My dog sleeps in the bath.")
}

test "'you've' and 'yourself' make a question, and not a memory" {
  var game = asked_about_home()
  expect game.after(["What's the highest you've been?"]).contains("Ines: I have no story for that.")
  expect game.scene().task is :home(_)
  expect game.after(["And yourself?"])
    .contains("Ines: At home we read in flashes by the lighthouse across the bay.")
  expect not game.after(["ok", "/words"]).contains("highest")
}

test "a question that names a call is that call, and she still waits to hear about home" {
  var game = asked_about_home()
  expect game.after(["How are you doing?"]).contains("Ines: Everything hurts")
  expect game.after(["My dog sleeps in the bath"]).contains("It's the last night")
  (calls, some(home)) = game.after(["ok", "/words"]).cut_text("HOME") else panic("it has memories")
  expect calls.contains("How are you doing?") and not home.contains("How are you doing?")
}

test "a question that's a call, a yes or a no, or shorthand gets no story" {
  var game = at_camp_with_dog()
  expect game.after(["Could you pass the tea?"]).contains("Ines: Here. It was tea")
  expect game.after(["dog", "Yes, and your father?"]).contains("“dog” now stands for")
  expect game.after(["bath", "No, your father?"]).ends_with("Yes or no?)")
  expect game.after(["Your father wants the tea", "yes", "Your father?"]).ends_with("Yes or no?)")
}

test "a question drops her open question, unless it's too long to be spoken" {
  var game = at_camp_with_dog()
  expect game.after(["dog", "{ask_father} ".repeat(3)]).ends_with("Nothing comes out.)")
  expect game.listener.question is not none
  _ = game.after([each(ask_father, "Do you like jazz?"), "yes"])
  expect not game.listener.notebook.has(Phrase("dog"))
}

test "away from the camps, a question is heard as any other line is" {
  var game = Game()
  expect game.after([ask_father]).contains("Ines: You want more slack?")
  expect game.after(["", ask_father]).contains("Talk won't help")
  game.walk_to(:start_of(:summit))
  expect game.after(["You?"]) == "You: You? Ines: What?"
}

// --- Telling a story ---

test "she tells a story when asked, and it stands, but my question doesn't" {
  var game = at_camp_with_dog()
  expect game.after([ask_father])
    == "You: {ask_father} Ines: {opera} (Her story will stand unless you say no.)"
  expect not game.after(["/words"]).contains("opera")

  list = game.after([each("ok", "", "I need to rest", "Do you like jazz?"), "/words"])
  expect list.contains(opera) and list.contains("My dog sleeps in the bath.")
  expect not list.contains(ask_father) and not list.contains("jazz")
}

test "a story that I object to counts as untold" {
  var game = at_camp_with_dog()
  list = game.after([
    ask_father,
    each("no", "You misunderstood", "No, what about your plans?"),
    "/words",
  ])
  expect list.contains("My dog sleeps in the bath.") and not list.contains("opera")
  expect game.after([ask_father]).contains("Ines: {opera} (Her story will stand")
}

test "she gives the longest telling that fits, and keeps nothing if none does" {
  var game = at_camp_with_dog()
  game.walk_to(:evening(:camp_one))
  expect game.after([ask_father]).contains("Ines: {short_opera}")

  game = at_camp_with_dog()
  game.walk_to(:evening(:high_camp))
  expect game.after(["Your father?"]) == "You: Your father? Ines: Not enough breath."
  expect game.script.stage == :high_camp and not game.after(["ok", "/words"]).contains("opera")
}

test "asking is a second chance at the lemon tree, but only at Base Camp" {
  var game = asked_about_home(at_supper: "1")
  expect game.after(["My dog sleeps in the bath", "Tell me about your mother"])
    .contains("Ines: {lemons}")
  game.walk_to(:her_request(:camp_one, request.lemon_tree))
  expect game.printed().contains("toward the roof. Ines: The lemon tree in the bath. (What do")

  game = asked_about_home(at_supper: "1")
  game.walk_to(:home_question(:camp_one))
  expect game.after(["Tell me about your mother"]).ends_with("more breath than this.")
}

test "I'm warned of a fragment that a story would make ambiguous, and can refuse" {
  var game = with_aunt()
  expect game.after([ask_father]).contains("Then “opera” would fit two things")
  expect game.after(["no", "opera"]).ends_with("that's “My aunt hates the opera.”)")
}

test "the warning names every such fragment, and none that was ambiguous already" {
  var game = with_aunt()
  _ = game.after(["My son feeds the cat and gulls", "no", "yes", "gulls", "yes", "my", "yes"])
  expect game.listener.notebook.has(Phrase("my"))
  expect game.after([ask_father]).contains("Then “opera” and “gulls” would fit")
}

test "with no subject, she has no story, and I'm shown the ones that are left" {
  var game = at_camp_with_dog()
  expect game.after(["Do you like jazz?"])
    == """
      You: Do you like jazz? Ines: I have no story for that. (Stories that you don't share yet:
      her father, her sister, climbing, food, her plans, home.)
      """.replace("\n", " ")

  for story in stories.Story.all { _ = game.after(["Tell me about {story.subject}"]) }
  expect game.after(["Do you like jazz?"]).ends_with("(You share all of her stories already.)")
}

test "at High Camp she has the breath to say that she has no story" {
  var game = at_camp_with_dog()
  game.walk_to(:evening(:high_camp))
  expect game.after(["Your jazz?"])
    == """
      You: Your jazz? Ines: No story there. (Stories that you don't share yet:
      her father, her sister, climbing, food, her plans, home.)
      """.replace("\n", " ")
}

// --- A story that we share ---

test "at High Camp she has the breath for the word of a story that we share" {
  var game = at_camp_with_dog()
  _ = game.after([ask_father])
  game.walk_to(:evening(:high_camp))
  expect game.after(["Your father?"]).contains("Ines: Opera. (That's her word")
  expect game.after(["Your father?"]) == "You: Your father? Ines: Opera."
}

test "an objection to the word leaves the story shared" {
  var game = at_camp_with_dog()
  list = game.after([ask_father, ask_father, "no", "/words"])
  expect list.contains(opera) and not list.contains("= Opera")
  expect game.after([ask_father]).contains("Ines: Opera. (That's her word")
}

test "the lemon tree from supper is a story that we share" {
  var game = at_camp_with_dog()
  expect game.after(["Tell me about your mother"]).contains("Ines: Lemons. (That's her word")
}

test "if the word fits something else too, she uses other agreed words, or says she's told me" {
  var game = with_aunt()
  expect game.after([ask_father, "Your father?"]) == "You: Your father? Ines: {opera}"
  expect game.after(["opera"]).contains("“opera” could be 2 things")

  is_shortened = each(false, true)
  if is_shortened { _ = game.after(["opera to gulls", "yes", "his nets", "yes"]) }
  game.walk_to(:evening(:high_camp))
  answer = if is_shortened { "His nets." } else { "Told you already." }
  expect game.after(["Your father?"]) == "You: Your father? Ines: {answer}"
}

test "the word list marks her memories as hers, and nothing else" {
  var game = at_camp_with_dog()
  list = game.after([ask_father, ask_father, "ok", "/words"])
  expect list.cut_text("HOME ").1
    == "{lemons} (hers) My dog sleeps in the bath. {opera} (hers) = Opera"
  expect list.count("(hers)") == 2
}

// --- On the summit ---

test "asked again, she answers with the story's word, which works on the summit" {
  var game = at_camp_with_dog()
  expect game.after(["What's your father like?", "Do you miss your father?"])
    .ends_with("Ines: Opera. (That's her word for “{opera}” It'll stand unless you say no.)")
  game.walk_to(:start_of(:summit))
  expect game.meant_by("opera")
    == """
      You: As you said at Base Camp: “{opera}” I've carried that all the way up.
      Ines: {opera} I told you that at Base Camp, and it's still true.
      """.replace("\n", " ")
}

test "the summit spells out the telling that stood, from the camp where she gave it" {
  var game = at_camp_with_dog()
  if each(false, true) { _ = game.after([ask_father, "no"]) }
  game.walk_to(:evening(:camp_one))
  expect game.after([ask_father]).contains("Ines: {short_opera}")
  expect game.after(["Your father?"]).contains("Ines: Opera.")
  game.walk_to(:start_of(:summit))
  expect game.meant_by("opera").starts_with("You: As you said at Camp One: “{short_opera}”")
}

test "I can shorten her story myself, and it's still hers" {
  var game = at_camp_with_dog()
  expect game.after([ask_father, "gulls"]).ends_with("you mean “{opera}” Yes or no?)")
  _ = game.after(["yes"])
  game.walk_to(:start_of(:summit))
  expect game.meant_by("gulls").starts_with("You: As you said at Base Camp: “{opera}”")
}

test "each story can be drawn out at either low camp, and comes back on the summit" {
  story = each(stories.Story.all)
  (scene, place) = each(
    (Place.evening(:base_camp), "Base Camp"),
    (Place.home_question(:camp_one), "Camp One"),
    (Place.evening(:camp_one), "Camp One"),
  )
  var game = asked_about_home(at_supper: "1")
  game.walk_to(scene)
  _ = game.after(["Tell me about {story.subject}", "Tell me about {story.subject}"])
  game.walk_to(:start_of(:summit))
  is_told = story != :mother or place == "Base Camp"
  expect game.meant_by(story.word).starts_with("You: As you said at {place}: “") == is_told
}
