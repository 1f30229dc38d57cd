import ./fixtures { agree, cello, slack, three_sentences, tight }

fn acquainted() -> Listener { Listener { notebook: three_sentences() } }

// Says a line, and describes the response in a few words.
fn Listener.try_line(
  edit self,
  line: Str,
  focus: Focus = :anything,
  stage: Stage = :base_camp,
) -> Text {
  phrase = Phrase(line)
  _ = @settle(phrase)
  match @hear(Utterance(phrase), stage, focus) {
    :acts(entry, footing) => "{footing.name} {name_of(entry.meaning)}"
    :asks(question) => "{name_of(question.guess.meaning)}?"
    :replies(_) => panic("only `respond` tells stories")
    :nods => "nods"
    :puzzled => "puzzled"
  }
}

fn name_of(meaning: Meaning) -> Text {
  if meaning is :call(call) { call.name } else if meaning == cello { "cello" } else { "memory" }
}

test "a phrase that's shortened gradually needs no check" {
  var ines = Listener()
  expect ines.try_line("Could you give me some slack?", :need(:slack)) == "agreed slack"
  expect ines.try_line("give me slack", :need(:slack)) == "agreed slack"
  expect ines.try_line("give slack", :need(:slack)) == "agreed slack"
  expect ines.try_line("slack", :need(:slack)) == "agreed slack"
  expect ines.try_line("Slack!", :anything, :summit) == "known slack"
}

test "saying a word again doesn't make it a small step" {
  var ines = Listener()
  expect ines.try_line("Give me some slack", :need(:slack)) == "agreed slack"
  expect ines.try_line(each("Slack! Slack!", "slack, SLACKS, slack"), :need(:slack)) == "slack?"
  expect ines.notebook.entries.size == 1
}

test "saying a phrase twice doesn't make it harder to shorten" {
  var ines = Listener()
  expect ines.try_line("more slack, more slack", :need(:slack)) == "slack?"
  expect ines.try_line("yes", :need(:slack)) == "agreed slack"
  expect ines.try_line("more slack", :need(:slack)) == "known slack"
  expect ines.try_line("slack", :need(:slack)) == "agreed slack"
}

test "saying a word again doesn't make it a sentence" {
  var ines = Listener()
  expect ines.try_line("slack slack slack slack", :need(:slack)) == "slack?"
  expect ines.try_line("dog dog dog dog", :home) == "puzzled"
  expect ines.settle(none) is none and ines.notebook.entries.is_empty()
}

test "a sudden cut is checked, and learned only after a yes" {
  var ines = acquainted()
  expect ines.try_line("cello") == "cello?"
  expect ines.try_line("no") == "puzzled"
  expect ines.try_line("cello") == "cello?"
  expect ines.try_line("yeti") == "puzzled"
  expect ines.try_line("yes") == "nods"
  expect ines.notebook.entries == three_sentences().entries

  expect ines.try_line("cello") == "cello?"
  expect ines.try_line("yes") == "agreed cello"
  expect ines.try_line("cello") == "known cello"
}

test "a fragment of two things is asked about every time, even with one word" {
  var ines = acquainted()
  stage = each(Stage.all)
  expect ines.try_line("rope", :anything, stage) == "slack?"
  expect ines.try_line("no", :anything, stage) == "tight?"
  expect ines.try_line("yes", :anything, stage) == "agreed tight"
  expect ines.try_line("rope", :need(:tight), stage) == "tight?"
  expect ines.try_line("yes", :need(:tight), stage) == "known tight"
}

test "agreed shorthand is asked about once a later sentence makes it ambiguous" {
  var ines = acquainted()
  _ = ines.try_line("slack")
  _ = ines.try_line("yes")
  expect ines.try_line("Take in the slack", :need(:tight)) == "tight?"
  expect ines.try_line("yes", :need(:tight)) == "agreed tight"
  expect ines.try_line("slack", :need(:slack)) == "slack?"
}

test "a name is found in its possessive, so she asks when it's part of two memories" {
  name = each("Chris", "Jo")
  var ines = Listener()
  _ = ines.try_line("{name}'s dog snores loudly")
  _ = ines.try_line("{name} bakes at home")
  expect ines.try_line(name) == "memory?"
  expect ines.try_line("yes") == "agreed memory"
  expect ines.try_line(name) == "memory?"
}

test "a reading that the player objects to is never learned" {
  var ines = acquainted()
  expect ines.try_line("Anna is learning cello") == "provisional cello"
  expect ines.settle(Phrase("No, forget that")) is not none
  expect ines.notebook.entries == three_sentences().entries

  expect ines.try_line("Anna is learning cello") == "provisional cello"
  expect ines.settle(none) is none
  expect ines.notebook.knows(Phrase("Anna is learning cello"), cello)
}

test "silence isn't a yes" {
  var ines = acquainted()
  expect ines.try_line("cello") == "cello?"
  _ = ines.settle(none)
  expect ines.try_line("yes") == "nods"
  expect ines.notebook.entries == three_sentences().entries
}

test "a yes or a no can't be coined as shorthand, even by saying it twice" {
  var ines = Listener()
  expect ines.try_line(each("no", "no, no", "ok ok"), :need(:slack)) == "nods"
}

test "a sentence that could be turned around is checked" {
  var ines = Listener()
  expect ines.try_line("The rope is too tight", :need(:slack)) == "tight?"
  expect ines.try_line("no", :need(:slack)) == "slack?"
  expect ines.try_line("yes", :need(:slack)) == "agreed slack"
}

test "a shortening that drops a negative is checked, even if it keeps a 'too' or an 'enough'" {
  var ines = Listener()
  expect ines.try_line("It's not tight enough", :need(:tight)) == "tight?"
  expect ines.try_line("yes", :need(:tight)) == "agreed tight"
  expect ines.try_line("tight enough", :need(:tight)) == "tight?"
  expect ines.try_line("not tight enough", :need(:tight)) == "agreed tight"
}

test "a private word can be coined low down, but not high up" {
  var ines = Listener()
  expect ines.try_line("banana", :need(:rest), :high_camp) == "puzzled"
  expect ines.try_line("rest", :need(:rest), :high_camp) == "puzzled"
  expect ines.try_line("banana", :need(:rest), :icefall) == "rest?"
  expect ines.try_line("yes", :need(:rest), :icefall) == "agreed rest"
  expect ines.try_line("banana", :anything, :summit) == "known rest"
  expect ines.try_line("A banana for my dog") == "rest?"
}

test "anything can be a memory of home" {
  var ines = acquainted()
  expect ines.try_line("Tea on the cold back step", :home) == "provisional memory"
  expect ines.try_line("My brother never calls") == "provisional memory"
  expect ines.try_line("The number nine tram at night") == "memory?"
  expect ines.try_line("My daughter and her cello") == "cello?"
}

test "a plea not to let go is asked about as a tight rope, before it's taken for 'let's go'" {
  var ines = Listener()
  expect ines.try_line("don't let go of me", :need(:tight)) == "tight?"
}

// Made from the grammar, and not from her own lists.
fn negatives() -> List<Text> {
  verbs = """
    ai are ca could dare did does do had has have is might must need sha should was were wo would
    """
  ["no", "not", "never", "cannot", "none", "nothing", "nobody", "nowhere", "neither", "nor"]
    + verbs.words().list().flat_map(verb => ["{verb}n't", "{verb}n’t", "{verb}nt"])
}

test "no negative goes unnoticed, in a new sentence, an objection or a yes" {
  negative = each(negatives())
  var ines = Listener()
  for call in Call.all {
    expect ines.try_line("{call.plain} {negative}", :need(call)).ends_with("?")
  }

  expect ines.try_line("Look at that view") == "provisional clear"
  expect ines.settle(Phrase("That {negative} fits what I meant")) is not none
  expect ines.try_line("rope", :need(:slack)) == "slack?"
  _ = ines.try_line("yes, I {negative} want it", :need(:slack))
  expect ines.notebook.entries.is_empty()
}

test "a yes that says what was meant confirms that thing, and no other" {
  taken = each(Call.all)
  meant = each(Call.all)
  for opening in ["yes, I meant", "Yeah I mean", "yep, sorry, I meant"] {
    reply = "{opening} {meant.plain}"
    var ines = Listener()
    expect ines.try_line("banana", :need(taken)) == "{taken.name}?"
    _ = ines.try_line(reply, :need(taken))
    expect ines.notebook.has(Phrase("banana")) == (meant == taken)

    ines = Listener()
    expect ines.try_line(taken.plain) == "provisional {taken.name}"
    _ = ines.settle(Phrase(reply))
    expect ines.notebook.has(Phrase(taken.plain)) == (meant == taken)
  }
}

test "a yes about a memory holds unless it says that something else was meant" {
  (reply, is_yes) = each(
    ("yes, I meant Anna", true),
    ("yes, I mean it", true),
    ("yes, I meant exactly that", true),
    ("yes, thank you", true),
    ("yes, I meant my sister", false),
    ("yeah, I meant the other one", false),
  )
  var ines = acquainted()
  expect ines.try_line("cello") == "cello?"
  _ = ines.try_line(reply)
  expect ines.notebook.has(Phrase("cello")) == is_yes
}

type Word = never | too | less | enough | slack | tight | rope
type Wording = List<Word> where 1 <= it.size <= 5
type Picks = List<u8> where 1 <= it.size <= 5

// Each word that can turn a line around, with the word after it or a period.
fn turns_in(words: [Text]) -> Set<Text> {
  var turns = Set<Text>(), next = "."
  for word in reverse words {
    if word is "never" | "too" | "less" | "enough" { turns.add("{word} {next}") }
    next = word
  }

  turns
}

test "a rewording needs no check just if it keeps half, and each negative with its word" (
  wording: Wording,
  picks: Picks,
) {
  agreed = wording.map(word => copy word.name)
  shouted = picks.map(pick => agreed[Int(pick) % agreed.size])
  var notebook = Notebook()
  agree(edit notebook, agreed.join(" "), slack)
  var ines = Listener { notebook }

  is_safe =
    turns_in(shouted) == turns_in(agreed) and 2 * Set.of(shouted).size >= Set.of(agreed).size
  expect (ines.try_line(shouted.join(" "), :need(:slack)) == "slack?") == not is_safe
  if not is_safe { expect ines.try_line("yes", :need(:slack)) == "agreed slack" }

  // Both wordings work from now on, and she uses no third one.
  for words in [agreed, shouted] { expect ines.try_line(words.join(" ")) == "known slack" }
  for entry in ines.notebook.shorthand(slack) {
    expect [turns_in(agreed), turns_in(shouted)].has(turns_in(entry.phrase.words()))
  }
}

fn takes_memory_back(line: Str) -> Bool {
  var ines = Listener()
  expect ines.try_line("My dog sleeps in the bath") == "provisional memory"
  ines.settle(Phrase(line)) is not none
}

test "a negative objects only as a no, as an opening no or 'not', or along with 'mean' or 'meant'" {
  negative = each(negatives())
  talk: List<Text> = ["the", "postman", "likes", "him"]
  for at in 0..=talk.size {
    line = (talk[..at] + [negative] + talk[at..]).join(" ")
    expect takes_memory_back(line) == (at == 0 and negative is "no" | "not")
    for ending in ["is what you mean", "is what was meant", "so you misheard", "scratch that"] {
      expect takes_memory_back("{line}, {ending}")
    }
  }

  expect takes_memory_back("I {negative} say that")
}

test "her other words of correction object wherever they come" {
  correction = each(
    "nope",
    "nah",
    "wrong",
    "incorrect",
    "mistake",
    "mistaken",
    "misheard",
    "misunderstood",
    "misunderstand",
    "misunderstanding",
    "forget that",
    "forget it",
    "scratch that",
    "take that back",
    "take it back",
    "cancel",
    "undo",
    "something else",
    "I mean",
    "I meant",
  )
  expect takes_memory_back("{correction} postman") and takes_memory_back("oh {correction} postman")
}

// Whether the reply gives a line the meaning that she has asked about.
fn confirms(line: Str, guess: Meaning, reply: Str) -> Bool {
  var ines = Listener()
  _ = ines.ask(Phrase(line), [guess], :base_camp)
  _ = ines.try_line(reply)
  ines.notebook.knows(Phrase(line), guess)
}

test "a yes that names a call confirms only that call, unless she was asking about those words" {
  named = each(Call.all)
  for reply in ["yes, {named.plain}", "Yeah thanks. {named.plain}"] {
    for guess in Call.all {
      expect confirms("banana", :call(guess), reply) == (guess == named)
      expect confirms("{named.plain} banana", :call(guess), reply)
    }

    expect not confirms("cello", cello, reply)
    expect confirms("cello", :memory("{named.plain} A cello."), reply)
  }
}

test "a yes that names her guess and another call confirms nothing" {
  guess = each(Call.all)
  other = each(Call.all.filter(call => call.topic != guess.topic))
  expect not confirms("banana", :call(guess), "yes, {guess.plain} {other.plain}")
}

test "thanks never spoil a yes" {
  guess = each(Call.all)
  thanks = each("thanks", "thank you", "I'm grateful")
  expect confirms("banana", :call(guess), "yes, {thanks}")
  expect confirms("banana", :call(guess), "yes, I meant {guess.plain} {thanks}")
}

test "a call is still named if only some of its key words were in the line" {
  expect not confirms("rope", tight, "yes, more rope")
  expect confirms("clouds", :call(:storm), "yes, clouds and snow")
}

// How she responds to a line with a question open, and with none.
fn responses_to(line: Str) -> List<Text> {
  ["banana", ""].map(earlier => {
    var ines = acquainted()
    if not earlier.is_empty() { _ = ines.try_line(earlier, :need(:rest)) }
    "{ines.try_line(line, :need(:rest))} {ines.notebook.entries.size}"
  })
}

test "'that's right' and 'that's it' are just like 'right'" {
  line = each("that's right", "That’s it!", "thats it", "that's right, that's right")
  expect responses_to(line) == responses_to("right")
  expect not confirms("banana", slack, "{line} hand")
}

// Whether she takes the line for a new memory, or would after some no and a yes.
fn offers_memory(line: Str, focus: Focus) -> Bool {
  var ines = Listener()
  var response = ines.try_line(line, focus)
  while response.ends_with("?") and response != "memory?" { response = ines.try_line("no", focus) }
  response.contains("memory")
}

test "a question is never a new memory at a camp, though it still can be elsewhere" {
  line = each(
    "Tell me about your father",
    "Do you like jazz?",
    "How are you doing?",
    "Does your mother drink tea?",
    "Yes, and is your dog well?",
  )
  expect not offers_memory(line, each(Focus.home, Focus.camp))
  expect offers_memory(line, :need(:knots)) or line == "How are you doing?"
}

test "a line that only looks like a question can still be a memory" {
  line = each("Did I lock the house?", "My dog would like you", "My kids tell me jokes")
  expect offers_memory(line, each(Focus.home, Focus.camp))
}

test "her own sentence never becomes the player's memory" {
  focus = each(Focus.home, Focus.camp, Focus.need(:slack))
  expect not offers_memory(stories.lemon_sentence, focus)
  expect not offers_memory("to gulls, my father sings OPERA", focus)
  expect offers_memory("My father sings opera too", focus)
}
