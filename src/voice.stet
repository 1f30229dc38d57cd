// What the partner would like to say. Each function lists her choices, best first, and she says the
// first that she has breath for.
import ./borrowing { fragments, telling_words }
import ./listener { Footing }
import ./meaning { Call }
import ./notebook { Entry, Notebook }
import ./phrase { Phrase, closed_word, is_one_word }
import ./script { Script }

pub spec fn ends_with_one_word(choices: [Text]) -> Bool {
  choices.size > 0 and is_one_word(choices[choices.size - 1])
}

pub fn speak(edit script: Script, choices: [Text]) -> Phrase {
  proved require ends_with_one_word(choices)

  // She always has a line that fits.
  claim script.stage == old script.stage
  claim script.has_added(old script, :partner, result)

  last = choices.size - 1
  best = choices[..last].find_where(choice => Phrase(choice).size() <= script.stage.allowance)
  phrase = Phrase(choices[best else last])
  _ = script.say(:partner, phrase)
  phrase
}

pub const puzzlement: List<Text> = [
  "I don't follow. Try it another way, as a whole sentence.",
  "I don't follow. Again?",
  "Say again?",
  "What?",
]

pub const no_story: List<Text> = ["I have no story for that.", "No story there.", "None."]

pub const no_breath: List<Text> = [
  "That one takes more breath than this.",
  "Not enough breath.",
  "Breathless.",
]

pub const already_told: List<Text> = ["I've told you that one.", "Told you already.", "Told."]

// Asks whether the player meant `guess`. She tries for other words than the ones that she heard,
// since saying them back would check nothing.
pub fn question(notebook: Notebook, guess: Entry) -> List<Text> {
  claim ends_with_one_word(result)

  proof closed_word("This?")
  heard = guess.phrase
  var choices = List<Text>()
  if guess.meaning is :call(_) or notebook.entries_for(guess.meaning).is_empty() {
    in_full = guess.meaning.question().text
    if not heard.is_sentence() { choices.push("{heard.ending_in("?")} {in_full}") }
    choices.push(in_full)
  }

  agreed = fragments(notebook, guess.meaning)
  for pointer in agreed + telling_words(notebook, guess.meaning) {
    if not pointer.is_part_of(heard) { choices.push(pointer.ending_in("?")) }
  }

  choices + [heard.ending_in("?"), "This?"]
}

// Her answer to something that she's understood. She says a fragment back, as climbers do.
pub fn reply(notebook: Notebook, heard: Entry, footing: Footing) -> List<Text> {
  claim ends_with_one_word(result)

  proof closed_word("Yes.")
  (long, short) = match heard.meaning {
    :call(call) => call_replies(call)
    :memory(sentence) if footing is :known or heard.phrase.text != sentence =>
      ("I remember. I was thinking of it too.", "I remember.")
    :memory(_) => replies_to_news(notebook)
  }

  if heard.phrase.is_sentence() { return [long, short, "Yes."] }

  echo = heard.phrase.ending_in(".")
  is_clear = notebook.can_only_mean(heard.phrase, heard.meaning)
  if is_clear { ["{echo} {short}", echo, "Yes."] } else { [short, "Yes."] }
}

table call_replies(call: Call) -> (Text, Text) {
  :slack    => ("Paying out. Take all the rope you need.", "All yours.")
  :tight    => ("Taking in. You're not going anywhere.", "Got you.")
  :knots    => ("Checked, and checked again. Now do mine.", "All good.")
  :rest     => ("Then we stop. The mountain will wait.", "No hurry.")
  :drink    => ("Here. It was tea when we left.", "Here.")
  :onward   => ("Good. Same pace, and I'm right behind.", "With you.")
  :health   => ("Everything hurts, and I wouldn't be anywhere else.", "Still here.")
  :storm    => ("I see it now. Heads down.", "Seen it.")
  :cold     => ("Hands inside my jacket. Don't argue.", "Come here.")
  :clear    => ("Oh. I'd only been watching my boots.", "Oh, look.")
  :forecast => ("It'll do as it likes. Watch the west.", "Watch west.")
  :afraid   => ("So am I. It keeps us careful.", "I'm here.")
  :glad     => ("There's nobody else I'd tie on to.", "Me too.")
}

const new_memory_replies: List<Text> = [
  "I can picture it. We'll take that up with us.",
  "You never told me that before.",
  "Keep hold of that for later.",
  "Tell me the rest when we're down.",
]

fn replies_to_news(notebook: Notebook) -> (Text, Text) {
  told = notebook.meanings().count(meaning => meaning is :memory(_))
  (new_memory_replies[told % new_memory_replies.size], "I'll remember.")
}

// A fragment for one of the player's memories, which she can bring up unasked.
pub fn keepsake(notebook: Notebook, allowance: Int) -> Entry? {
  claim if result is some(entry) {
    (any agreed in notebook.entries { agreed.briefly() == entry })
      and notebook.can_only_mean(entry.phrase, entry.meaning)
      and entry.phrase.size() <= allowance
  }

  notebook.entries.map(entry => entry.briefly()).last_where(entry => {
    entry.meaning is :memory(_)
      and entry.origin.speaker is :player
      and not entry.phrase.is_sentence()
      and entry.phrase.size() <= allowance
      and notebook.can_only_mean(entry.phrase, entry.meaning)
  })
}
