// When the partner needs something herself: how she puts it, and what the player can do about it.
import ./borrowing { can_request_with, fragments, telling_words }
import ./meaning { Call, Meaning, calls_in }
import ./negation { has_negative, is_hedge }
import ./notebook { Notebook }
import ./phrase { Phrase }
import ./stories { lemon_sentence }

pub table Action | label: Str          | deed: Str {
  pay_out        | "pay out rope"      | "You pay out rope."
  take_in        | "take in rope"      | "You take in the rope."
  wait           | "stop and wait"     | "You stop and wait."
  shelter        | "find shelter"      | "You look for shelter."
  warm           | "warm her hands"    | "You reach for her hands."
  listen         | "think of her home" | "You think of her home."
}

pub table serves(action: Action, meaning: Meaning) -> Bool {
  :pay_out | :call(:slack) => true
  :take_in | :call(:tight) => true
  :wait    | :call(:rest)  => true
  :shelter | :call(:storm) => true
  :warm    | :call(:cold)  => true
  :listen  | :memory(_)    => true
  _        | _             => false
}

// Actions are chosen by their numbers, from 1.
pub fn action_in(line: Str) -> Action? {
  number = try line.to_int()
  if number >= 1 { Action.all.get(number - 1) } else { none }
}

pub const lemon_tree: Meaning = :memory(lemon_sentence)

// Her own ways of putting things: a whole sentence, and then what she cuts it down to.
table idioms(meaning: Meaning) -> List<Text> {
  :call(:tight)                   => ["Take in the rope! Reel me in like one of my father's sardines.", "Father's sardines!", "Sardines!"]
  :call(:rest)                    => ["I need to stop and count my toes.", "Count my toes.", "Toes."]
  :call(:storm)                   => ["Bad weather: the mountain has her hat on.", "Her hat on.", "Hat on!", "Hat!"]
  :memory(stories.lemon_sentence) => [lemon_sentence, "The lemon tree in the bath.", "Lemons."]
  else                            => []
}

// Her choices, best first. Where she has no idiom, she borrows the player's words.
pub fn wordings(notebook: Notebook, meaning: Meaning) -> List<Phrase> {
  // She only shortens what has been understood, and never to words that could mean something else.
  claim every wording in result {
    is_whole(wording, meaning) or notebook.can_only_mean(wording, meaning)
  }

  // Words that haven't been agreed never name some other call, and aren't just a "don't".
  claim every wording in result {
    is_whole(wording, meaning)
      or notebook.knows(wording, meaning)
      or ((every call in calls_in(wording) { meaning == :call(call) })
        and any key in wording.keys { not is_hedge(key) })
  }

  // Unless they're agreed or name the call, each word has stood for it with no negative around.
  claim every wording in result {
    if meaning is :call(call) and not is_whole(wording, meaning) {
      notebook.knows(wording, meaning) or calls_in(wording).has(call) or every key in wording.keys {
        any entry in notebook.entries {
          entry.meaning == meaning and entry.phrase.keys.has(key) and not has_negative(entry.phrase)
        }
      }
    }
  }

  own = idioms(meaning).map(idiom => Phrase(idiom))
  borrowed = as_calls(fragments(notebook, meaning))
  picked = as_calls(telling_words(notebook, meaning))
  choices = own + borrowed + [Phrase(meaning.plain())] + picked
  choices.filter(choice => is_whole(choice, meaning) or can_request_with(notebook, choice, meaning))
}

fn as_calls(phrases: [Phrase]) -> List<Phrase> {
  phrases.map(phrase => Phrase(phrase.ending_in("!")))
}

// Whether it's one of her whole sentences, which need no shorthand.
pub fn is_whole(choice: Phrase, meaning: Meaning) -> Bool {
  choice.text == meaning.plain() or idioms(meaning).first() == choice.text
}
