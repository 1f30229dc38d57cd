// What the partner can tell of her own life, and how the player asks for it.
import ./meaning { Cues, Meaning, cues_in, has_cue }
import ./notebook { Entry, Notebook }
import ./phrase { Phrase }
import ./script { Stage }

// If a question names several subjects, she takes the first of these.
pub table Story | subject: Str | word: Str {
  father        | "her father" | "Opera."
  mother        | "her mother" | "Lemons."
  sister        | "her sister" | "Bishops."
  climbing      | "climbing"   | "Goat."
  food          | "food"       | "Octopus."
  plans         | "her plans"  | "Tango."
  home          | "home"       | "Lighthouse."
}

pub const lemon_sentence = "My mother keeps a lemon tree in the bath all winter."

// Longest first.
table tellings(story: Story) -> List<Text> {
  :father   => ["My father sings opera to the gulls while he mends his nets.", "My father sings opera to gulls."]
  :mother   => [lemon_sentence]
  :sister   => ["My sister drives the island ferry and names the seals after bishops.", "My sister names seals after bishops."]
  :climbing => ["I first climbed at nine to fetch a goat off the chapel roof.", "I first climbed to fetch a goat."]
  :food     => ["I fry octopus at midnight in my grandmother's dented pan.", "I fry octopus at midnight."]
  :plans    => ["Afterwards I'll buy a red accordion and learn one tango badly.", "Afterwards I'll learn one tango badly."]
  :home     => ["At home we read in flashes by the lighthouse across the bay.", "At home we read by the lighthouse."]
}

table cues(story: Story) -> Str {
  :father   => "father, dad, boat"
  :mother   => "mother, mum, mom"
  :sister   => "sister, brother, family"
  :climbing => "climb, climbing, climbed, mountain"
  :food     => "food, eat, eating, cook, cooking"
  :plans    => "plan, planning, afterwards, next"
  :home     => "home, house, miss, yourself, and you, about you"
}

const cues_by_story: List<Cues> = Story.all.map(story => cues_in(cues(story)))

const all_tellings: List<Text> = Story.all.flat_map(story => tellings(story))
const telling_keys: List<Set<Text>> = all_tellings.map(telling => Set.of(Phrase(telling).keys))

// Whether the line is one of her tellings, or has just the same words as one.
pub fn is_her_sentence(phrase: Phrase) -> Bool {
  claim if is_hers(:memory(phrase.text)) { result }

  all_tellings.has(phrase.text) or telling_keys.has(Set.of(phrase.keys))
}

pub spec fn is_hers(meaning: Meaning) -> Bool {
  opaque
  meaning is :memory(sentence) and all_tellings.has(sentence)
}

pub spec fn is_rightly_credited(entry: Entry) -> Bool {
  not is_hers(entry.meaning) or entry.origin.speaker == :partner
}

const you_keys: List<Text> = Phrase("you your you've you're you'd you'll yourself").keys

pub fn is_question(phrase: Phrase) -> Bool {
  phrase.keys is ["tell", "me", ..]
    or (phrase.text.ends_with("?") and phrase.keys.any(key => you_keys.has(key)))
}

fn story_named(phrase: Phrase) -> Story? {
  Story.all.first_where(story => has_cue(phrase, cues_by_story[Int(story)]))
}

pub type Reply =
  | offers(Entry)   // She says this, and it stands unless the player's next line objects.
  | recalls(Entry)  // She says these words, which are already agreed.
  | has_no_story
  | has_no_breath
  | has_told

pub fn reply_to(notebook: Notebook, question: Phrase, stage: Stage) -> Reply {
  // She has the breath for it, and it's either a whole story or words that can mean nothing else.
  claim if result is :offers(entry) | :recalls(entry) {
    entry.phrase.size() <= stage.allowance
      and (entry.meaning == :memory(entry.phrase.text)
        or notebook.can_only_mean(entry.phrase, entry.meaning))
  }

  // Words that aren't agreed yet are always open to an objection.
  claim if result is :recalls(entry) {
    notebook.knows(entry.phrase, entry.meaning)
      and notebook.can_only_mean(entry.phrase, entry.meaning)
  }

  claim if result is :offers(entry) { has_fair_origin(notebook, entry) }

  story = story_named(question) else return :has_no_story
  if shared_as(notebook, story) is some(memory) {
    return reply_again(notebook, story, memory, stage)
  }

  telling = tellings(story)
      .map(text => Phrase(text))
      .first_where(phrase => phrase.size() <= stage.allowance)
    else return :has_no_breath
  :offers(notebook.draft(telling, :memory(telling.text), :partner, stage))
}

// The story's word, or else the shortest agreed words that can't be taken for anything else.
fn reply_again(notebook: Notebook, story: Story, memory: Meaning, stage: Stage) -> Reply {
  claim if result is :offers(entry) | :recalls(entry) {
    entry.phrase.size() <= stage.allowance
      and notebook.can_only_mean(entry.phrase, entry.meaning)
      and notebook.knows(entry.phrase, entry.meaning) == (result is :recalls(_))
      and has_fair_origin(notebook, entry)
  }

  word = notebook.draft(Phrase(story.word), memory, :partner, stage)
  entry = ([word] + notebook.shorthand(memory)).first_where(choice => {
    choice.phrase.size() <= stage.allowance
      and notebook.can_only_mean(choice.phrase, choice.meaning)
  }) else return :has_told

  if notebook.knows(entry.phrase, entry.meaning) { :recalls(entry) } else { :offers(entry) }
}

// It's hers, or it goes back to the same sentence as something that's already agreed.
spec fn has_fair_origin(notebook: Notebook, entry: Entry) -> Bool {
  entry.origin.speaker == :partner or any earlier in notebook.entries {
    earlier.meaning == entry.meaning and earlier.origin == entry.origin
  }
}

pub fn unshared(notebook: Notebook) -> List<Story> {
  Story.all.filter(story => shared_as(notebook, story) is none)
}

// Like any memory, a story is kept in the sentence that it was told in.
fn shared_as(notebook: Notebook, story: Story) -> Meaning? {
  tellings(story)
    .map(telling => Meaning.memory(telling))
    .first_where(memory => notebook.entries.any(entry => entry.meaning == memory))
}
