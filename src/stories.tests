import ./answers { answer_in }
import ./meaning { calls_in }
import ./negation { is_hedged }
import ./request
import ./script { Stage }

test "a question begins 'tell me', or has 'you' or 'your' and ends in a question mark" {
  for line in ["Tell me about it", "tell me", "TELL ME, Ines.", "And you?", "Is it yours ?  "] {
    expect is_question(Phrase(line))
  }

  for line in ["Your father", "You? Never", "Is it far?", "Is he young?", "Don't tell me", "?"] {
    expect not is_question(Phrase(line))
  }
}

test "the other forms of 'you' count as it does" {
  word = each("you've", "You’re", "youd", "YOU'LL", "yourself")
  expect is_question(Phrase("So {word} what?")) and not is_question(Phrase("So {word} what"))
}

// In the order in which she takes them.
const key_words: List<List<Text>> = [
  ["father", "dad", "boat"],
  ["mother", "mum", "mom"],
  ["sister", "brother", "family"],
  ["climb", "climbing", "mountain"],
  ["food", "eat", "cook"],
  ["plan", "afterwards", "next"],
  ["home", "house", "miss", "yourself", "and you", "about you"],
]

test "of the subjects that a question names, she takes the first listed" {
  a = each(Story.all)
  b = each(Story.all)
  for first in key_words[Int(a)] {
    for second in key_words[Int(b)] {
      expect story_named(Phrase("Tell me: {first}, {second}")) == Story.all[min(Int(a), Int(b))]
    }
  }
}

test "a question may name no subject" {
  expect story_named(Phrase(each("Do you like jazz?", "Tell me about your dog"))) is none
}

test "each story has a telling for Base Camp, and all but the lemon tree one for Camp One" {
  story = each(Story.all)
  sizes = tellings(story).map(telling => Phrase(telling).size())
  expect Stage.camp_one.allowance < sizes[0] <= Stage.base_camp.allowance
  expect sizes.size == if story == :mother { 1 } else { 2 }
  for size in sizes[1..] {
    expect Stage.high_camp.allowance < size <= Stage.camp_one.allowance
  }
}

test "a telling has its own word and no other, and is neither a call nor an answer" {
  story = each(Story.all)
  expect Phrase(story.word).size() == 1
  for telling in tellings(story).map(text => Phrase(text)) {
    expect Story.all.filter(other => Phrase(other.word).is_part_of(telling)) == [story]
    expect not ["sardines", "toes", "hat"].any(word => Phrase(word).is_part_of(telling))
    expect calls_in(telling).is_empty() and answer_in(telling) is none and not is_hedged(telling)

    // A question that was part of a story could no longer be asked once the story was shared.
    expect not ["tell", "you", "your"].any(word => telling.keys.has(word))

    // Her shorthand is spoken without inner punctuation, and may be the whole telling.
    expect telling.is_sentence() and telling.as_statement() == telling
  }
}

test "each telling is known for hers, and so is the lemon tree from her scenes" {
  for telling in tellings(each(Story.all)) {
    expect is_her_sentence(Phrase(telling.lower_ascii())) and Phrase(telling).text == telling
  }

  expect all_tellings.has(request.lemon_tree.plain())
  expect not is_her_sentence(Phrase("My father sings opera."))
}
