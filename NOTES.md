# Notes

## Open questions about the spec

- Does rule 11 go beyond an opening no that's set off? For now it doesn't. With no reading to object
  to and no check to answer, "not that", "That's not what I meant" and "wrong, slack" are heard for
  themselves, as "no slack" is, and a yes to her check makes them shorthand.
- What if she takes "That's not what I meant" for a memory, and I say it again? By the ticket's rule
  for shortenings it would stand, but rules 2 and 11 outrank that, so it still objects.

## Rules that must always hold

1. Neither of us ever says more words than the altitude allows.
2. A fragment gains a meaning only through an exchange that we both understood.
3. If what I say could stand for two established things, she asks before she acts.
4. Shorthand that we've agreed on is never lost, and if it fits only one thing, it works when said
   as agreed.
5. She only uses shorthand that comes from things we've both understood.
6. The summit conversation is printed twice, line for line: as spoken, and with all that it meant.
7. A question that I ask in the evening, or while she waits to hear about my home, never becomes a
   new memory, and her stories are never credited to me.
8. A story or its word is shared only after she has said it and I've had the chance to object.
9. A word that she has taken for a slip doesn't enter our shorthand, and she doesn't say it back.
10. A line that isn't a slip is heard as it was typed, apart from an opening no.
11. A no with which I correct her never becomes part of our shorthand.
12. A plain no always objects to a reading that's waiting to stand.
13. A sentence that a hint tells me to try gets me what I need, at once or after her checks.

## Other rules

- The allowances are 14, 10, 7, 5, 3, 2, 1 and 1 words, from base camp to the summit. A line that's
  too long isn't spoken, and changes nothing.
- Any punctuation but an apostrophe parts words. Case, apostrophes and a final s don't matter when a
  fragment is matched, and nor does the order of the words, apart from the next rule.
- A negative, "too", "less" or "enough" belongs with the word after it. A line counts as an agreed
  phrase, or as a shortening that needs no check, only if each of these, in the line and in the
  phrase, is followed by the same word in both, or ends both. Otherwise she asks, and a yes agrees
  the new wording as well. This doesn't change what a line could stand for.
- A word that's repeated takes breath each time, but counts once toward a sentence, or toward half
  of a phrase. When she borrows a fragment, she leaves out its repeats, unless that would put one of
  those words before another, as in "Tight, not tight, slack".
- A sentence has four different words or more. A new one is checked if it names two things or none,
  has a negative in it, or recalls a different established thing. When she has just asked about
  home, any new sentence is a memory, unless it's a question or one of her tellings.
- A fragment needs no check if it fits one thing only, keeps at least half of a phrase that has
  worked, has more than filler words, and drops no negative, nor a "too", "less" or "enough".
- A slip does all that its word would do. It can leave a camp, or object if the word is one like
  "cancel", and if the word fits two things, she asks. You say the word as it was agreed, without its
  punctuation. A word that was agreed as "slack, slack" counts as agreed by itself, but "slakc, slakc"
  is two words, and no slip.
- A word like "not" or "cancel" is never a slip, even when there's no reading to object to, so "not"
  isn't heard as "knot". A digit counts as a letter, so "cell0" is a slip for "cello".
- If a slip is near several agreed words, you say the one for what you need, or else the oldest. If
  together they fit more than one thing, she asks about each of those things, and that's a check like
  any other. When a no brings her to another of the words, you say that one aloud before she asks.
- While she has breath for a four-word question, she can guess from the situation, so any word can
  be made to stand for what you need. Above the Icefall, only words that were used before can work.
- We've both understood an exchange if she asked and you said yes, if what one of you did was what
  the other needed, or if you were shown how she took your line and went on without objecting. Her
  story, or its word, stands or falls just as such a reading does.
- But a new reading that she didn't ask about, and that misses what you need, is never kept. She
  acts on it, it counts as a miss, and you're shown how she took it and that it isn't kept. A no
  straight afterwards is just a no, and costs nothing.
- A line objects to her reading if it's a no or begins with one. Unless it's just a shortening of
  the line that she read, it also objects if it begins with "not", has a negative along with "mean"
  or "meant", or has a correction ("wrong", "misunderstood", "I meant ..."). It's then heard for
  itself, unless it's a no that isn't shorthand. A fragment that begins with a no, such as "no,
  slack", is just a no when there's a reading to object to or a check to answer.
- But a line is no objection if it has two different words or more, keeps at least half of the words
  of your line that's waiting to stand, and adds none. Each negative that it has must be before the
  same word as it was, or end both lines, and a no that's set off is before no word. Your line then
  stands, and she hears the new one as she would after "ok". That goes for saying all of it again too,
  unless it begins with "not", has a negative along with "mean" or "meant", or has a correction.
- Several opening nos are all left out, as in "No, no! Slack" and "no no, slack". If all that follows
  is a lone yes or no, she nods.
- While a fragment is part of two established things, she asks about it every time, even after it
  was confirmed as one of them.
- She asks about one meaning at a time. Any line but a yes or a no drops the question. A denial that
  names nothing else, such as "That's not what I meant", is a no. A yes with a negative or a "but"
  in it isn't a yes, and nor is "yes, I meant ..." that names something and leaves out her guess.
- A yes that goes on to name a call that she didn't guess isn't a yes: it drops her question, and is
  heard for itself. Thanks ("thanks", "thank you", "grateful") don't count as naming a call, though
  "I'm glad you're here" does. Nor do key words that are all in the phrase or the memory that she's
  asking about.
- While she waits for an answer, a line that reads as a yes or a no is that answer, even if it's
  also shorthand. Neither of us can make shorthand of a lone yes or no, such as "right",
  "that's right" or "that's it". Those three are a yes only by themselves.
- She never cuts a phrase down to a word that names some other call, or to a bare "don't", unless
  you've agreed on that word. "Give me no slack" doesn't become "Slack!".
- For a request, she picks no word out of a call's phrase that has a negative in it, unless the word
  names that call by itself, is agreed, or is also in an agreed phrase for that call with no negative.
  "I can't continue" doesn't become "Continue!". That goes for the short forms of her idioms too.
- After three lines that she takes wrongly or can't follow, or an empty line, you manage without what
  you need. A line that she asks about doesn't count until she runs out of guesses. There's one try
  at doing what she needs, and talking makes her repeat it.
- An empty line leaves a camp, and so do words that are already agreed as "ready to go on". She asks
  before leaving on any others, even the stock sentence. A yes leaves, and after a no you stay.
- A question that reads as a yes or a no, is part of an agreed phrase, or names a call gets no story.
  It's heard like any other line, but never as a new memory, so it can be taken for a call even when
  she has just asked about home. No other question enters the shorthand.
- A question's subject is the first of these that it names: father (dad, boat), mother (mum, mom),
  sister (brother, family), climbing (climb, climbed, mountain), food (eat, eating, cook, cooking),
  plans (planning, afterwards, next), home (house, miss, yourself, "and you", "about you"). If it
  names none, she has no story, and a note lists the subjects that you don't share yet.
- She gives the longest telling that fits of a story that you don't share. If none fits, she says so,
  and nothing is kept. The lemon tree is the memory from her scenes, and has no short telling. A story
  that you object to counts as untold. Its note names each agreed phrase that fits one thing now, and
  would then fit two.
- Asked for a story that you share, she says its word. If that fits something else too, she says the
  shortest agreed words that fit only the story and her breath, which may be the whole telling.
  Failing that, she says that she's told you. An objection to the word leaves the story shared.
- A line with just the words of one of her tellings never becomes a memory of yours, in any scene.
- The summit allows 8 exchanges, and a check there is free. Each mishap above base camp costs one,
  and so does each scene on the Ridge or the Last Step in which she has to check, down to 3. The
  summit is always reached, unless you turn back.
- In the summit's last minute she checks any word that isn't agreed or a slip, since there's no next
  line in which to object.
- On the summit she answers with an agreed word that hasn't come up yet. If she has none, she says
  yours back if it's agreed and fits one thing, or else just "Yes."
- When a word goes back to a stock sentence that wasn't spoken, its line on the summit opens with
  that sentence as its meaning, and doesn't say that either of us said it or told it. Saying that
  sentence later doesn't change this for the words that were already coined.
- On the summit, her story is spelled out as hers, in the telling that stood, from the camp where she
  gave it. `/words` marks her memories with "(hers)".
- The end of input is the same as `/quit`. On the summit, both are like an empty line: her last
  reading stands, and the conversation is printed.
- When input or output isn't a terminal, there's no prompt, and your lines are printed as speech.
