# Notes

## Rules that must always hold

1. Neither of us ever says more words than the altitude allows.
2. A fragment gains a meaning only through an exchange that we both understood.
3. If what I say could stand for two established things, she asks before she acts.
4. Shorthand that we've agreed on is never lost, and if it fits only one thing, it works when said
   as agreed.
5. She only uses shorthand that comes from things we've both understood.
6. The summit conversation is printed twice, line for line: as spoken, and with all that it meant.
7. A question that I ask in the evening, or while she waits to hear about my home, never becomes a
   new memory, and her stories are never credited to me.
8. A story or its word is shared only after she has said it and I've had the chance to object.
9. A word that she has taken for a slip doesn't enter our shorthand, and she doesn't say it back.
10. A line that isn't a slip is heard as it was typed, apart from an opening no that's set off.
11. An opening no that's set off, as in "no, slack", never becomes part of our shorthand.
12. A plain no always objects to a reading that's waiting to stand.
13. A sentence that a hint tells me to try gets me what I need, at once or after her checks.

## Other rules

### Words

- The allowances are 14, 10, 7, 5, 3, 2, 1 and 1 words, from base camp to the summit.
- Any punctuation but an apostrophe parts words. Case, apostrophes, a final s and the order of the
  words don't matter when a fragment is matched.
- But a negative, "too", "less" or "enough" belongs with the word after it. A line counts as an
  agreed phrase, or as a shortening that needs no check, only if each of these, in the line and in
  the phrase, is followed by the same word in both, or ends both. Otherwise she asks, and a yes
  agrees the new wording as well.
- A word that's repeated takes breath each time, but counts once toward a sentence, or toward half
  of a phrase.

### Her checks

- A sentence has four different words or more. A new one is checked if it names two things or none,
  has a negative in it, or recalls a different established thing. When she has just asked about
  home, any new sentence is a memory, unless it's a question or one of her tellings.
- A fragment needs no check if it fits one thing only, keeps at least half of a phrase that has
  worked, and has more than filler words. While it's part of two established things, she asks about
  it every time, even after it was confirmed as one of them.
- While she has breath for a four-word question, she can guess from the situation, so any word can
  be made to stand for what I need. Above the Icefall, only words that were used before can work.
- She asks about one meaning at a time. A line that reads as a yes or a no is my answer, even if
  it's also shorthand, and any other line that I speak drops the question.
- A denial that names nothing else, such as "That's not what I meant", is a no, and so is a fragment
  that begins with a no, such as "no, slack".
- A yes isn't a yes if it has a negative or a "but" in it, if it's "yes, I meant ..." and names
  something but leaves out her guess, or if it goes on to name a call that she didn't guess. It's
  then heard for itself. Thanks ("thanks", "thank you", "grateful") don't count as naming a call,
  though "I'm glad you're here" does. Nor do key words that are all in the phrase or the memory that
  she's asking about.
- Neither of us can make shorthand of a lone yes or no, such as "right", "that's right" or "that's
  it". Those three are a yes only by themselves.

### Readings and objections

- A new reading that she didn't ask about, and that misses what I need, is never kept. She acts on
  it, and it counts as a miss. A no straight afterwards is just a no, and costs nothing.
- A line objects to her reading, her story or its word if it's a no or begins with one, or if it has
  the words of an objection: it begins with "not", has a negative along with "mean" or "meant", or
  has a correction ("wrong", "misunderstood", "I meant ..."). It's then heard for itself, unless it's
  a no that isn't shorthand. The exception is a line that adds no word to the one that she read:
  - The words of an objection don't count if the line also leaves a word out. An objection that's
    said again in full still objects.
  - A no doesn't count if the reading is waiting to stand, and the line has two different words or
    more and keeps at least half of the words. Each of its negatives must be before the same word as
    it was, or end both lines, and a no that's set off is before no word. The reading then stands,
    and she hears the new line as she would after "ok".
- An opening "no", "nope" or "nah" is set off by a comma, a full stop or an exclamation mark, and
  several go together, as in "No, no! Slack" and "no no, slack". The whole line takes breath, is
  printed, and can object or answer her check. But when she hears it for itself, she goes by the
  rest alone, which is never a yes or a slip. If the rest is a lone yes or no, she nods.

### Slips

- A slip is a line of one word that's one step from a word that's agreed by itself, or that this very
  line lets stand. A step is a letter or a digit added, left out or changed, or two neighbours
  swapped. The agreed word needs four letters or more. Case, apostrophes and a final s don't count,
  but a final s that I typed can, so "toas" is a slip for "toast". A word that was agreed as "slack,
  slack" counts as agreed by itself, but "slakc, slakc" is two words, and no slip.
- A word like "not" or "cancel" counts as an objection, and so is no slip, even when there's no
  reading to object to. So "not" isn't heard as "knot".
- A slip does all that its word would do. It can leave a camp, or object if the word is one like
  "cancel", and if the word fits two things, she asks. I say the word as it was agreed, without its
  punctuation.
- If a slip is near several agreed words, I say the one for what I need, or else the oldest. If
  together they fit more than one thing, she asks about each of those things. When a no brings her
  to another of the words, I say that one aloud before she asks.

### The words that she borrows

- When she borrows a fragment, she leaves out its repeats, unless that would put a negative, "too",
  "less" or "enough" before another word, as in "Tight, not tight, slack".
- She never cuts a phrase down to a word that names some other call, or to a bare "don't", unless
  we've agreed on that word. "Give me no slack" doesn't become "Slack!". For a request, she also
  picks no word out of a call's phrase that has a negative in it, unless the word names that call by
  itself, is agreed, or is also in an agreed phrase for that call with no negative. "I can't
  continue" doesn't become "Continue!". That goes for the short forms of her idioms too.

### Scenes

- After three lines that she takes wrongly or can't follow, or an empty line, I manage without what
  I need. A line that she asks about doesn't count until she runs out of guesses. There's one try at
  doing what she needs, and talking makes her repeat it.
- She asks before leaving a camp on any words that aren't yet agreed as "ready to go on", even the
  stock sentence. A yes leaves, and after a no we stay.

### Her stories

- A question is a line that begins "tell me", or that ends in a question mark and has the word "you",
  "your", "you've", "you're", "you'd", "you'll" or "yourself" in it.
- A question that reads as a yes or a no, is part of an agreed phrase, or names a call gets no story.
  It's heard for itself, but never as a new memory, so it can be taken for a call even when she has
  just asked about home. No other question enters the shorthand.
- A question's subject is the first of these that it names: father (dad, boat), mother (mum, mom),
  sister (brother, family), climbing (climb, climbed, mountain), food (eat, eating, cook, cooking),
  plans (planning, afterwards, next), home (house, miss, yourself, "and you", "about you"). If it
  names none, she has no story, and a note lists the subjects that we don't share yet.
- She gives the longest telling that fits of a story that we don't share. If none fits, she says so,
  and nothing is kept. The lemon tree is the memory from her scenes, and has no short telling. A story
  that I object to counts as untold. Its note names each agreed phrase that fits one thing now, and
  would then fit two.
- If the word for a story that we share fits something else too, she answers with the shortest agreed
  words that fit only the story and her breath, which may be the whole telling. Failing that, she
  says that she's told me. An objection to the word leaves the story shared.
- A line with just the words of one of her tellings never becomes a memory of mine, in any scene.

### The summit

- The summit allows 8 exchanges, and a check there is free. Each mishap above base camp costs one,
  and so does each scene on the Ridge or the Last Step in which she has to check, down to 3. The
  summit is always reached, unless I turn back.
- In the last minute she checks any word that isn't agreed or a slip, since there's no next line in
  which to object.
- She answers with an agreed word that hasn't come up yet. If she has none, she says mine back if
  it's agreed and fits one thing, or else just "Yes."
- When a word goes back to a stock sentence that wasn't spoken, its line opens with that sentence as
  its meaning, and doesn't say that either of us said it or told it. That holds even if the sentence
  is said after the word was coined.
- Her story is spelled out as hers, in the telling that stood, from the camp where she gave it.
  `/words` marks her memories with "(hers)".

### Input

- The end of input is the same as `/quit`. On the summit, both are like an empty line: her last
  reading stands, and the conversation is printed.
- When input or output isn't a terminal, there's no prompt, and my lines are printed as speech.
