# Few Words at Altitude

A short game for the terminal. You climb a mountain with Ines, and talk to her by typing. At base
camp you each have breath for 14 words at a time, and near the top for one. Shorten what has worked
before, and she learns your fragments, checks the doubtful ones and starts using them herself. The
summit conversation is printed twice:

    == THE SUMMIT, AS SPOKEN ==

      You:  cello
      Ines: Toast.

    == THE SUMMIT, AS MEANT ==

      You:  My daughter Anna is learning the cello and it sounds terrible. I told
            you that at Base Camp, and it's still true.
      Ines: As you said at Camp One: “The smell of toast on Sunday mornings.” I've
            carried that all the way up.

## Running it

    stet build
    tmp/main                    # play, for about a quarter of an hour
    tmp/main < test/climb.in    # or watch the climb that's quoted above

- Say things in your own words, in English. Answer her questions with yes or no.
- When she needs something, choose what to do by its number.
- At a camp you can ask about her life, in the evening or while she waits to hear about your home. A
  question is a line that begins "tell me", or that ends in a question mark and has the word "you",
  "your", "you've", "you're", "you'd", "you'll" or "yourself" in it. She has stories of her father,
  her mother, her sister, climbing, food, her plans and home. Ask again, and she gives you the story's
  word, which you can take to the summit. A question that's a yes or a no, is part of an agreed
  phrase, or names one of her 13 calls is heard as that.
- She forgives a slip of the finger: type "celo", and you say the "cello" that you agreed, with a
  note to tell you so. A slip is a line of one word that's one step from a word that you've agreed by
  itself, or that this very line lets stand. A step is a letter added, left out or changed, or two
  neighbouring letters swapped. The agreed word needs four letters or more, and case, apostrophes and
  a final s don't count. A line is no slip if it's a yes, a no or an objection, names a call, or is
  part of an agreed phrase, or while she waits for a number. She checks a slip only if it could stand
  for two things.
- An empty line says nothing and moves on. `/words` lists your shorthand, `/help` repeats the
  introduction, and `/quit` turns back. None of these takes any breath.
- Misunderstandings cost minutes on the summit.

She isn't a language model. She knows 13 things that climbers say about ropes, rests, weather and
each other, by their key words, and she remembers anything that you tell her about home. She
knows a question's subject, a yes or an objection only by key words too, so "you have it backwards"
may pass for going on, and let her reading stand. A plain yes or no always works.

## What's proved

The numbers are those of the rules in NOTES.md. Each proof is about the calls that return, so that
the game never crashes is only tested. They go by what you say aloud, which for a slip is the agreed
word.

1. **The allowance.** The text of a line of speech, yours or hers, never has more words than the
   allowance where it's said, and any line that fits can be said. A word is whatever has a letter or
   a digit in it, between spaces and punctuation. Whenever she asks, replies or uses shorthand, she
   has a line that fits. For a request she may have none, and waves an arm. Wrapping that text to
   the page and printing it are only tested.
2. **Learning.** Whatever you type, a phrase enters her notebook only if you said yes to it, if it
   was your line for what you needed, if you did what she needed when she said it, or if she had a
   reading of it, or said it in reply to a question, and you went on without objecting. Each such
   reading or reply is shown to you while there's still a line in which to object, and each question
   of hers is put in full or explained. She takes a new fragment without a check only if it has at
   least half of the different words in a phrase that has worked. If a line is part of an agreed
   phrase, she acts on it without a check only if it has the negatives of such a phrase, each
   followed by the same word or ending both. The same goes for "too", "less" and "enough". While you
   need something, no reading is left to stand, and a new one that misses, and that she didn't ask
   about, is shown as not kept. Which English lines count as a yes or an objection, which words are
   negatives, and comparing what follows them are only tested.
3. **Asking.** If all of your words are part of the phrases for two established things, the scene
   doesn't move on, and she asks. The exceptions are a line that reads as a yes or a no, and talk
   while she waits for you to do something. Without a yes, she never takes your words for one thing
   when they were part of another. You leave a camp only on an empty line, a yes to her asking
   whether to go on, or words that are agreed for that.
4. **Keeping.** Nothing in the game removes anything from the notebook. She acts without asking on
   a phrase that's said as agreed and fits only one thing, and if that's what you need, the scene
   ends well. The exceptions are a yes or a no to her open question, talk while she waits for
   you to act, and a slip that's near several agreed words.
5. **Her shorthand.** A request is one of her whole sentences, or words from the notebook that fit
   nothing else. The shortenings that she picks a request from never have the key words of some
   other call, unless you've agreed on them. The words that she brings up at camp, and those that
   are spelled out as hers on the summit, are agreed ones that fit nothing else. She leaves out
   their repeats, and that this loses no word is checked on every call. The wording of her questions
   and other replies is only tested.
6. **The summit.** However your stay ends, both printings follow, with a line for each recorded turn
   and its speaker. The first has its exact words. In the second, a word has a meaning only if the
   notebook has that word with that meaning. Its line then opens with the sentence that the word was
   traced back to, recalls each scene in which the speaker needed that thing and got it, and takes
   nothing from the scenes of other meanings. A word with no meaning is marked as yours alone, unless
   it's a yes or a no. That every turn is recorded, that each agreed word is given its meaning, and
   that the game keeps the right sentence and the right scenes for it, are only tested. So is that
   neither of you is credited with a sentence that you didn't say.
7. **Whose memory it is.** A question at a camp leaves nothing that could stand, or be confirmed, as
   a new memory of yours. If it's a yes or a no to her open question, it's just that answer. Whatever
   the notebook has for one of her stories is recorded as hers, whoever shortened it. Which lines are
   questions, that the record has the right telling and camp, and the mark in `/words` are only
   tested.
8. **Her stories.** A story that you don't share is left to stand only when she has just said it,
   with its note, and she never asks whether you meant one. What she leaves to stand is a memory in
   full, or words that fit nothing else, and any other shorthand in her reply is agreed and fits
   nothing else. Which story, telling or words she picks, and the warning that a fragment would fit
   two things, are only tested.
9. **Slips.** What she hears in place of a slip is one word that's agreed, or was waiting to stand,
   and you get a note. If that word fits one established thing, and another that was found near the
   slip fits a second, she asks as in 3. Finding the words that are a step away, the wording of the
   note, and that she neither keeps what you typed nor says it back are only tested.
10. **Other lines.** A line is never taken for a slip if it has several words, reads as a yes, a no
    or an objection, names a call, or is part of an agreed phrase. That nothing is a slip while she
    waits for a number is only tested.

All of these take as given which words count as the same, such as "Lemons" and "lemon". That's only
tested, and so are making sense of a new sentence, the route and the time on the summit.

The tests are examples, whole climbs of generated moves that are held to all ten rules, and a script
that plays the built program.

## The code

In src/, `phrase` splits a line into words, and `meaning` finds what a new sentence is about.
`notebook` holds the shorthand, `slips` finds the word that a slip was for, and `listener` decides
when she acts, asks and learns. `voice` and `request` choose her words, `stories` has what she can
tell of her life, and `script` enforces the allowance. `route` lists the scenes, `game` plays them,
`guide` words the hints, and `summit` keeps the last conversation. `game_rules` has the terms for the
game's claims, and its tests referee the generated climbs.
