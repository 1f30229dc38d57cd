# Few Words at Altitude

A short game for the terminal. You climb a mountain with Ines, and talk to her by typing. At base
camp you each have breath for 14 words at a time, and near the top for one. Shorten what has worked
before, and she learns your fragments, checks the doubtful ones and starts using them herself. The
summit conversation is printed twice:

    == THE SUMMIT, AS SPOKEN ==

      You:  cello
      Ines: Toast.

    == THE SUMMIT, AS MEANT ==

      You:  My daughter Anna is learning the cello and it sounds terrible. I told
            you that at Base Camp, and it's still true.
      Ines: As you said at Camp One: “The smell of toast on Sunday mornings.” I've
            carried that all the way up.

## Running it

    stet build
    tmp/main                    # play, for about a quarter of an hour
    tmp/main < test/climb.in    # or watch the climb that's quoted above

- Say things in your own words, in English. Answer her questions with yes or no.
- An opening "no", "nope" or "nah" that's set off by a comma, a full stop or an exclamation mark isn't
  part of what follows. The line can still object to her reading, or answer her check. But wherever
  she hears it for itself, she goes by the rest alone, and only the rest can be kept, so "no, slack"
  teaches her "slack". The rest is never a yes or a slip. The whole line takes breath, and is printed
  as you said it. "No slack", without the comma, is a phrase like any other.
- When she needs something, choose what to do by its number.
- At a camp you can ask about her life, in the evening or while she waits to hear about your home. A
  question is a line that begins "tell me", or that ends in a question mark and has the word "you",
  "your", "you've", "you're", "you'd", "you'll" or "yourself" in it. She has stories of her father,
  her mother, her sister, climbing, food, her plans and home. Ask again, and she gives you the story's
  word, which you can take to the summit. A question that's a yes or a no, is part of an agreed
  phrase, or names one of her 13 calls is heard as that.
- She forgives a slip of the finger: type "celo", and you say the "cello" that you agreed, with a
  note to tell you so. A slip is a line of one word that's one step from a word that you've agreed by
  itself, or that this very line lets stand. A step is a letter added, left out or changed, or two
  neighbouring letters swapped. The agreed word needs four letters or more, and case, apostrophes and
  a final s don't count. But a final s that you typed can, so "toas" is a slip for "toast". A line is
  no slip if it's a yes, a no or an objection, names a call, or is part of an agreed phrase, or while
  she waits for a number. She checks a slip only if it could stand for two things.
- An empty line says nothing and moves on. `/words` lists your shorthand, `/help` repeats the
  introduction, and `/quit` turns back. None of these takes any breath.
- Misunderstandings cost minutes on the summit.

She isn't a language model. She knows 13 things that climbers say about ropes, rests, weather and
each other, by their key words, and she remembers anything that you tell her about home. She
knows a question's subject, a yes or an objection only by key words too, so "you have it backwards"
may pass for going on, and let her reading stand. A plain yes or no always works.

## What's proved

The numbers are those of the rules in NOTES.md. A phrase is *agreed* once it's in the shorthand that
you share. When she shows you how she took a line, or tells you a story, it *stands*, and so is
agreed, unless your next line objects. After a slip, the rules go by the word that she heard, and
after an opening no, by the rest of the line.

1. **The allowance.** Neither of you ever says more words than the allowance, and she always has a
   question or a reply that fits. For a request she may have no words, and waves an arm. A word is
   whatever has a letter or a digit in it, between spaces and punctuation.
2. **Learning.** A phrase is agreed in only four ways: you said yes to it, it got you what you needed,
   you did what she needed when she said it, or you let it stand.
   - You're always shown what may stand, in time to object, and told what each of her checks is about.
   - While you need something, nothing is left to stand. If she takes a new line wrongly without
     asking, you're shown that it isn't kept.
   - She takes a new fragment, of up to three different words, without a check only if it keeps at
     least half of an agreed phrase.
   - She takes part of an agreed phrase without a check only if each negative, "too", "less" or
     "enough" is still there, before the same word.
3. **Asking.** If all of your words are in the agreed phrases for each of two things, she asks, and
   the scene waits. That leaves out a yes or a no, and talk while she waits for a number. Without a
   yes, she never takes part of the phrase for one thing to mean another. You climb on from an evening
   at camp only on an empty line, words agreed for going on, or a yes when she asks about it.
4. **Keeping.** Agreed shorthand is never removed. If you say it as agreed and it fits only one thing,
   she acts without asking, and if that's what you need, you get it. That leaves out a yes or a no to
   her check, a "no, slack" that only objects, talk while she waits for a number, and a slip that's
   near several agreed words.
5. **Her shorthand.** She makes a request in a whole sentence, or in words from agreed phrases that
   fit nothing else. Those words never name some other call, unless you've agreed on them. If they
   stand for a call, each is in an agreed phrase for it that has no negative, unless they're agreed or
   name that call. The shorthand that she brings up at camp, or answers with on the summit, is agreed
   and fits nothing else. When she drops a repeated word, the program checks on every call that no
   other is lost. The words of her checks and other replies are only tested.
6. **The summit.** However your stay ends, the turns that were recorded are printed twice, line for
   line: in their exact words, and then spelled out. A word is given only a meaning that was agreed for
   it. Its line opens with the sentence behind it, and recalls each scene in which the speaker needed
   that thing and got it, and no scene about anything else. A word of yours that's given no meaning is
   marked as yours alone, unless it's a yes or a no. It's only tested that every turn is recorded,
   that every agreed word gets its meaning, and that the sentence, who said it and the scenes are the
   right ones.
7. **Whose memory it is.** A question never becomes a new memory of yours if you ask it in the
   evening, or while she waits to hear about your home. While you need something it can, even at a
   camp, if you say yes to "Is that about home?" Her stories are always recorded as hers, whoever
   shortens them. That they're credited to the right telling and camp is only tested.
8. **Her stories.** A story that you don't share can stand only when she has just told it, with a
   note, and she never asks whether you meant one. Any shorthand that she answers a question with fits
   nothing else. Which story or words she picks is only tested, and so is the warning that a story
   would make a phrase fit two things.
9. **Slips.** In place of a slip she hears one word, which is agreed or was waiting to stand, and you
   get a note. If the words that she finds near the slip fit two things, she asks as in 3. Finding
   those words is only tested, and so is that she neither keeps what you typed nor says it back.
10. **Other lines.** A line is never a slip if it has several words, is a yes, a no or an objection,
    names a call, or is part of an agreed phrase. That nothing is a slip while she waits for a number
    is only tested.
11. **An opening no.** As in 2, what's kept is what she heard. That this leaves out the no, and
    nothing else, is only tested.
12. **A plain no.** "No", "nope" or "nah" by itself always objects to a reading that's waiting to
    stand. That a shortening of your line lets it stand is only tested.
13. **Hints.** Nothing is proved of them. That the sentence which one offers gets you what you need,
    at once or after her checks, is only tested.

All of them rest on these, which are only tested:

- **Her English.** Which lines are a yes, a no, an objection or a question, which name a call, which
  words are negatives and what follows them, and what a new sentence is about. Also which words count
  as the same, such as "Lemons" and "lemon".
- **What you see.** That each line of yours that fits is printed as you said it, the wording of the
  notes and of `/words`, and wrapping it all to the page.
- **The rest of the game.** The route, the minutes on the summit, and that it never crashes.

The tests are examples, whole climbs of generated moves that are held to all the rules, and a script
that plays the built program.

## The code

In src/, `phrase` splits a line into words, and `meaning` finds what a new sentence is about.
`notebook` holds the shorthand, `slips` finds the word that a slip was for, and `listener` decides
when she acts, asks and learns. `voice` and `request` choose her words, `stories` has what she can
tell of her life, and `script` enforces the allowance. `route` lists the scenes, `game` plays them,
`guide` words the hints, and `summit` keeps the last conversation. `game_rules` has the terms for the
game's claims, and its tests referee the generated climbs.
