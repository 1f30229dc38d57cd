# Few Words at Altitude

This is a short game for the terminal. You climb a mountain with Ines, and talk to her by typing. At
base camp you each have breath for 14 words at a time, and near the top you have breath for one. So
on the way up you shorten the things that have worked before. She learns your fragments, checks the
doubtful ones and starts to use them herself. At the end, your conversation on the summit is printed
twice: once as you spoke it, and once with everything that it meant.

## How to play

Build the game with `stet build`, and start it with `tmp/main`. A climb takes about a quarter of an
hour.

- **When you need something,** say so in your own words, in English. The prompt shows how many words
  you have breath for. A line that's too long isn't spoken, and changes nothing.
- **The next time, say it in fewer words.** If you keep half of them, she'll usually follow. If you
  cut deeper, she checks what you mean, and you answer yes or no. Words that have worked become your
  shorthand.
- **If she takes you wrongly, say no.** When a note says that something will stand unless you say no,
  it becomes shorthand unless your next line objects.
- **When she needs something,** choose what to do by its number.
- **At a camp,** tell her about your home, or ask about her life, as in "Tell me about your father".
  She has stories of her father, her mother, her sister, climbing, food, her plans and home. If you
  ask again, she gives you one word for the story, which you can take to the summit.
- **An empty line** says nothing and moves on. That's how you leave a camp.
- **Misunderstandings** cost you minutes on the summit. But she forgives a slip of the finger in a
  word that you share, such as "celo" for "cello".

The command `/words` lists your shorthand, `/help` repeats the introduction, and `/quit` turns back.
None of them takes any breath.

## An example

This command types four lines for you, and prints the game from its first scene. You ask for slack,
understand her way of asking for a tight rope, and cut that down to one word. Then the input ends, so
you turn back.

```console
$ printf '%s\n' 'Give me some slack' 2 sardines yes | tmp/main | sed -n '/BASE CAMP/,$p'
== BASE CAMP, 4,200 m: breath for 14 words ==

You and Ines rope up on a boulder behind the tents, to get used to each
other's voices. Halfway up, the rope tugs at your waist. You can't reach the
next hold until she gives you slack.
        (Say it in a sentence of your own, or try “Give me some slack.”)
  You:  Give me some slack
  Ines: Paying out. Take all the rope you need.

The rope eases, and you reach the hold.

You change places. Near the top she slows down, and one of her knees starts to
shake.
  Ines: Take in the rope! Reel me in like one of my father's sardines.
        (What do you do? Answer with a number.)
        1 pay out rope      2 take in rope      3 stop and wait
        4 find shelter      5 warm her hands    6 think of her home

You take in the rope. She hangs there, grinning. Her people are fishermen, and
it shows in how she talks.

Your second go, on the steep side. Your boots begin to skate. You want that
rope tight.
        (“Take in the rope! Reel me in like one of my father's sardines.” has
        worked before. Try fewer of the same words.)
  You:  sardines
  Ines: Sardines? You want it tighter?
        (Yes or no?)
  You:  yes
  Ines: Sardines. Got you.
        (“sardines” now stands for “Take in the rope! Reel me in like one of
        my father's sardines.”)

She leans back, and you dangle a yard above the grass, perfectly safe.

Supper. She turns a dried-out lemon over in her fingers, and doesn't cut it.
  Ines: My mother keeps a lemon tree in the bath all winter.
        (What do you do? Answer with a number.)
        1 pay out rope      2 take in rope      3 stop and wait
        4 find shelter      5 warm her hands    6 think of her home

You point down the mountain, and Ines nods. It'll still be there next year.
```

The file test/climb.in holds a whole climb, which you can watch with `tmp/main < test/climb.in`. This
command plays it as far as the first word on the summit, and prints just the ending.

```console
$ head -n 45 test/climb.in | tmp/main | sed -n '/AS SPOKEN/,$p'
== THE SUMMIT, AS SPOKEN ==

  You:  cello
  Ines: Toast.

== THE SUMMIT, AS MEANT ==

  You:  My daughter Anna is learning the cello and it sounds terrible. I told
        you that at Base Camp, and it's still true.
  Ines: As you said at Camp One: “The smell of toast on Sunday mornings.” I've
        carried that all the way up.
```

## Limits

Ines isn't a language model. She knows 13 *calls*, which are things that climbers say about ropes,
rests, weather and each other, and she remembers whatever you tell her about home.

- She knows a call by its key words, so she pays out rope for "Take up the slack".
- She knows a yes, an objection and the subject of a question by key words too. So "you have it
  backwards" may pass for going on, and let her mistake stand. A plain yes or no always works.
- A yes that goes on to name other shorthand, or another memory, is still a yes.
- A correction such as "not that" or "no - slack" can become shorthand, if you say yes to her check.
  If you type "no, slack", with a comma, she leaves the no out.
- While she waits to hear about your home, even "What a lovely story" is taken for a memory.
- A real word can pass for a slip, as "hope" does for "rope".
- Only ' and ’ are apostrophes, so she misses the negative in "Don´t".
- Ctrl-C ends the game without the two printings. To leave the summit with them, use an empty line,
  `/quit` or Ctrl-D.

## What's proved, and what's only tested

Stet's prover checks the statements below for everything that you could type, apart from those that
are marked as only tested. A phrase is *agreed* once it's in your shorthand. A *reading* is what she
took a line to mean, and a *check* is her asking whether she has it right. After a slip, the
statements are about the word that she heard. After an opening no that's set off, as in "no, slack",
they're about the rest of the line.

**The limit on words holds.** Neither of you ever says more words than the altitude allows. She
always has a check or a reply that fits, though for a request she may have no words, and waves an arm.
A word is whatever has a letter or a digit in it, between spaces and punctuation.

**Shorthand comes from understanding each other.** A phrase is agreed in only four ways: you said yes
to it, it got you what you needed, you did what she needed when she said it, or you let it stand by
going on without objecting.

- You're always shown what may stand, in time to object, and told what each of her checks is about.
- "No", "nope" or "nah" by itself always objects to a reading that's waiting to stand. It's only
  tested that a shortening of your own line lets the reading stand.
- While you need something, nothing is left to stand. If she takes a new line wrongly without
  checking, you're shown that it isn't kept.
- She takes a new fragment, of up to three different words, without a check only if it keeps at least
  half of an agreed phrase.
- She takes part of an agreed phrase without a check only if each negative, "too", "less" or "enough"
  is still there, before the same word.
- After an opening no, what's kept is what she heard. It's only tested that this leaves out the no,
  and nothing else.

**She asks when you could mean two things.** If all of your words are in the agreed phrases for each
of two things, she checks, and the scene waits. That doesn't apply to a yes or a no, or to talk while
she waits for a number. Without a yes, she never takes part of the phrase for one thing to mean
another. You leave an evening at camp only on an empty line, on words that are agreed for going on, or
on a yes when she asks about it.

**Shorthand keeps working.** An agreed phrase is never removed. If you say it as agreed and it fits
only one thing, she acts without asking, and if that's what you need, you get it. That doesn't apply
to a yes or a no to her check, a "no, slack" that only objects, talk while she waits for a number, or
a slip that's near several agreed words.

**She borrows only words that you share.** She makes a request in a whole sentence, or in words from
agreed phrases that fit nothing else. Those words never name some other call, unless you've agreed on
them. If they stand for a call, each is in an agreed phrase for it that has no negative, unless
they're agreed or name that call. The shorthand that she brings up at camp, or answers with on the
summit, is agreed and fits nothing else. When she drops a repeated word, the program checks each time,
as it runs, that no other word is lost. The words of her checks and other replies are only tested.

**The summit is printed twice.** When you start down, because your time is up or you choose to, the
turns that were recorded are printed line for line, first in their exact words and then spelled out.
A word is given only a meaning that was agreed for it. Its line opens with the sentence behind it. It
recalls each scene in which the speaker needed that thing and got it, and no scene about anything
else. A word of yours that's given no meaning is marked as yours alone, unless it's a yes or a no.
It's only tested that every turn is recorded, that every agreed word gets its meaning, and that the
sentence, its speaker and the scenes are the right ones.

**Your memories are yours, and her stories are hers.** A question never becomes a new memory of yours
if you ask it in the evening, or while she waits to hear about your home. While you need something it
can, even at a camp, if you say yes to "Is that about home?" Her stories are always recorded as hers,
whoever shortens them. A story that you don't share can stand only when she has just told it, with a
note, and she never asks whether you meant one. Any shorthand that she answers a question with fits
nothing else. It's only tested which story or words she picks, that a story is credited to the right
telling and camp, and that you're warned when it would make a phrase fit two things.

**A slip is heard as a word that you share.** In its place she hears one word, which is agreed or was
waiting to stand, and a note tells you so. If the words that she finds near the slip fit two things,
she checks. A line is never a slip if it has several words, is a yes, a no or an objection, names a
call, or is part of an agreed phrase. It's only tested that she finds the right words, that she
neither keeps what you typed nor says it back, and that nothing is a slip while she waits for a
number.

All of that rests on her English, which is only tested. It decides which lines are a yes, a no, an
objection or a question, which name a call, which words are negatives and what follows them, and what
a new sentence is about. It also decides which words count as the same, such as "Lemons" and "lemon".

These things are only tested too:

- The sentence that a hint offers gets you what you need, at once or after her checks.
- Each line of yours that fits is printed as you said it, the notes and `/words` are rightly worded,
  and it's all wrapped to the page.
- The route and the minutes on the summit are right, and the game never crashes.

The tests are examples, whole climbs of generated moves that a referee holds to the rules, and scripts
that play the built program, including the examples above.

## The code

NOTES.md has the game's rules in detail. The modules are in src/, each with its tests beside it.

- `phrase` splits a line into words. `meaning` finds the call that a sentence names, `negation` finds
  its negatives, and `answers` tells a yes, a no or an objection from other talk.
- `notebook` holds the shorthand, `slips` finds the word that a slip was for, and `listener` decides
  when she acts, asks and learns.
- `borrowing` says which of your words she may use. `voice` and `request` choose what she says,
  `stories` has what she can tell of her life, and `script` enforces the limit on words.
- `route` lists the scenes, `guide` words the notes, and `summit` keeps the last conversation.
- `game` plays the scenes, and its parts are the files named game_*.stet. To follow a line, read
  `Game.play`, then `Game.hear`, and then `Listener.respond`.
- game_rules.stet has the terms for the game's claims. climbs.tests generates whole climbs, and
  game_rules.tests referees them.
