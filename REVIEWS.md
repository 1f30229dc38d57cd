# Reviews

## 2027-01-07, at "Say what counts as a slip, and what's proved of one"

I read the code and its claims, and played the built program through a pipe and in a terminal. I
tried the edges of slips, questions, objections and the summit's last minute, accents, Windows line
ends, random bytes, and the program's own output as its input. I also played 12,000 random games with
odd Unicode in them, of which 4,390 had talk on the summit. None crashed or broke the allowance, and
both printings always had the turns that were spoken. I found one bug, a small one.

Each input below is a new game. "To the camp" stands for the lines `Give me some slack`, `2`,
`Keep the rope tight`, `6`, `My dog sleeps in the bath`.

### Bug: the hint tells you to say a sentence that's sure to miss

**Input.** To the camp, then an empty line, `Give me some slack`, `3`,
`I need to rest, my hands are freezing`, `yes`. Your hands are now cold, and the hint says: try “My
hands are freezing.” Type `My hands are freezing` three times.

**The right answer.** A sentence that the hint offers gets you what you need, at once or after a
check. If this one can't, the hint shouldn't offer it. A player who does just as the game says
shouldn't be punished for it.

**What it did.** Each time she takes it for a rest, without asking, and it counts as a miss. After the
first two misses the hint offers the same sentence again. After the third: "Time lost. You'll have 7
minutes on the summit." With `I need to rest` in place of the longer line and its `yes`, the hint works.

A memory does it too. Answer her first question about home with `I'm so glad you're here with me`. At
Camp One the hint says to try “I'm glad you're here.”, and that misses three times in the same way.

### For the owner to decide

I saw each of these. They follow from a ticket's words, or from a gap that README.md or NOTES.md
names, so I don't count them as bugs. Those that a player is likeliest to meet come first.

1. **Leaving out the last letter isn't forgiven if an s comes before it.** With "toast" agreed, `tost`
   is a slip, but `toas` gets "What?" on the summit, and costs the minute. So do `flas` for "flask" and
   `lighthous` for her own "Lighthouse", and `res` is no slip for "rest". The ticket compares words
   without a final s, which puts "toa" two steps from "toast". Should the word as typed count too?
2. **A real word can be taken for a slip, and there's no taking it back.** With "rope" agreed for
   slack, `hope` on the summit is printed as "rope", and spelled out as "Give me some slack." With
   "wine" agreed, her name, `Ines`, becomes "wine". With "move" agreed for going on, `love` at High
   Camp ends the last evening, with no check.
3. **A question can still become your memory.** To the camp, then `Please tell me about your father`
   or `What is your father like?!`: neither counts as a question, so she keeps it as a piece of your
   home unless you say no. And a question is safe only in the evening, or while she waits to hear about
   home. To the camp, then six empty lines, `Do you miss your father?`, `no`, and `yes` to "Is that
   about home?": you're at Camp One, and `/words` lists the question as your memory. Rule 7 in NOTES.md
   says "at a camp", without that limit.
4. **A yes that goes on to name other shorthand, or another memory, is still a yes.** To the camp, then
   `bath`: she asks if you mean her lemon tree. `yeah, my dog` agrees "bath" for the lemon tree, for
   good, and so does `yes, I meant my dog in the bath`. With "sardines" agreed for a tight rope,
   `yeah, sardines` is a yes to "You want more slack?", and she pays out.
5. **Objections go by key words, which can err both ways.** To the camp, then
   `No one walks him but me`: she lets the dog go, with a note. To the camp, then
   `Stop pulling on the rope`, `you have it backwards`: that sentence means a rest for good.
6. **Only ' and ’ are apostrophes.** When you need the rope tight, she checks
   `Don't give me slack`. But for `Don´t give me slack` or `Don‘t give me slack`, she pays out without
   asking.
7. **"Not" is never a slip for "knot"**, as NOTES.md says. On the summit it gets "What?", and costs the
   minute, even when there's nothing to object to.

The other two open questions in NOTES.md did no harm. `kn0t` is heard as "knot". A slip that's near two
words is asked about, and a yes gives the right meaning in the second printing.

## 2027-01-07, a second review of the same code

I looked where the first review didn't: at corrections, at shortening a memory that has only just been
told, at the words that she borrows, and at the summit's minutes and credits. I also tried a live pipe,
control keys in a terminal, stopping and resuming the program, and a line of 100 MB. In 3,000 random
variations of a careful climb, neither capitals nor refused lines ever changed what happened. The
minutes added up in all 1,786 that reached the summit, and each sentence that was credited there had
been said by that speaker, at that place. I found two bugs, both small.

Each input below is a new game. "To her question" stands for the lines `Give me some slack`, `2`,
`Keep the rope tight`, `6`, and "to the camp" for those and `My dog sleeps in the bath`.

### Bug: after the correction "no, slack", she shouts "No slack!" when she wants slack

**Input.** To the camp, then `sardines`, `yes`, an empty line, `sardines`. You need slack, and she has
taken the rope in. Correct her with `no, slack`, and answer `yes`. Then 11 empty lines, and `2`.

**The right answer.** NOTES.md says that a fragment such as "no, slack" is just a no. It says so among
the rules for objecting, so hearing a no and then "slack" would be fair here too. Either way, she
shouldn't go on to say the opposite of what she wants, in words that you never put that way.

**What it did.** She asks "No slack? You want more slack?", and after the yes a note says that “no,
slack” stands for slack. In the Icefall she calls "No slack!", and you take in rope: "She'd wanted
slack", and it's a mishap. If you shout `No slack!` on the ladder, after 10 of the empty lines, she
pays out without asking.

A longer correction does the same to your own call. After `Stop pulling on the rope`,
`No, more slack please`, `yes`, `2`, you need the rope tight, and for `No more slack!` she pays out
without asking. That much follows from NOTES.md, which ties a negative to the next word even across a
comma.

### Bug: shortening a new memory, as the hint suggests, can throw it away

**Input.** To her question, then `I can't be there for her birthday`. The hint says to try fewer words
of it. Type `I can't be there`, and `/words`.

**The right answer.** She takes it for that memory. It keeps more than half of the words, with the
negative in its place, and the introduction says "Keep half of the words and she'll follow." She does
follow if `ok` comes first, and `never calls me` works straight after `My brother never calls me back`.
NOTES.md lets a denial that names nothing else count as a no, but this line is the memory's own words.

**What it did.** "She lets “I can't be there for her birthday” go." The list doesn't have the memory.
Unless you tell it again, `birthday` gets "What?" on the summit.

### For the owner to decide

I saw each of these. They follow from a rule in NOTES.md, or an owner could fairly want them, so I
don't count them as bugs. Those that a player is likeliest to meet come first.

1. **A polite reply to her story becomes your memory.** To her question, then `What about you?`,
   `What a lovely story`: she keeps that as your piece of home unless you say no, and stops waiting for
   your answer. Nothing had reminded you that her question was still open.
2. **Her requests can spoil your word, without the warning that her stories give.** To her question,
   then `My daughter knitted me this hat`, `hat`, `yes`, five empty lines, `4`. You've understood "the
   mountain has her hat on", so "hat" now fits two things, and she asks about it on the summit. No note
   says so at the time.
3. **A word from your own sentence can be credited to hers.** To the camp, then two empty lines, `3`,
   `Can we stop here`, seven empty lines, `stop here`, `stop`, 15 empty lines, `stop`, an empty line.
   Your line as meant begins "As you said at the Glacier: “I need to stop and count my toes.”" Should
   your own sentence come first, when both have the word?
4. **She can drop your negative when she borrows a word.** To the camp, then two empty lines, `3`,
   `I can't continue any more`, `yes`, `My fingers and toes are numb`, 20 empty lines. On the Last Step
   she calls "Continue!", and means that she needs a rest. Rule 5 in README.md guards only the calls'
   key words.
5. **"Take up the slack" makes her pay out.** `Give me some slack`, `2`, `Take up the slack`: it's a
   climber's ordinary call for a tight rope, but she does the opposite without asking, and it's a miss.
6. **Ctrl-C on the summit loses both printings.** Ctrl-D prints them, and README.md says "However your
   stay ends". Also, Esc and then Enter counts as an empty line, and starts you down.
7. **A second memory in the same words is lost, with no note.** To her question, then
   `My daughter looks after my mother`, ten empty lines, `My mother looks after my daughter`: she says
   "I remember.", and only the first is kept.
