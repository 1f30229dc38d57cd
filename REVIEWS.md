# Reviews

## 2027-01-07, at "Say what counts as a slip, and what's proved of one"

I read the code and its claims, and played the built program through a pipe and in a terminal. I
tried the edges of slips, questions, objections and the summit's last minute, accents, Windows line
ends, random bytes, and the program's own output as its input. I also played 12,000 random games with
odd Unicode in them, of which 4,390 had talk on the summit. None crashed or broke the allowance, and
both printings always had the turns that were spoken. I found one bug, a small one.

Each input below is a new game. "To the camp" stands for the lines `Give me some slack`, `2`,
`Keep the rope tight`, `6`, `My dog sleeps in the bath`.

### Bug: the hint tells you to say a sentence that's sure to miss

**Input.** To the camp, then an empty line, `Give me some slack`, `3`,
`I need to rest, my hands are freezing`, `yes`. Your hands are now cold, and the hint says: try “My
hands are freezing.” Type `My hands are freezing` three times.

**The right answer.** A sentence that the hint offers gets you what you need, at once or after a
check. If this one can't, the hint shouldn't offer it. A player who does just as the game says
shouldn't be punished for it.

**What it did.** Each time she takes it for a rest, without asking, and it counts as a miss. After the
first two misses the hint offers the same sentence again. After the third: "Time lost. You'll have 7
minutes on the summit." With `I need to rest` in place of the longer line and its `yes`, the hint works.

A memory does it too. Answer her first question about home with `I'm so glad you're here with me`. At
Camp One the hint says to try “I'm glad you're here.”, and that misses three times in the same way.

### For the owner to decide

I saw each of these. They follow from a ticket's words, or from a gap that README.md or NOTES.md
names, so I don't count them as bugs. Those that a player is likeliest to meet come first.

1. **Leaving out the last letter isn't forgiven if an s comes before it.** With "toast" agreed, `tost`
   is a slip, but `toas` gets "What?" on the summit, and costs the minute. So do `flas` for "flask" and
   `lighthous` for her own "Lighthouse", and `res` is no slip for "rest". The ticket compares words
   without a final s, which puts "toa" two steps from "toast". Should the word as typed count too?
2. **A real word can be taken for a slip, and there's no taking it back.** With "rope" agreed for
   slack, `hope` on the summit is printed as "rope", and spelled out as "Give me some slack." With
   "wine" agreed, her name, `Ines`, becomes "wine". With "move" agreed for going on, `love` at High
   Camp ends the last evening, with no check.
3. **A question can still become your memory.** To the camp, then `Please tell me about your father`
   or `What is your father like?!`: neither counts as a question, so she keeps it as a piece of your
   home unless you say no. And a question is safe only in the evening, or while she waits to hear about
   home. To the camp, then six empty lines, `Do you miss your father?`, `no`, and `yes` to "Is that
   about home?": you're at Camp One, and `/words` lists the question as your memory. Rule 7 in NOTES.md
   says "at a camp", without that limit.
4. **A yes that goes on to name other shorthand, or another memory, is still a yes.** To the camp, then
   `bath`: she asks if you mean her lemon tree. `yeah, my dog` agrees "bath" for the lemon tree, for
   good, and so does `yes, I meant my dog in the bath`. With "sardines" agreed for a tight rope,
   `yeah, sardines` is a yes to "You want more slack?", and she pays out.
5. **Objections go by key words, which can err both ways.** To the camp, then
   `No one walks him but me`: she lets the dog go, with a note. To the camp, then
   `Stop pulling on the rope`, `you have it backwards`: that sentence means a rest for good.
6. **Only ' and ’ are apostrophes.** When you need the rope tight, she checks
   `Don't give me slack`. But for `Don´t give me slack` or `Don‘t give me slack`, she pays out without
   asking.
7. **"Not" is never a slip for "knot"**, as NOTES.md says. On the summit it gets "What?", and costs the
   minute, even when there's nothing to object to.

The other two open questions in NOTES.md did no harm. `kn0t` is heard as "knot". A slip that's near two
words is asked about, and a yes gives the right meaning in the second printing.
