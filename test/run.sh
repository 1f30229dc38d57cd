#!/bin/sh
# Plays the built program, $PROGRAM, through a pipe. It runs in an empty folder.
set -eu
here=$(dirname "$0")

# A careful climb loses no time, and ends with the expected conversation.
"$PROGRAM" < "$here/climb.in" > out
grep -q 'You can stay 8 minutes' out
sed -n '/AS SPOKEN/,$p' out | diff "$here/summit.out" -

# A huge line is refused, and bytes that aren't text do no harm.
{ yes word | head -n 500000 | tr '\n' ' '; printf '\n\377\033[2J slack\n'; } | "$PROGRAM" > out
grep -q "That's 500000 words, and you have breath for 14" out
grep -q 'You want more slack?' out
if grep -q "$(printf '\033')" out; then echo 'an escape code was printed'; exit 1; fi

# After a very long evening at base camp, the first word agreed on still works on the summit.
{
  yes '' | head -n 5
  for n in $(seq 1000); do printf 'my cat a%s b%s\na%s\nyes\n' "$n" "$n" "$n"; done
  yes '' | head -n 26  # One for each scene that's left.
  echo a1
} | "$PROGRAM" > out
sed -n '/AS MEANT/,$p' out | grep -q 'You:  My cat a1 b1\.'

# She can still be asked after such an evening, over and over, and her word works on the summit.
{
  yes '' | head -n 5
  for n in $(seq 1000); do printf 'my cat a%s b%s\nTell me about your father\nDo you like jazz?\n' "$n" "$n"; done
  yes '' | head -n 26
  echo opera
} | "$PROGRAM" > out
test "$(grep -c 'Ines: Opera\.$' out)" = 1001  # For 999 questions, on the summit, and as spoken.
sed -n '/AS MEANT/,$p' out | grep -q 'You:  As you said at Base Camp: “My father sings opera'

# Among a thousand agreed words, she finds the one for each slip, and one still works on the summit.
{
  yes '' | head -n 5
  for n in $(seq 1000 1999); do printf 'my cat a%s b%s\na%s\nyes\na%sx\n' "$n" "$n" "$n" "$n"; done
  yes '' | head -n 26
  echo 1a000
} | "$PROGRAM" > out
test "$(grep -c 'You typed “a\(....\)x”, and she hears “a\1”\.)' out)" = 1000
sed -n '/AS MEANT/,$p' out | grep -q 'You:  My cat a1000 b1000\.'

# A word of a million letters can slip too.
long=$(yes ab | head -n 500000 | tr -d '\n')
printf '%s\nyes\n2\n%sx\n' "$long" "$long" | "$PROGRAM" > out
grep -q 'Between you, that.s “Give me some slack' out

# Each of a thousand memories is told after a no, and shortened at once.
{
  yes '' | head -n 5
  for n in $(seq 1000); do printf 'No, my cat a%s b%s\ncat a%s\nok\n' "$n" "$n" "$n"; done
  echo /words
} | "$PROGRAM" > out
test "$(grep -c '^  My cat a' out)" = 1000
test "$(grep -c '^    = Cat a' out)" = 1000

# A million marks set a no off as well as one does.
{ printf no; yes , | head -n 1000000 | tr -d '\n'; printf 'slack\nyes\n'; } | "$PROGRAM" > out
grep -q '(“slack” now stands for' out
