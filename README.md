# Few Words at Altitude

A short game for the terminal. You climb a mountain with Ines, and talk to her by typing. At base
camp you each have breath for 14 words at a time, and near the top for one. Shorten what has worked
before, and she learns your fragments, checks the doubtful ones and starts using them herself. The
summit conversation is printed twice:

    == THE SUMMIT, AS SPOKEN ==

      You:  cello
      Ines: Toast.

    == THE SUMMIT, AS MEANT ==

      You:  My daughter Anna is learning the cello and it sounds terrible. I told
            you that at Base Camp, and it's still true.
      Ines: As you said at Camp One: “The smell of toast on Sunday mornings.” I've
            carried that all the way up.

## Running it

    stet build
    tmp/main                    # play, for about a quarter of an hour
    tmp/main < test/climb.in    # or watch the climb that's quoted above

- Say things in your own words, in English. Answer her questions with yes or no.
- When she needs something, choose what to do by its number.
- An empty line says nothing and moves on. `/words` lists your shorthand, `/help` repeats the
  introduction, and `/quit` turns back. None of these takes any breath.
- Misunderstandings cost minutes on the summit.

She isn't a language model. She knows 13 things that climbers say about ropes, rests, weather and
each other, by their key words, and she remembers anything that you tell her about home.

## What's proved

- No line of speech, yours or hers, has more words than the allowance where it's said, and any line
  that fits can be said. Counting a line's words, and printing it, are only tested.
- If all of your words are part of the phrases for two established things, she asks. The exception
  is a line that reads as a yes or a no. Without a yes, she never acts on one thing when your words
  were part of another. (While she waits for you to do something, she only repeats her request.)
- A phrase enters her notebook only if you said yes to it, if it got you what you needed, if you did
  what she needed, or if she acted on it and you didn't object next. That the game reports each of
  those to her correctly, and what counts as a yes or an objection, are only tested.
- Hearing a line or seeing you act never removes anything from the notebook, and she acts without
  asking on an agreed phrase that fits only one thing, unless it reads as a yes or a no.
- When she makes a request, she chooses between its whole sentences and words from the notebook that
  fit nothing else. The words that she brings up at camp, and her new words on the summit, are agreed
  ones that fit nothing else. The wording of her questions and other replies is only tested.
- Both printings of the summit have a line for each recorded turn, with its speaker, and the first
  has its exact words. Recording the turns, and spelling out what they meant, are only tested.

Everything else is tested, by examples, by whole climbs of generated moves, and by a script that
plays the built program. That covers making sense of a new sentence, when she checks a shortening,
the route and the time on the summit.

## The code

In src/, `phrase` splits a line into words, and `meaning` finds what a new sentence is about.
`notebook` holds the shorthand, and `listener` decides when she acts, asks and learns. `voice` and
`request` choose her words, and `script` enforces the allowance. `route` is the story, `game` plays
it, `guide` words the hints, and `summit` keeps the last conversation.
