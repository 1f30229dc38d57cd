== THE SUMMIT, AS SPOKEN ==

  You:  cello
  Ines: Toast.
  You:  socks
  Ines: Lemons.
  You:  sardines
  Ines: Tea.
  You:  love
  Ines: What?
  You:  clouds
  Ines: Toes.

== THE SUMMIT, AS MEANT ==

  You:  My daughter Anna is learning the cello and it sounds terrible. I told
        you that at Base Camp, and it's still true.
  Ines: As you said at Camp One: “The smell of toast on Sunday mornings.” I've
        carried that all the way up.
  You:  Thank you for drying my socks. For the socks, and for everything after
        the socks.
  Ines: My mother keeps a lemon tree in the bath all winter. Green leaves,
        white tiles. I could smell it in the tent. I saw one set, from High
        Camp, and you laughed.
  You:  As you said at Base Camp: “Take in the rope! Reel me in like one of my
        father's sardines.” Like the day you held me a yard above the grass.
        Like when the ladder went, and I didn't. Like just now, when one word
        was enough.
  Ines: As you said at Camp One: “Pass the tea please.” I haven't forgotten
        High Camp.
  You:  Love. [Only you know what this meant.]
  Ines: I don't know that one. I wish we'd had time for it.
  You:  Big black clouds behind you! Like the night we got the last peg in.
        Like behind that rock, with your shoulder against mine.
  Ines: I need to stop and count my toes. All ten, so far. Twenty steps from
        the top, and nobody went ahead.
