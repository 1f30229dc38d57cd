test "either speaker can use the whole allowance, and no more" {
  stage = each(Stage.all)
  speaker = each(Speaker.all)
  var script = Script()
  script.climb_to(stage)
  _ = script.take_lines()

  expect not script.say(speaker, Phrase("rope ".repeat(stage.allowance + 1)))
  expect script.lines.is_empty()
  expect script.say(speaker, Phrase("rope ".repeat(stage.allowance)))
  expect script.lines.size == 1
}

test "each stage is announced once, with its allowance" {
  var script = Script()
  script.climb_to(:base_camp)
  script.climb_to(:summit)
  expect script.take_lines().map(line => line.text()) == [
    "\n== BASE CAMP, 4,200 m: breath for 14 words ==",
    "\n== THE SUMMIT, 7,985 m: breath for 1 word ==",
  ]
}

test "long speech wraps beside the speaker's name" {
  expect Speaker.partner.saying("avalanche ".repeat(8))
    == "  Ines: {"avalanche ".repeat(6)}avalanche\n        avalanche"
}

test "a paragraph is wrapped afresh, wherever its source was broken" {
  expect Line.story("Halfway\nup").text() == "\nHalfway up"
}

test "speech is printed with just its own words, however it wraps" (pieces: List<Text>) {
  phrase = Phrase(pieces.join(" ").repeat(each(1, 12)))
  printed = Speaker.partner.saying(phrase.text)
  expect printed.words().list() == "Ines: {phrase.text}".words().list()
  expect Phrase(printed).size() == phrase.size() + 1
}
