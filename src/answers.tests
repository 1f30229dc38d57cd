test "only a plain yes is a yes" {
  expect answer_in(Phrase(each("Yes!", "y", "yes, that's what I meant", "OK"))) == :yes
  expect answer_in(Phrase(each("No.", "nope", "no, the other"))) == :no
  expect answer_in(Phrase(each("", "yes but not now", "right hand", "No, I need a rest"))) is none
}

test "a yes that goes on to take itself back isn't one" {
  expect answer_in(Phrase(each("yeah, nah", "yes, you misheard", "yes but tighter"))) != :yes
  expect answer_in(Phrase("yes, I meant slack")) == :yes
}

test "a denial that names nothing else is a no" {
  line = each("That's not what I meant", "No, I didn't mean that", "not quite", "Never mind")
  expect answer_in(Phrase(line)) == :no
  expect answer_in(Phrase(each("don't let go", "not the rope", "never"))) is none
}

test "a denial or a correction objects to a reading, unless it only shortens the same line" {
  earlier = Phrase("My brother never calls")
  reading: Meaning = :memory(earlier.text)
  is_waiting = each(false, true)
  for line in [
    "no", "No, I need a rest", "not the rope", "I meant my sister", "you misunderstood",
  ] {
    expect objects_to(Phrase(line), earlier, reading, is_waiting)
  }

  for line in ["yes", "That's what I meant", "never calls", "Keep the knot tight", "banana"] {
    expect not objects_to(Phrase(line), earlier, reading, is_waiting)
  }
}

test "a shortening doesn't object, even if it begins with 'not' or has a word of correction" {
  earlier = Phrase("My dog is not mean, just wrong")
  line = Phrase(each("not my dog", "dog not mean", "dog wrong"))
  expect not objects_to(line, earlier, :memory(earlier.text), is_waiting: each(false, true))
}

test "a shortening that sounds like a no objects, unless the line is waiting to stand" {
  earlier = Phrase("No one waters my plants")
  is_waiting = each(false, true)
  expect objects_to(Phrase("no one waters"), earlier, :memory(earlier.text), is_waiting)
    != is_waiting
  for line in ["no one", "no, one waters", "no plants, one"] {
    expect objects_to(Phrase(line), earlier, :memory(earlier.text), is_waiting)
  }
}

test "an objection that she took for a memory is still one when it's said again" {
  line = Phrase("I meant the other one")
  expect objects_to(line, line, :memory(line.text), is_waiting: each(false, true))
}

test "an opening no is left out if a comma, a period or an exclamation mark sets it off" {
  opening =
    each("no, ", "Nope.", "NAH! ", "no , ", "...no... ", "No!? ", "no, /", "No, no! ", "no no, ")
  for rest in ["slack", "no slack!", "“Rex” is my dog", "Émile, no, Zoë", "nope!"] {
    expect without_opening_no(Phrase("{opening}{rest}")).text == rest
  }
}

test "any other no is part of the line" {
  line = Phrase(
    each(
      "no slack",
      "no - slack",
      "no? slack",
      "No one, ever",
      "...no slack",
      "Oh no, rain",
      "not, slack",
      "wrong, slack",
      "N. Ireland",
      "No!",
      "",
    )
  )
  expect without_opening_no(line) == line
}
