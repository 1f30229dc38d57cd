import ./negation { is_hedged }

test "each call's plain sentence and question name that call alone" {
  call = each(Call.all)
  expect Phrase(call.plain).is_sentence()
  expect calls_in(Phrase(call.plain)) == [call]
  expect calls_in(Phrase(call.question)).all(named => named == call)
}

test "a call can be put in many ways" {
  expect calls_in(Phrase("Could you pay out a bit more?")) == [:slack]
  expect calls_in(Phrase("Hold me, I'm going to fall")) == [:tight]
  expect calls_in(Phrase("Those clouds look nasty to me")) == [:storm]
  expect calls_in(Phrase("Thanks for all of this")) == [:glad]
  expect calls_in(Phrase("What's the weather going to be like?")) == [:forecast]
  expect calls_in(Phrase("Bad weather on the way")) == [:storm]
  expect calls_in(Phrase("Take in the slack")) == [:slack, :tight]
  expect calls_in(Phrase("An interesting restaurant")).is_empty()
}

test "home and hedges are noticed" {
  expect mentions_home(Phrase("My daughter's cello is out of tune"))
  expect not mentions_home(Phrase("Give me some slack"))
  expect is_hedged(Phrase(each("The rope is too tight", "Don’t pull", "dont pull")))
  expect not is_hedged(Phrase("Keep the knot tight"))
}
