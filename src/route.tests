import ./phrase { Phrase }
import ./request { Action, serves }

test "the route only goes up" {
  expect scenes[0].stage == :base_camp and scenes.last() == summit
  expect scenes.map(scene => Int(scene.stage)).is_sorted()
}

test "each call is first needed where there's breath to say it, and to ask about it" {
  call = each(Call.all)
  first = scenes.first_where(scene => scene.task is :need(needed, _) and needed == call) else return
  expect Phrase(call.plain).size() <= first.stage.allowance
  expect Phrase(call.question).size() <= first.stage.allowance
}

test "she has the breath for her questions about home" {
  for scene in scenes {
    if scene.task is :home(question) { expect Phrase(question).size() <= scene.stage.allowance }
  }
}

test "exactly one action serves each of her requests" {
  for scene in scenes {
    if scene.task is :request(meaning, _) {
      expect Action.all.count(action => serves(action, meaning)) == 1
    }
  }
}
