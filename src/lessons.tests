test "a lesson starts with the true reasons, and with what can be had" {
  var supplies = Supplies()
  supplies.run_out(:salt)
  lesson = Lesson(:fish, supplies)
  expect lesson.steps.map(step => step.material) == [none, :iron, none, :kelp_ash, none]
  expect lesson.steps[1].reason == Reason { manner: :explanation, words: "rot begins in the belly" }
}

test "a lesson has room for one song and one warning" {
  var lesson = Lesson(:fish, Supplies())
  lesson.give_reason(2, :song, "")
  lesson.give_reason(2, :song, "out with the red")
  lesson.give_reason(3, :warning, "")
  expect lesson.give_reason(4, :song, "") fails :second_song
  expect lesson.give_reason(4, :warning, "") fails :second_warning
  expect lesson.steps[2].reason.words == "out with the red"
  expect lesson.steps[4].reason.manner == :explanation

  lesson.give_reason(2, :explanation, "")
  lesson.give_reason(4, :song, "")
}

test "a material has to be at hand, and the step has to take one" {
  var supplies = Supplies(), lesson = Lesson(:fish, Supplies())
  supplies.run_out(:pearl)
  expect lesson.choose_material(3, :pearl, supplies) fails :scarce_material
  expect lesson.choose_material(2, :chalk, supplies) fails :needs_no_material
  lesson.choose_material(3, :chalk, supplies)
  expect lesson.steps[3].material == :chalk
}

test "every form of an action names its material, if it has one" {
  action = each(Action.all)
  words = lore.of_action(action)
  form = each(words.deed, words.gesture, words.grand, words.lavish)
  expect form.contains("%") == (action.virtue is not none or action == :invented)
}
