import ./helpers { Player, taught }

test "a lesson starts with the true reasons, and with what can be had" {
  var supplies = Supplies()
  supplies.run_out(:salt)
  lesson = Lesson(:fish, supplies)
  expect lesson.steps.map(step => step.material) == [none, :iron, none, :kelp_ash, none]
  expect lesson.steps[1].reason == Reason { manner: :explanation, words: "rot begins in the belly" }
}

test "a lesson has room for one song and one warning" {
  var lesson = Lesson(:fish, Supplies())
  lesson.give_reason(2, :song, "")
  lesson.give_reason(2, :song, "out with the red")
  lesson.give_reason(3, :warning, "")
  expect lesson.give_reason(4, :song, "") fails :second_song
  expect lesson.give_reason(4, :warning, "") fails :second_warning
  expect lesson.steps[2].reason.words == "out with the red"
  expect lesson.steps[4].reason.manner == :explanation

  lesson.give_reason(2, :explanation, "")
  lesson.give_reason(4, :song, "")
}

test "a material has to be at hand, and the step has to take one" {
  var supplies = Supplies(), lesson = Lesson(:fish, Supplies())
  supplies.run_out(:pearl)
  expect lesson.choose_material(3, :pearl, supplies) fails :scarce_material
  expect lesson.choose_material(2, :chalk, supplies) fails :needs_no_material
  lesson.choose_material(3, :chalk, supplies)
  expect lesson.steps[3].material == :chalk
}

test "every form of an action names its material, if it has one" {
  action = each(Action.all)
  words = lore.of_action(action)
  form = each(words.deed, words.gesture, words.grand, words.lavish)
  expect form.contains("%") == (action.virtue is not none or action == :invented)
}

test "a lesson has to be finished or cancelled" {
  var player = Player(1)
  expect player.say("done") == refusals.message(:no_lesson_open)
  expect player.say("teach fish; sleep") == refusals.message(:lesson_open)
  expect player.say("look")
    .contains("2. Gut the catch with iron knives, because rot begins in the belly.")
  expect player.say("cancel; watch fish") == refusals.message(:not_taught)
  expect player.say("teach channel; done").contains("It works.")
  expect player.say("teach fish") == refusals.message(:second_lesson)
}

test "a lesson is taught as the player revised it" {
  var player = Player(1)
  draft =
    player.say("teach fish; drop 1; sing 2 out with the red; warn 3; use 3 chalk; add hop twice")
  expect draft.contains(
    "2. Rinse the blood from along the backbone, and sing: \"out with the red\"."
  )
  expect draft.contains("3. Rub the fish with chalk, or else the herring will take offense")
  expect draft.contains("5. Hop twice, because")
  expect player.say("done").contains("It does not work. The stored fish are crawling")
  expect player.say("watch fish").contains("5. They hop twice.")
}

test "a lesson that's cancelled leaves no mark, and doesn't use up the day's lesson" (seed: Int) {
  var hesitant = Player(seed), decided = Player(seed)
  _ = hesitant.say("teach well; sing 1; use 3 jet; add hop; drop 2; cancel")
  expect hesitant.village().chronicle.is_empty()

  lines = "teach well; done; sleep; sleep; chronicle all"
  expect hesitant.say(lines) == decided.say(lines)
  expect hesitant.village().customs == decided.village().customs
}

test "a revision that's refused leaves the lesson alone" {
  var player = Player(1)
  before = player.say("teach fish; sing 2")
  expect player.say(each("drop 0", "drop 6", "use -1", "explain 9"))
    == refusals.message(:unknown_step)
  expect player.say("sing 3") == refusals.message(:second_song)
  expect player.say("use 1") == refusals.message(:needs_no_material)
  expect player.say("use 4").contains("sea salt Precious")
  expect player.say("look") == before
}

test "a lesson can't use what has run out" {
  var player = Player(2)
  _ = player.say("teach fish; sing 3 out with the red; warn 5; done; sleep")
  expect not player.village().supplies.has(:salt)
  expect player.say("teach fish").contains("4. Rub the fish with kelp ash")
  expect player.say("use 4").contains("sea salt There is none to be had")
  expect player.say("use 4 salt") == refusals.message(:scarce_material)
}

test "teaching a craft afresh replaces its custom, and counts as the one chance" {
  var player = Player(1)
  _ = player.say("teach fish; drop 4; done; sleep; watch fish; drop 1")
  expect player.say("teach fish") == refusals.message(:second_chance)
  expect player.say("sleep; teach fish").contains("it will put an end to")
  expect player.say("done").contains("It works.")
  expect player.village().customs.map(custom => (custom.taught_in, custom.steps.size)) == [(200, 5)]
  expect player.say("watch fish; drop 1") == refusals.message(:taught_today)
}

test "there is one lesson a visit" {
  var village = taught(:fish, 1)
  expect village.teach(Lesson(:channel, village.supplies)) fails :second_lesson
  village.pass_century()
  expect village.teach(Lesson { craft: :channel, steps: [] }) fails :empty_lesson
  village.teach(Lesson(:channel, village.supplies))
  expect village.customs.map(custom => custom.taught_in) == [0, 100]
}

test "a lesson can be emptied a step at a time, but is only taught once it has a step" {
  var player = Player(1)
  expect player.say("dance") == refusals.message(:unknown_command)
  expect player.say("teach") == refusals.message(:unknown_craft)
  expect player.say("watch fish") == refusals.message(:not_taught)
  expect player.say("teach fish; sing 2; sing 3") == refusals.message(:second_song)
  expect player.say("warn 4; warn 5") == refusals.message(:second_warning)
  expect player.say("use 1") == refusals.message(:needs_no_material)
  expect player.say("use 4 bog") == refusals.message(:unknown_material)
  expect player.say("add ...") == refusals.message(:no_words)
  expect player.say(each("drop 9", "drop 3?")) == refusals.message(:unknown_step)

  expect player.say("drop 1.").starts_with("A LESSON IN SALTING FISH 1. Gut the catch")
  expect player.say("drop 1; drop 1; drop 1; drop 1; done") == refusals.message(:empty_lesson)
  expect player.say("add Morris dance on the quay; done; watch fish")
    .contains("1. They morris dance on the quay. It does not work.")
  expect player.say("repair 1") == refusals.message(:taught_today)
}
