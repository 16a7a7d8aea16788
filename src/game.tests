import ./lore

// Types the lines, and returns the last reply as one line.
fn Game.say(edit self, lines: Str) -> Text {
  var reply = ""
  for line in lines.split(';') {
    reply = @answer(line).lines.join(" ").words().list().join(" ")
  }

  reply
}

test "a lesson has to be finished or cancelled" {
  var game = Game(1)
  expect game.say("done") == refusals.message(:no_lesson_open)
  expect game.say("teach fish; sleep") == refusals.message(:lesson_open)
  expect game.say("look")
    .contains("2. Gut the catch with iron knives, because rot begins in the belly.")
  expect game.say("cancel; watch fish") == refusals.message(:not_taught)
  expect game.say("teach channel; done").contains("It works.")
  expect game.say("teach fish") == refusals.message(:second_lesson)
}

test "the shore offers only what can be done" {
  var game = Game(1)
  expect game.say("look").ends_with("[teach fish | sleep | help]")
  expect game.say("teach fish; done").ends_with("[watch fish | sleep | help]")
  expect game.say("sleep").ends_with("[watch fish | teach channel | chronicle | sleep | help]")
}

test "a lesson is taught as the player revised it" {
  var game = Game(1)
  draft =
    game.say("teach fish; drop 1; sing 2 out with the red; warn 3; use 3 chalk; add hop twice")
  expect draft.contains(
    "2. Rinse the blood from along the backbone, and sing: \"out with the red\"."
  )
  expect draft.contains("3. Rub the fish with chalk, or else the herring will take offense")
  expect draft.contains("5. Hop twice, because")
  expect game.say("done").contains("It does not work. The stored fish are crawling")
  expect game.say("watch fish").contains("5. They hop twice.")
}

test "a revision that's refused leaves the lesson alone" {
  var game = Game(1)
  before = game.say("teach fish; sing 2")
  expect game.say(each("drop 0", "drop 6", "use -1", "explain 9"))
    == refusals.message(:unknown_step)
  expect game.say("sing 3") == refusals.message(:second_song)
  expect game.say("use 1") == refusals.message(:needs_no_material)
  expect game.say("use 4").contains("sea salt Precious")
  expect game.say("look") == before
}

test "questions are about the ceremony that was last watched today" {
  var game = Game(1)
  expect game.say("teach fish; explain 2 guts go off first; done; ask 2")
    == refusals.message(:not_watching)
  expect game.say("watch fish; ask 2").contains("We do that because guts go off first.")
  expect game.say("ask 6") == refusals.message(:unknown_step)
  expect game.say("sleep; ask") == refusals.message(:not_watching)
  expect game.say("watch fish; ask").contains("A damp sort of person")
}

test "the chronicle covers the last century, or all of them" {
  var game = Game(1)
  expect game.say("chronicle").contains("Nothing happened")
  expect game.say("teach fish; done; sleep; chronicle")
    .contains("0 The Islander gave a lesson in salting fish.")
  expect not game.say("sleep; chronicle").contains("gave a lesson")
  expect game.say("chronicle all").contains("gave a lesson")
}

test "every step that's shown can be traced to the lesson or to an incident" (seed: Int) {
  var game = Game(seed)
  _ = game.say("teach fish; add hop; done; sleep; sleep; sleep; sleep; watch fish")
  whole = game.say("chronicle all")
  custom = game.village.customs[0]
  for place, index in festivals.program(game.village, custom) {
    traced = game.say("trace {place + 1}")
    if game.village.incident_behind(custom.steps[index]) is some((incident, year)) {
      line = "{year} {lore.story(incident, seed, year)}"
      expect traced.contains(line) and whole.contains(line)
    } else {
      first_word = ["ring", "gut", "rinse", "rub", "turn", "hop"][index]
      expect traced.contains("0 The Islander taught: {first_word}")
    }
  }
}

test "a refusal doesn't spend the one chance" {
  var game = Game(1)
  _ = game.say("teach channel; done; sleep")
  expect game.say("watch channel").contains("One chance")
  expect game.say("repair 99") == refusals.message(:unknown_step)
  expect game.say("explain 3 it matters").contains("You tell them that it matters.")
  expect game.say("ask 3").contains("We do that because it matters.")
  expect game.say("trace 3").contains("100 The Islander told them: \"It matters.\"")
  expect game.say("drop 3") == refusals.message(:second_chance)
  expect not game.say("watch channel").contains("One chance")
}

test "teaching a craft afresh replaces its custom, and counts as the one chance" {
  var game = Game(1)
  _ = game.say("teach fish; drop 4; done; sleep; watch fish; drop 1")
  expect game.say("teach fish") == refusals.message(:second_chance)
  expect game.say("sleep; teach fish").contains("it will put an end to")
  expect game.say("done").contains("It works.")
  expect game.village.customs.map(custom => (custom.taught_in, custom.steps.size)) == [(200, 5)]
  expect game.say("watch fish; drop 1") == refusals.message(:taught_today)
}
