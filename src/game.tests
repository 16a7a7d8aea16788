// Types the lines, and returns the last reply as one line.
fn Game.say(edit self, lines: Str) -> Text {
  var reply = ""
  for line in lines.split(';') {
    reply = @answer(line).lines.join(" ").words().list().join(" ")
  }

  reply
}

test "a lesson has to be finished or cancelled" {
  var game = Game(1)
  expect game.say("done") == refusals.message(:no_lesson_open)
  expect game.say("teach fish; sleep") == refusals.message(:lesson_open)
  expect game.say("look")
    .contains("2. Gut the catch with iron knives, because rot begins in the belly.")
  expect game.say("cancel; watch fish") == refusals.message(:not_taught)
  expect game.say("teach channel; done").contains("It works.")
  expect game.say("teach fish") == refusals.message(:second_lesson)
}

test "the shore offers only what can be done" {
  var game = Game(1)
  expect game.say("look").ends_with("[teach fish | sleep | help]")
  expect game.say("teach fish; done").ends_with("[watch fish | sleep | help]")
  expect game.say("sleep").ends_with("[watch fish | teach channel | sleep | help]")
}
