import ./helpers { Player }
import ./refusals

test "the shore offers only what can be done" {
  var player = Player(1)
  expect player.say("look").ends_with("[teach fish | sleep | help]")
  expect player.say("teach fish; done").ends_with("[watch fish | sleep | help]")
  expect player.say("sleep").ends_with("[watch fish | teach channel | chronicle | sleep | help]")
}

test "the chimneys are counted on each arrival" {
  var player = Player(2)
  expect player.say("sleep").contains("12 chimneys")
    and player.say("sleep").contains("just as before")

  grown = player.say("teach fish; sing 3; warn 5; done; sleep")
  households = player.village().households
  expect grown.contains("{households} chimneys") and grown.contains("up from 12")
  expect player.say("teach fish; drop 2; done; sleep").contains("down from {households}")
}

test "help can be had anywhere, and a lesson's commands can't" {
  var player = Player(1)
  help = player.say("help")
  expect help.contains(
    "chronicle [all] Hear what happened since your last visit, or the whole history. sleep [N] Go under for a hundred years, or for N centuries. save"
  )
  expect help.contains("teach CRAFT") and player.say("teach fish; ?") == help
  expect player.say("done; sleep; watch fish; " + each("use 4", "use 4 chalk", "add hop", "done"))
    == refusals.message(:no_lesson_open)
}
