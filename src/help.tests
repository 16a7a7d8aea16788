import ./helpers { Player }
import ./refusals

test "help can be had anywhere, and a lesson's commands can't" {
  var player = Player(1)
  help = player.say("help")
  expect help.contains(
    "chronicle [all] Hear what happened since your last visit, or the whole history. sleep [N] Go under for a hundred years, or for N centuries. save"
  )
  expect help.contains("teach CRAFT") and player.say("teach fish; ?") == help
  expect player.say("done; sleep; watch fish; " + each("use 4", "use 4 chalk", "add hop", "done"))
    == refusals.message(:no_lesson_open)
}

test "help has save above quit" {
  var player = Player(1)
  expect player.say("help").contains(
    "save [FILE] Keep this game in a file from now on. Come back to it with --resume FILE. quit End"
  )
}
