// A long sleep passes the same centuries as plain ones would, and has no visits in it.
import ./helpers { Player }
import ./refusals
import ./village

test "a long sleep has one arrival, and the chronicle has all that was slept through" {
  var player = Player(11)
  expect player.say("teach fish; sing 3 out with the red; done; sleep 3").starts_with(
    "You row home, and the sea closes over your roof. THE YEAR 300 The island rises, streaming. You count 27 chimneys in Gullmouth, up from 12. You can watch: fish The Night of Bells."
  )

  watched = player.say("watch fish")
  expect watched.contains("You taught it 300 years ago")
  expect watched.contains("7. They duck a stranger in the harbor. It does not work.")

  heard = player.say("chronicle")
  expect heard.contains("reads: 0 The Islander gave a lesson in salting fish. 14 A storm broke")
  expect heard.ends_with("297 The custom of salting fish ceased to do any good.")
}

test "the chimneys and the chronicle go by the last visit, however long ago it was" {
  var player = Player(10)
  expect player.say("teach well; done; sleep 1").contains("13 chimneys in Ternhaven, up from 12.")
  expect player.say("sleep 2").contains("24 chimneys in Ternhaven, up from 13.")
  expect player.say("chronicle").contains("and reads: 108 A goose")
  expect player.say("sleep").contains("20 chimneys in Ternhaven, down from 24.")
  expect player.say("chronicle").contains("and reads: 302 Jet beads")
  expect player.say("chronicle all").contains("and reads: 0 The Islander gave a lesson")
}

test "a sleep that's refused changes nothing, and leaves a watch or a lesson open" {
  var player = Player(20)
  _ = player.say("teach grain; done; sleep; watch grain")
  journal = copy player.journal()
  line = "sleep " + each("0", "101", "-1", "soon", "2 3")
  how_many = "How many centuries? Give a number from 1 to 100."
  expect player.say(line) == how_many
  expect player.say("trace 1").contains("73 Isaut One-Oar would not let a cousin go in first.")

  draft = player.say("teach fish")
  expect player.say("sleep 3") == refusals.message(:lesson_open) and player.say(line) == how_many
  expect player.say("look") == draft
    and player.journal() == journal
    and player.village().year == 100
}

test "a long sleep ends a watch, and brings just one lesson and one chance" {
  var player = Player(32)
  expect player.say("sleep 100").contains("THE YEAR 10,000")
  expect player.say("chronicle").contains("Nothing happened")
  expect player.say("teach beacon; done; teach fish") == refusals.message(:second_lesson)
  expect player.say("watch beacon; sleep 5").contains("THE YEAR 10,500")
  expect player.say("repair 2") == refusals.message(:not_watching)
  expect player.say("watch beacon; repair 2").contains("show them how to bar every shutter")
  expect player.say("repair 3") == refusals.message(:second_chance)
  expect player.say("teach fish; done").contains("It works.")
  expect player.say("teach well") == refusals.message(:second_lesson)
}

test "a player who sleeps once hears the same history as one who comes up each century" (
  seed: Int,
  centuries: village.Centuries,
) {
  var at_once = Player(seed)
  _ = at_once.say("teach fish; done; sleep; teach well; done; watch fish; explain 2")
  var one_by_one = copy at_once
  _ = at_once.say("sleep {centuries}")
  _ = one_by_one.say("sleep;".repeat(centuries))
  expect at_once.say("chronicle all") == one_by_one.say("chronicle all")

  // A century later, nothing tells them apart.
  expect at_once.say("teach grain; done; sleep") == one_by_one.say("teach grain; done; sleep")
  expect at_once.village().customs == one_by_one.village().customs
  expect at_once.say("chronicle") == one_by_one.say("chronicle")
}
