import ./acts { Act }
import ./crafts { Action }
import ./helpers { Player, taught }
import ./steps { Belief, Manner }

test "the keeper gives the belief, whether or not it's true" {
  village = taught(:fish, 1, centuries: 1)
  var step = copy village.customs[0].steps[3]
  step.act.scale = :plain
  step.belief = :myth
  expect belief(village, step).contains("marry the winter")
  step.belief = :legend(:comet)
  expect belief(village, step).contains("the comet will know us")
  step.belief = :told(Reason { manner: :warning, words: "the crabs will come" })
  expect belief(village, step).contains("or else the crabs will come.")
}

test "the helper says what can be seen, whatever is believed" (belief: Belief) {
  var step = Step { act: Act { action: :salt, material: :chalk }, origin: :lesson(0, 3), belief }
  expect observation(step).contains("We use chalk.")
  step.act = Act { action: :return_to_sea, material: none }
  expect observation(step).contains("until we get to that part")
  step.act = Act { action: :gut, material: :flint }
  expect observation(step).contains("Nobody needs telling")
}

test "a keeper means to give a step up just if the harm in it is understood" {
  village = taught(:fish, 1, centuries: 1)
  action = each(Action.all)
  manner = each(Manner.all)
  reason = Reason { manner, words: "it matters" }
  step = Step { act: Act { action, material: none }, origin: :lesson(0, 0), belief: :told(reason) }
  said = belief(village, step)
  expect said.contains("it matters")
  expect said.contains("give it up") == (action.effect is :spoils(_) and manner != :warning)
}

test "the keeper and the farewell say whether a custom really works" {
  var player = Player(each(0..10))
  _ = player.say("teach fish; done; sleep; sleep; watch fish")
  custom = copy player.village().customs[0]
  expect player.say("ask").contains("you can see for yourself that it works") == custom.works()

  today = if custom.works() { "It works today" } else { "It does not work today" }
  expect player.say("quit").contains("for {custom.good_years} of its 200 years. {today}.")
}

test "the Islander is remembered differently in each century, until the last tales go round again" {
  var player = Player(7)
  expect player.say("teach well; done; watch well; ask").contains("not an hour ago")

  portraits: List<Text> = [
    "A damp sort of person",
    "walking over the water with a lamp",
    "given by the Three Islanders",
    "stole it from the Sea",
    "there never was an Islander",
    "We taught it to the Islander",
    "given by the Three Islanders",
    "stole it from the Sea",
  ]
  for portrait in portraits {
    expect player.say("sleep; watch well; ask").contains(portrait)
  }
}
