// A repair never brings back or keeps up a harm.
import ./acts { Scale }
import ./crafts { Incident }
import ./helpers { Player }
import ./refusals
import ./steps { Manner, Reason, Remedy }
import ./village { after_incident }

// The fish in the sea, the stones, the goat, the blessed water, the torches and the Holy Rag.
const harmful: List<Incident> = [:lost_boat, :drowning, :dry_summer, :priest, :wedding, :relic]

test "an incident's step can be repaired just if it has slipped and does no harm" {
  incident = each(Incident.all)
  scale = each(Scale.all)
  var village = after_incident(incident, scale)
  var answer = "accepted"
  village.tend(0, 5, :repair) catch refusal { answer = refusals.message(refusal) }

  expect answer == match (harmful.has(incident), scale) {
    (true, :lost) => "That step did nothing but harm, and is better left lost."
    (true, _) =>
      "That step does harm, and a repair would not cure it. Type drop and its number to stop it."
    (false, :plain) => "That step has not slipped, so there is nothing to repair."
    (false, _) => "accepted"
  }

  expect (village.customs[0].tended_in == 100) == (answer == "accepted")
}

test "any other remedy can be given to a harmful step that's performed, and spends the chance" {
  var village = after_incident(each(harmful), each(Scale.all.filter(scale => scale != :lost)))
  reason = Reason { manner: each(Manner.all), words: "it fouls things" }
  village.tend(0, 5, each(Remedy.drop, :tell(reason)))
  expect village.tend(0, 5, :repair) fails :second_chance
}

// A game in which the player is watching them lower a goat into the well, and that step's number.
fn watching_the_goat() -> (Player, Int) {
  for seed in 0..1000 {
    var player = Player(seed)
    watched = player.say("teach well; done; sleep; watch well")
    for number in 1..=9 {
      if watched.contains("{number}. They lower a goat into the well.") { return (player, number) }
    }
  }

  panic("some village takes to it")
}

test "nobody vouches for a harmful step" {
  (found, number) = watching_the_goat()
  var player = copy found
  if each(true, false) {
    expect not player.say("explain {number}; ask {number}").contains("We do that because")
  } else {
    refused = player.say("repair {number}")
    expect refused == refusals.message(:still_harmful) and not refused.contains("should be")
  }
}

const does_harm =
  "That step does harm, and a repair would not cure it. Type drop and its number to stop it."

test "a repair doesn't put the goat back in the well, or spend the chance" {
  var player = Player(85)
  expect player.say("teach well; done; sleep; sleep; watch well")
    .contains("9. (They no longer lower a goat into the well.)")
  expect player.say("repair 9") == "That step did nothing but harm, and is better left lost."

  repaired = player.say("repair 6")
  expect repaired.contains("show them how to drive the animals") and repaired.contains("It works.")
}

test "a repair of the goat that's still lowered leaves the chance to stop it" {
  var player = Player(24)
  watched = player.say("teach well; done; sleep; watch well")
  expect watched.contains("7. They lower a garlanded goat") and watched.contains("smells of goat")
  expect player.say("repair 7") == does_harm

  dropped = player.say("drop 7")
  expect dropped.contains("never again to lower a goat") and not dropped.contains("smells of goat")
}

test "a harm at its plain size is called a harm, until the chance is spent" {
  var player = Player(6)
  expect player.say("teach channel; done; sleep; watch channel")
    .contains("6. They drop a stone in the channel for each of the dead.")
  expect player.say("repair 6") == does_harm
  expect player.say("drop 6").contains("It works.")
  expect player.say("repair 6") == refusals.message(:second_chance)
}
