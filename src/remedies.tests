// The one chance with each ceremony, and what a remedy does with it.
import ./acts { Act }
import ./customs { Custom }
import ./helpers { Player }
import ./lessons { Lesson }
import ./materials { Supplies }
import ./refusals
import ./steps { Reason, Remedy }
import ./village { Village }

// Fish taught with chalk, a century on. The warning keeps anyone from learning better.
fn with_chalked_fish(seed: Int) -> Village {
  var village = Village(seed), lesson = Lesson(:fish, village.supplies)
  lesson.choose_material(3, :chalk, village.supplies)
  lesson.give_reason(3, :warning, "")
  village.teach(lesson)
  village.pass_century()
  village
}

test "a repair works at once and leaves the belief, and an explanation does the opposite" (
  seed: Int,
) {
  var repaired = with_chalked_fish(seed), explained = with_chalked_fish(seed)
  before = copy repaired.customs[0].steps[3]
  repaired.tend(0, 3, :repair)
  expect repaired.customs[0].steps[3].act.takes_effect()
  expect repaired.customs[0].steps[3].belief == before.belief

  remedy = Remedy.tell(Reason { manner: :explanation, words: "salt dries it" })
  if before.act.is_performed() {
    explained.tend(0, 3, remedy)
    expect explained.customs[0].steps[3].act == before.act
    expect explained.customs[0].steps[3].is_understood()
  }
}

test "there is one chance for each ceremony on each visit" {
  var village = with_chalked_fish(1)
  village.teach(Lesson(:channel, village.supplies))
  expect village.tend(1, 0, :drop) fails :taught_today
  village.tend(0, 0, :drop)
  expect village.tend(0, 3, :repair) fails :second_chance

  village.pass_century()
  expect village.tend(0, 0, :drop) fails :not_performed
  expect village.tend(0, 0, :tell(Reason { manner: :song, words: "ding" })) fails :not_performed
  village.tend(0, 0, :repair)
  village.tend(1, 0, :drop)
}

test "a ceremony has room for one song, however it's told" {
  var village = with_chalked_fish(1), custom = copy village.customs[0]
  song = Reason { manner: :song, words: "hey ho" }
  custom.steps[0].belief = :told(song)
  expect custom.refusal_of(:tell(song), 1, 100) == :second_song
  expect custom.refusal_of(:tell(song), 0, 100) is none
  custom.steps[1].act = Act { action: :gut, material: :flint }
  expect custom.refusal_of(:repair, 1, 100) == :nothing_to_repair
}

test "a ceremony has room for one warning" {
  var lesson = Lesson(:fish, Supplies())
  lesson.give_reason(3, :warning, "")
  custom = Custom(lesson, 0, 0)
  warning = Remedy.tell(Reason { manner: :warning, words: "the crabs will come" })
  expect custom.refusal_of(warning, 1, 100) == :second_warning
  expect custom.refusal_of(warning, 3, 100) is none
}

test "a refusal doesn't spend the one chance" {
  var player = Player(1)
  _ = player.say("teach channel; done; sleep")
  expect player.say("watch channel").contains("One chance")
  expect player.say("repair 99") == refusals.message(:unknown_step)
  expect player.say("explain 3 it matters").contains("You tell them that it matters.")
  expect player.say("ask 3").contains("We do that because it matters.")
  expect player.say("trace 3").contains("100 The Islander told them: \"It matters.\"")
  expect player.say("drop 3") == refusals.message(:second_chance)
  expect not player.say("watch channel").contains("One chance")
}

test "a remedy lands on the step with that number, and the numbers hold for the rest of the day" {
  var player = Player(each(0..8))
  _ = player.say("teach fish; done" + "; sleep".repeat(6) + "; watch fish")
  before = copy player.village().customs[0]
  shown = player.listed_steps(0)
  verb = each("repair", "explain", "drop")
  for place, index in shown {
    var played = copy player
    _ = played.say("{verb} {place + 1}")
    after = played.village().customs[0]
    expect played.listed_steps(0) == shown

    act = before.steps[index].act
    is_allowed = if verb == "repair" {
      act.action.effect is not :spoils(_) and (act.scale != :plain or not act.has_fit_material())
    } else {
      act.scale != :lost
    }

    expect (after.steps[index] != before.steps[index]) == is_allowed
  }
}

test "a repair doesn't change what the ceremony is called that day" {
  var player = Player(2)
  watched = player.say("teach fish; sing 3 out with the red; warn 5; done; sleep; watch fish")
  expect watched.starts_with("THE WEDDING OF THE HERRING")
    and watched.contains("hill of powdered pearl")
  expect player.say("repair 4").contains("It works.")
  expect player.say("watch fish").starts_with("THE WEDDING OF THE HERRING")
}

test "the chance outlasts a cancelled lesson, refusals and questions" {
  var player = Player(2)
  expect player.say("teach fish; sing 3 out with the red; warn 5; done; sleep; teach fish; use 4")
    == "What would do the job: sea salt There is none to be had this century. kelp ash Humble: it never runs out, but impresses nobody."
  expect player.say("use 4 salt") == refusals.message(:scarce_material)
  expect player.say("cancel; watch fish; repair 1") == refusals.message(:nothing_to_repair)
  expect player.say("sing 2") == refusals.message(:second_song)
  expect player.say("warn 2") == refusals.message(:second_warning)
  expect player.say("use 4") == refusals.message(:no_lesson_open)
  expect player.say("watch fsh") == refusals.message(:unknown_craft)
  expect player.say("ask 4") == refusals.message(:not_watching)
  expect player.say("watch fish; ask 3").contains("It is all in the song: 'out with the red'.")
  expect player.say("ask 4").contains("We use powdered pearl. It looks the part")
  expect player.say("drop 1").starts_with("You tell them never again to ring a bell")
  expect player.say("trace 1").ends_with("100 The Islander told them to stop.")
}

test "only a repair brings back a lost art" {
  var player = Player(41)
  expect player.say("teach fish; drop 1; drop 1; drop 2; drop 2; done; sleep 3; watch fish")
    .starts_with(
      "THE LOST ART OF SALTING FISH You taught it 300 years ago, as salting fish. Tilde the Elder still has the title of keeper, but no duties. 1. (They no longer rinse"
    )
  expect player.say("ask 1").contains("That is no part of it. I think I would know.")
  expect player.say("trace 1").ends_with("277 It was left out, and nobody noticed.")
  expect player.say("explain 1") == refusals.message(:not_performed)
  expect player.say("repair 1").contains("show them how to rinse the blood")
}
