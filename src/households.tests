import ./helpers { taught }
import ./lessons { Lesson }
import ./village { Village }

test "an untaught village stays small, and a working custom makes it grow" {
  var untaught = Village(1), village = taught(:fish, each(0..20))
  untaught.pass_century()
  village.pass_century()
  expect untaught.households == 12
  if village.customs[0].good_years == 100 { expect 30 <= village.households <= 32 }
}

test "a custom that can't work feeds nobody" (seed: Int) {
  var village = Village(seed), lesson = Lesson(:fish, village.supplies)
  _ = lesson.steps.remove(1)  // No incident ever leads anyone to gut a fish.
  village.teach(lesson)
  for _ in 0..3 {
    village.pass_century()
    expect village.households == 12 and village.customs[0].good_years == 0
  }
}

// Where that many households end up, while the customs stay as they are.
fn settled(households: Int, customs: [Custom]) -> Int {
  var count = households
  for _ in 0..20 { count = after_a_decade(count, customs) }
  count
}

test "the village settles at 12 households, and 20 for each custom that works" {
  var customs = taught(:fish, 1).customs
  expect after_a_decade(12, customs) == 17 and settled(17, customs) == 32

  customs += taught(:well, 1).customs
  expect settled(32, customs) == 52

  customs[0].steps[1].act.scale = :lost
  expect settled(52, customs) == 32
}
