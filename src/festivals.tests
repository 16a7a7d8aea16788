import ./acts
import ./helpers { Player, taught, text_of }
import ./lessons { Lesson }
import ./steps { Reason, Remedy }

// What's seen if all of the custom's steps are listed.
fn watched(village: Village, custom: Custom) -> Text {
  var page = Page()
  watch(edit page, village, custom, List.filled_by(custom.steps.size, index => index))
  text_of(page)
}

test "on the first day it's just a routine" {
  var village = Village(1), lesson = Lesson(:fish, village.supplies)
  lesson.invent("bow 100% to the gulls")
  village.teach(lesson)
  text = watched(village, village.customs[0])
  expect text.starts_with("SALTING FISH")
  expect text.contains("4. They rub the fish with sea salt.")
  expect text.contains("6. They bow 100% to the gulls. It works.")
}

test "a ceremony shows each step as it's now done, and what goes wrong" {
  var village = taught(:fish, 1), custom = copy village.customs[0]
  village.pass_century()
  custom.steps[1].act.scale = :skimped
  custom.steps[2].act.scale = :lost
  custom.steps[3].act.scale = :lavish
  custom.steps[3].act.material = :chalk
  custom.steps[4].act.scale = :gesture
  custom.rename()

  text = watched(village, custom)
  expect text.starts_with(
    "THE WEDDING OF THE HERRING You taught it 100 years ago, as salting fish."
  )
  expect text.contains("2. Hurriedly, with nobody watching, they gut the catch with iron knives.")
  expect text.contains("3. (They no longer rinse")
  expect text.contains("4. They bury the whole catch in a hill of chalk")
  expect text.contains("5. They turn around once beside the racks")
  expect text.contains("It does not work. The stored fish go black")
  expect text.contains("crawling") and text.contains("mold") and not text.contains("burst")
}

test "a ceremony with nothing left is a lost art" {
  var village = taught(:fish, 1), custom = copy village.customs[0]
  village.pass_century()
  for edit step in custom.steps { step.act.scale = :lost }
  custom.rename()
  expect ceremony_name(village, custom) == "the lost art of salting fish"
}

test "a forgotten reason lives on as the chant at a grand step" {
  var step = copy taught(:fish, 1).customs[0].steps[1]
  reason = Reason { manner: :song, words: "rot begins in the belly" }
  step.belief = :told(reason)
  expect utterance(step, 0) == "They sing: \"Rot begins in the belly.\""

  step.record(40, :forgot(reason))
  step.belief = :habit
  expect utterance(step, 100) is none
  step.act.scale = :grand
  expect utterance(step, 100) == "The crowd chants: \"Rot begins, the belly!\""
  expect utterance(step, 200) == "The crowd chants: \"Rotabeg, theabel!\""
}

test "the crowd doesn't chant a reason that a newer one has replaced" {
  village = taught(:fish, 1)
  var step = copy village.customs[0].steps[0]
  step.record(40, :forgot(Reason { manner: :explanation, words: "older words" }))
  step.apply(:tell(Reason { manner: :song, words: "newer words" }), 100, village.supplies)
  step.apply(:drop, 200, village.supplies)
  step.apply(:repair, 300, village.supplies)
  step.act.scale = :grand
  expect utterance(step, 400) is none
}

test "each scale has its own words" {
  village = taught(:fish, 1)
  var step = copy village.customs[0].steps[0]
  tellings: List<(acts.Scale, Text)> = [
    (:lost, "(They no longer ring a bell as"),
    (:gesture, "They click their tongues"),
    (:skimped, "Hurriedly, with nobody watching, they ring a bell as"),
    (:plain, "They ring a bell as"),
    (:grand, "They ring a bell for each boat"),
    (:lavish, "They ring ninety bells"),
  ]
  (scale, words) = each(tellings)
  step.act.scale = scale
  expect performance(village, step).starts_with(words)
}

test "a player who returns after centuries still sees each plainly useful step" (seed: Int) {
  (craft, deed) = each(
    ("fish", "gut"),
    ("channel", "dig"),
    ("well", "scrub"),
    ("grain", "toss"),
    ("wounds", "press"),
  )
  var player = Player(seed)
  _ = player.say("teach {craft}; done" + "; sleep".repeat(8))
  watched = player.say("watch {craft}")
  expect watched.contains(deed) and not watched.contains("no longer {deed}")
}
