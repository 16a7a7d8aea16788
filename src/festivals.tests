import random
import ./acts
import ./crafts { Action, Craft }
import ./helpers { taught, text_of }
import ./lessons { Lesson }
import ./steps { Reason, Remedy }

fn watched(village: Village, custom: Custom) -> Text {
  var page = Page()
  watch(edit page, village, custom)
  text_of(page)
}

test "on the first day it's just a routine" {
  var village = Village(1), lesson = Lesson(:fish, village.supplies)
  lesson.invent("bow 100% to the gulls")
  village.teach(lesson)
  text = watched(village, village.customs[0])
  expect text.starts_with("SALTING FISH")
  expect text.contains("4. They rub the fish with sea salt.")
  expect text.contains("6. They bow 100% to the gulls. It works.")
}

test "a ceremony shows each step as it's now done, and what goes wrong" {
  var village = taught(:fish, 1), custom = copy village.customs[0]
  village.pass_century()
  custom.steps[1].act.scale = :skimped
  custom.steps[2].act.scale = :lost
  custom.steps[3].act.scale = :lavish
  custom.steps[3].act.material = :chalk
  custom.steps[4].act.scale = :gesture
  custom.rename()

  text = watched(village, custom)
  expect text.starts_with(
    "THE WEDDING OF THE HERRING You taught it 100 years ago, as salting fish."
  )
  expect text.contains("2. Hurriedly, with nobody watching, they gut the catch with iron knives.")
  expect text.contains("3. (They no longer rinse")
  expect text.contains("4. They bury the whole catch in a hill of chalk")
  expect text.contains("5. They turn around once beside the racks")
  expect text.contains("It does not work. The stored fish go black")
  expect text.contains("crawling") and text.contains("mold") and not text.contains("burst")
}

test "a ceremony with nothing left is a lost art" {
  var village = taught(:fish, 1), custom = copy village.customs[0]
  village.pass_century()
  for edit step in custom.steps { step.act.scale = :lost }
  custom.rename()
  expect title(village, custom) == "the lost art of salting fish"
}

test "every step that's performed is shown once, and the taught ones keep their order" {
  village = taught(:fish, each(0..30), centuries: 6)
  custom = village.customs[0]
  shown = program(village, custom)
  for index, step in custom.steps {
    if step.act.is_performed() { expect shown.count(each => each == index) == 1 }
  }

  expect shown.filter(index => index < 5) == [0, 1, 2, 3, 4]
}

test "a forgotten reason lives on as the chant at a grand step" {
  var step = copy taught(:fish, 1).customs[0].steps[1]
  reason = Reason { manner: :song, words: "rot begins in the belly" }
  step.belief = :told(reason)
  expect utterance(step, 0) == "They sing: \"Rot begins in the belly.\""

  step.record(40, :forgot(reason))
  step.belief = :habit
  expect utterance(step, 100) is none
  step.act.scale = :grand
  expect utterance(step, 100) == "The crowd chants: \"Rot begins, the belly!\""
  expect utterance(step, 200) == "The crowd chants: \"Rotabeg, theabel!\""
}

test "the crowd doesn't chant a reason that a newer one has replaced" {
  village = taught(:fish, 1)
  var step = copy village.customs[0].steps[0]
  step.record(40, :forgot(Reason { manner: :explanation, words: "older words" }))
  step.apply(:tell(Reason { manner: :song, words: "newer words" }), 100, village.supplies)
  step.apply(:drop, 200, village.supplies)
  step.apply(:repair, 300, village.supplies)
  step.act.scale = :grand
  expect utterance(step, 400) is none
}

test "each scale has its own words" {
  village = taught(:fish, 1)
  var step = copy village.customs[0].steps[0]
  tellings: List<(acts.Scale, Text)> = [
    (:lost, "(They no longer ring a bell as"),
    (:gesture, "They click their tongues"),
    (:skimped, "Hurriedly, with nobody watching, they ring a bell as"),
    (:plain, "They ring a bell as"),
    (:grand, "They ring a bell for each boat"),
    (:lavish, "They ring ninety bells"),
  ]
  (scale, words) = each(tellings)
  step.act.scale = scale
  expect performance(village, step).starts_with(words)
}

test "an incident's step opens the ceremony or ends it, and is listed once more when it's lost" {
  var missed = 0
  for seed in 0..30 {
    var village = taught(:fish, seed)
    for _ in 0..10 {
      last_seen = copy village.customs[0].steps
      village.pass_century()
      custom = village.customs[0]
      shown = program(village, custom)
      for index, step in custom.steps {
        (incident, _) = village.incident_behind(step) else continue
        was_there = last_seen.any(seen => seen.origin == step.origin and seen.act.is_performed())
        expect shown.has(index) == (step.act.is_performed() or was_there)

        place = shown.find(index) else continue
        expect (place < (shown.find(0) else panic("a taught step is shown"))) == incident.opens
        if not step.act.is_performed() { missed += 1 }
      }
    }
  }

  expect missed > 0
}

// Expects a step to be listed, once, just if it was taught, is performed, or was performed in the
// custom that the player `left`. The player knows a step by what's done in it, whichever incident
// the chronicle puts it down to.
fn check_listed(actions: [Action], left: Custom, custom: Custom) {
  for step in left.steps + custom.steps {
    action = step.act.action
    is_due = step.origin is :lesson(..) or left.performs(action) or custom.performs(action)
    expect actions.count(each => each == action) == if is_due { 1 } else { 0 }
  }
}

test "a visit lists what's taught, performed or was performed on leaving, once and in its place" {
  set_time_limit(120s)
  var lost_twice = 0, revived_unseen = 0
  for seed in 0..300 {
    var village = taught(Craft.all[seed % 6], seed), rng = random.new(seed)
    var last_actions = List<Action>()
    for _ in 0..200 {
      left = copy village.customs[0]
      village.pass_century()
      custom = copy village.customs[0]
      shown = program(village, custom)
      actions = shown.map(index => custom.steps[index].act.action)
      check_listed(actions, left, custom)

      // Steps that were listed on both visits are in the same order on both.
      expect last_actions.filter(action => actions.has(action))
        == actions.filter(action => last_actions.has(action))
      last_actions = actions

      for index, step in left.steps {
        if custom.steps[index].origin == step.origin or custom.performs(step.act.action) {
          continue
        }

        if step.act.is_performed() { lost_twice += 1 } else { revived_unseen += 1 }
      }

      // A step that's repaired or stopped just before the player leaves is judged as it was left.
      if rng.below(4) == 0 {
        remedy = [Remedy.repair, :drop][rng.below(2)]
        village.tend(0, shown[rng.below(shown.size)], remedy) catch _ {}
        expect program(village, village.customs[0]) == shown
      }
    }
  }

  expect lost_twice > 0 and revived_unseen > 0
}

test "after a long sleep, the lost steps that are listed are those that the player left" {
  centuries = each(2, 3, 10, 100)
  var lost_early = 0, came_and_went = 0
  for seed in 0..60 {
    var village = taught(Craft.all[seed % 6], seed)
    for _ in 0..5 {
      left = copy village.customs[0]
      var nearly = copy village
      for _ in 1..centuries { nearly.pass_century() }
      village.pass_centuries(centuries)

      custom = village.customs[0]
      actions = program(village, custom).map(index => custom.steps[index].act.action)
      check_listed(actions, left, custom)

      // These are the steps that a visit in the century before would have made a difference to.
      for step in left.steps + custom.steps {
        action = step.act.action
        if step.origin is :lesson(..) or custom.performs(action) { continue }
        if left.performs(action) and not nearly.customs[0].performs(action) { lost_early += 1 }
        if not left.performs(action) and nearly.customs[0].performs(action) { came_and_went += 1 }
      }
    }
  }

  expect lost_early > 0 and came_and_went > 0
}
