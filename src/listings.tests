import random
import ./crafts { Action, Craft }
import ./customs { Custom }
import ./helpers { Player, taught }
import ./journals
import ./steps { Remedy }
import ./village { Centuries }

// Sleeps as the game does, and returns the record of the visit that ended.
fn sleep(edit village: Village, centuries: Centuries) -> Visit {
  var last_visit = Visit(Village(village.seed))
  journals.carry_out(journals.sleep_for(centuries), edit village, edit last_visit)
  last_visit
}

test "every step that's performed is shown once, and the taught ones keep their order" {
  var village = taught(:fish, each(0..30), centuries: 5)
  last_visit = sleep(edit village, 1)
  custom = village.customs[0]
  shown = listed_steps(village, last_visit, 0)
  for index, step in custom.steps {
    if step.act.is_performed() { expect shown.count(each => each == index) == 1 }
  }

  expect shown.filter(index => index < 5) == [0, 1, 2, 3, 4]
}

test "an incident's step opens the ceremony or ends it, and is listed once more when it's lost" {
  var missed = 0
  for seed in 0..30 {
    var village = taught(:fish, seed)
    for _ in 0..10 {
      last_seen = copy village.customs[0].steps
      last_visit = sleep(edit village, 1)
      custom = village.customs[0]
      shown = listed_steps(village, last_visit, 0)
      for index, step in custom.steps {
        (incident, _) = village.incident_behind(step) else continue
        was_there = last_seen.any(seen => seen.origin == step.origin and seen.act.is_performed())
        expect shown.has(index) == (step.act.is_performed() or was_there)

        place = shown.find(index) else continue
        expect (place < (shown.find(0) else panic("a taught step is shown"))) == incident.opens
        if not step.act.is_performed() { missed += 1 }
      }
    }
  }

  expect missed > 0
}

// Expects a step to be listed, once, just if it was taught, is performed, or was performed in the
// custom that the player `left`. The player knows a step by what's done in it, whichever incident
// the chronicle puts it down to.
fn check_listed(actions: [Action], left: Custom, custom: Custom) {
  for step in left.steps + custom.steps {
    action = step.act.action
    is_due = step.origin is :lesson(..) or left.performs(action) or custom.performs(action)
    expect actions.count(each => each == action) == if is_due { 1 } else { 0 }
  }
}

test "a visit lists what's taught, performed or was performed on leaving, once and in its place" {
  set_time_limit(120s)
  var lost_twice = 0, revived_unseen = 0
  for seed in 0..300 {
    var village = taught(Craft.all[seed % 6], seed), rng = random.new(seed)
    var last_actions = List<Action>()
    for _ in 0..200 {
      left = copy village.customs[0]
      last_visit = sleep(edit village, 1)
      custom = copy village.customs[0]
      shown = listed_steps(village, last_visit, 0)
      actions = shown.map(index => custom.steps[index].act.action)
      check_listed(actions, left, custom)

      // Steps that were listed on both visits are in the same order on both.
      expect last_actions.filter(action => actions.has(action))
        == actions.filter(action => last_actions.has(action))
      last_actions = actions

      for index, step in left.steps {
        if custom.steps[index].origin == step.origin or custom.performs(step.act.action) {
          continue
        }

        if step.act.is_performed() { lost_twice += 1 } else { revived_unseen += 1 }
      }

      // A step that's repaired or stopped just before the player leaves is judged as it was left.
      if rng.below(4) == 0 {
        remedy = [Remedy.repair, :drop][rng.below(2)]
        village.tend(0, shown[rng.below(shown.size)], remedy) catch _ {}
        expect listed_steps(village, last_visit, 0) == shown
      }
    }
  }

  expect lost_twice > 0 and revived_unseen > 0
}

test "after a long sleep, the lost steps that are listed are those that the player left" {
  centuries = each(2, 3, 10, 100)
  var lost_early = 0, came_and_went = 0
  for seed in 0..60 {
    var village = taught(Craft.all[seed % 6], seed)
    for _ in 0..5 {
      left = copy village.customs[0]
      var nearly = copy village
      for _ in 1..centuries { nearly.pass_century() }
      last_visit = sleep(edit village, centuries)

      custom = village.customs[0]
      actions = listed_steps(village, last_visit, 0).map(index => custom.steps[index].act.action)
      check_listed(actions, left, custom)

      // These are the steps that a visit in the century before would have made a difference to.
      for step in left.steps + custom.steps {
        action = step.act.action
        if step.origin is :lesson(..) or custom.performs(action) { continue }
        if left.performs(action) and not nearly.customs[0].performs(action) { lost_early += 1 }
        if not left.performs(action) and nearly.customs[0].performs(action) { came_and_went += 1 }
      }
    }
  }

  expect lost_early > 0 and came_and_went > 0
}

test "a step that's lost, taken up again and lost again between visits can be traced and repaired" {
  var player = Player(39)
  expect player.say("teach beacon; done" + "; sleep".repeat(5) + "; watch beacon")
    .contains("1. They black out the whole village")
  expect player.say("sleep; watch beacon")
    .contains("1. (They no longer bar every shutter, and sit in the dark.) 2. They glance")
  expect player.say("trace 1").ends_with("572 Reformers banned it as a vanity.")

  repaired = player.say("repair 1")
  expect repaired.contains("show them how to bar every shutter")
  expect not repaired.contains("a dozen lights")
}

test "a step that's lost twice between visits is listed in its place, for one visit" {
  var player = Player(2511)
  expect player.say("teach fish; done; sleep; sleep; sleep; watch fish")
    .contains("1. They raise a wooden finger ninety feet long")
  expect player.say("sleep; watch fish").contains(
    "1. (They no longer point sternly at the sky.) 2. (They no longer wait until somebody sneezes.) 3. They arrive walking backward."
  )

  later = player.say("sleep; watch fish")
  expect later.contains("1. They arrive walking backward. 2. They ring ninety bells")
  expect not later.contains("at the sky") and not later.contains("sneezes")
}
