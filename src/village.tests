fn taught(craft: Craft, seed: Int) -> Village {
  var village = Village(seed)
  village.teach(Lesson(craft, village.supplies))
  village
}

test "there is one lesson a visit" {
  var village = taught(:fish, 1)
  expect village.teach(Lesson(:channel, village.supplies)) fails :second_lesson
  village.pass_century()
  expect village.teach(Lesson { craft: :channel, steps: [] }) fails :empty_lesson
  village.teach(Lesson(:channel, village.supplies))
  expect village.customs.map(custom => custom.taught_in) == [0, 100]
}

test "an untaught village stays small, and a working custom makes it grow" {
  var untaught = Village(1), village = taught(:fish, each(0..20))
  untaught.pass_century()
  village.pass_century()
  expect untaught.households == 12
  if village.customs[0].good_years == 100 { expect 30 <= village.households <= 32 }
}

test "left alone for a century, some customs still work and some don't" {
  craft = each(Craft.all)
  var working = 0
  for seed in 0..200 {
    var village = taught(craft, seed)
    village.pass_century()
    if village.customs[0].works() { working += 1 }
  }

  expect 50 <= working <= 150
}

test "the chronicle is in order, and explains each substitute and each failure" (
  seed: Int,
  craft: Craft,
) {
  var village = taught(craft, seed)
  for _ in 0..5 { village.pass_century() }
  expect village.chronicle.map(entry => entry.year).is_sorted()

  for step in village.customs[0].steps {
    for dated in step.history {
      :replaced(missing, _) = dated.change else continue
      expect village.chronicle.any(entry => {
        entry.year <= dated.year
          and (entry.event == :shortage(missing) or entry.event == :used_up(missing, craft))
      })
    }
  }

  failures = village.chronicle.count(entry => entry.event == :stopped_working(craft))
  recoveries = village.chronicle.count(entry => entry.event == :started_working(craft))
  expect failures - recoveries == if village.customs[0].works() { 0 } else { 1 }
}

test "fish are still gutted after five thousand years" (seed: Int) {
  var village = taught(:fish, seed)
  for _ in 0..50 { village.pass_century() }
  expect not village.customs[0].unmet_needs().has(:gutted)
}

test "ceremonies pick up steps, each from an incident during that same ceremony" {
  craft = each(Craft.all)
  var village = taught(craft, each(0..10))
  for _ in 0..10 { village.pass_century() }

  picked_up = village.customs[0].steps[craft.actions().size..]
  expect not picked_up.is_empty()
  for step in picked_up {
    (incident, year) = village.incident_behind(step) else panic("it wasn't taught")
    expect incident.action == step.act.action and (incident.craft else craft) == craft
    expect village.chronicle.has(Entry { year, event: :befell(incident, craft) })
  }
}
