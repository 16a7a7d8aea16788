import ../helpers { taught }

test "reformers come for an overgrown ceremony, and the chronicle has each ban" {
  village = taught(:well, each(0..10), centuries: 30)
  expect village.chronicle.any(entry => entry.event == :reformed(:well))

  for step in village.customs[0].steps {
    for dated in step.history {
      if dated.change == :banned {
        expect village.chronicle.has(Entry { year: dated.year, event: :reformed(:well) })
      }
    }
  }
}

test "not even reformers end a lavish step whose benefit is plain" (seed: Int) {
  village = taught(:grain, seed, centuries: 30)
  expect village.customs[0].performs(:winnow)
}

test "reformers leave a ceremony alone until it's overgrown" {
  var village = taught(:fish, 1)
  for index in [0, 2, 3] {
    village.customs[0].steps[index].act.scale = :lavish
    village.customs[0].steps[index].belief = :myth
  }

  village.reform(0, 5)
  expect village.customs[0].steps.all(step => step.act.is_performed())

  village.customs[0].steps[4].act.scale = :grand
  village.reform(0, 5)
  expect village.customs[0].steps.map(step => step.act.is_performed())
    == [true, true, true, false, true]
}
