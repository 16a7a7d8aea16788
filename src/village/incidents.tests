import ../helpers { taught }

test "ceremonies pick up steps, each from an incident during that same ceremony" {
  craft = each(Craft.all)
  village = taught(craft, each(0..10), centuries: 10)

  picked_up = village.customs[0].steps[craft.actions().size..]
  expect not picked_up.is_empty()
  for step in picked_up {
    (incident, year) = village.incident_behind(step) else panic("it wasn't taught")
    expect incident.action == step.act.action and (incident.craft else craft) == craft
    expect village.chronicle.has(Entry { year, event: :befell(incident, craft) })
  }
}

test "a ceremony takes up four incidents, and another only when one is lost" {
  var village = taught(:fish, each(0..10))
  for year in 1..=6 { village.have_incident(0, year, []) }
  expect village.customs[0].steps.size == 5 + 4

  village.customs[0].steps[5].act.scale = :lost
  for year in 7..=9 { village.have_incident(0, year, []) }
  performed = village.customs[0].acts().filter(act => act.is_performed()).map(act => act.action)
  expect performed.size == 5 + 4 and Set.of(performed).size == performed.size
}

test "in time some step is explained by the tale of an incident that really happened" {
  var legends = 0
  for seed in 0..30 {
    village = taught(:fish, seed, centuries: 5)
    for step in village.customs[0].steps {
      :legend(incident) = step.belief else continue
      legends += 1
      expect incident.action != step.act.action
      expect village.chronicle.any(entry => entry.event == :befell(incident, :fish))
    }
  }

  expect legends > 0
}
