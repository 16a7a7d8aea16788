import ./crafts { Incident }
import ./materials { Supplies }

fn as_taught(craft: Craft) -> List<Act> {
  craft.actions().map(action => Act {
    action,
    material: action.virtue.map(virtue => Supplies().best_for(virtue)),
  })
}

test "every craft works as it's offered" {
  craft = each(Craft.all)
  expect works(craft, as_taught(craft))
}

test "no craft works when nothing is done" { expect not works(each(Craft.all), []) }

test "every useful step is needed, and has to be more than a gesture" {
  craft = each(Craft.all)
  var acts = as_taught(craft)
  index = each(0..acts.size)
  scale = each(Scale.all)
  acts[index].scale = scale
  is_missed = acts[index].action.effect != :idle and scale is :lost | :gesture
  expect works(craft, acts) == not is_missed
}

test "kelp ash cures fish, and chalk doesn't" {
  var acts = as_taught(:fish)
  acts[3].material = :kelp_ash
  expect works(:fish, acts)
  acts[3].material = :chalk
  expect not works(:fish, acts) and not is_met(:cured, acts) and is_met(:dried, acts)
}

test "a benefit is only plain while there is one" {
  expect Act { action: :gut, material: :flint }.has_plain_benefit()
  expect not Act { action: :gut, material: :reeds }.has_plain_benefit()
  expect not Act { action: :salt, material: :salt }.has_plain_benefit()
}

test "smoke can stand in for salt, and a night in the sea undoes the drying" {
  var acts = as_taught(:fish)
  acts[3].material = :chalk
  acts.push(Act { action: :smoke, material: none })
  expect works(:fish, acts)
  acts.push(Act { action: :return_to_sea, material: none })
  expect not works(:fish, acts)
  acts[6].scale = :gesture
  expect works(:fish, acts)
}

fn unmet(craft: Craft, acts: [Act]) -> List<Need> {
  craft.needs().filter(need => not is_met(need, acts))
}

// These lists are taken from what the player is told in lore.stet, and not from the tables.
const harms: List<(Incident, Craft, Need)> = [
  (:lost_boat, :fish, :dried),
  (:drowning, :channel, :deep),
  (:dry_summer, :well, :unfouled),
  (:priest, :grain, :dry_seed),
  (:wedding, :beacon, :only_light),
  (:relic, :wounds, :clean_linen),
]

// Each of these does the job of one taught step.
const helps: List<(Incident, Craft, Action)> = [
  (:shed_fire, :fish, :salt),
  (:lost_ring, :channel, :carry_silt),
  (:ghost, :well, :fence),
  (:hens, :grain, :layer_herbs),
  (:raiders, :beacon, :douse_fires),
  (:spilled_still, :wounds, :wash_hands),
]

test "a harmful incident spoils just what its story says" {
  (incident, craft, need) = each(harms)
  acts = as_taught(craft) + [Act { action: incident.action, material: none }]
  expect unmet(craft, acts) == [need] and not works(craft, acts)
}

test "a helpful incident stands in for just the step that its story says" {
  (incident, craft, replaced) = each(helps)
  left_out = each(craft.actions().filter(action => action.effect != :idle))
  var acts = as_taught(craft).filter(act => act.action != left_out)
  acts.push(Act { action: incident.action, material: none })
  expect works(craft, acts) == (left_out == replaced)
}

test "no other incident helps or harms" {
  incident = each(Incident.all)
  matters = harms.any(harm => harm.0 == incident) or helps.any(help => help.0 == incident)
  expect (incident.action.effect != :idle) == matters
}

test "leaving a step out gives that step's own trouble" {
  troubles: List<(Craft, List<Need?>)> = [
    (:fish, [none, :gutted, :bloodless, :cured, :dried]),
    (:channel, [:low_water, :deep, :spoil_removed, :firm_banks, :scoured]),
    (:well, [:safe_air, :scrubbed, :filtered, :unfouled, :covered]),
    (:grain, [:best_seed, :winnowed, :dry_seed, :no_weevils, :sealed]),
    (:beacon, [:lit, :bright, :aligned, :only_light, :heard]),
    (:wounds, [:clean_hands, :staunched, :clean_linen, :salved, :fresh_dressing]),
  ]
  (craft, needs) = each(troubles)
  var acts = as_taught(craft)
  index = each(0..acts.size)
  _ = acts.remove(index)
  expect unmet(craft, acts).first() == needs[index]
}

// The proofs protect whichever steps the table calls visible, so this keeps one from slipping out.
test "the steps whose benefit is plain" {
  plain = Craft.all.flat_map(craft => as_taught(craft)).filter(act => act.has_plain_benefit())
  expect plain.map(act => act.action)
    == [:gut, :await_ebb, :dig, :scrub, :winnow, :seal_jars, :fill_lamp, :press_wound]
}

test "the materials that do each job" {
  fit: List<(Action, List<Material>)> = [
    (:gut, [:iron, :flint]),
    (:salt, [:salt, :kelp_ash]),
    (:stake, [:oak, :alder]),
    (:bed_well, [:charcoal, :sand]),
    (:layer_herbs, [:wormwood, :myrtle]),
    (:seal_jars, [:beeswax, :clay]),
    (:fill_lamp, [:whale_oil, :tallow]),
    (:salve, [:honey, :moss]),
  ]
  (action, materials) = each(fit)
  expect Material.all.filter(material => Act { action, material }.takes_effect()) == materials
}
