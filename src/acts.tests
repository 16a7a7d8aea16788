import ./materials { Supplies }

fn as_taught(craft: Craft) -> List<Act> {
  craft.actions().map(action => Act {
    action,
    material: action.virtue.map(virtue => Supplies().best_for(virtue)),
  })
}

test "every craft works as it's offered" {
  craft = each(Craft.all)
  expect works(craft, as_taught(craft))
}

test "no craft works when nothing is done" { expect not works(each(Craft.all), []) }

test "every useful step is needed, and has to be more than a gesture" {
  craft = each(Craft.all)
  var acts = as_taught(craft)
  index = each(0..acts.size)
  scale = each(Scale.all)
  acts[index].scale = scale
  is_missed = acts[index].action.effect != :idle and scale is :lost | :gesture
  expect works(craft, acts) == not is_missed
}

test "kelp ash cures fish, and chalk doesn't" {
  var acts = as_taught(:fish)
  acts[3].material = :kelp_ash
  expect works(:fish, acts)
  acts[3].material = :chalk
  expect not works(:fish, acts) and not is_met(:cured, acts) and is_met(:dried, acts)
}

test "a benefit is only plain while there is one" {
  expect Act { action: :gut, material: :flint }.has_plain_benefit()
  expect not Act { action: :gut, material: :reeds }.has_plain_benefit()
  expect not Act { action: :salt, material: :salt }.has_plain_benefit()
}

test "smoke can stand in for salt, and a night in the sea undoes the drying" {
  var acts = as_taught(:fish)
  acts[3].material = :chalk
  acts.push(Act { action: :smoke, material: none })
  expect works(:fish, acts)
  acts.push(Act { action: :return_to_sea, material: none })
  expect not works(:fish, acts)
  acts[6].scale = :gesture
  expect works(:fish, acts)
}
