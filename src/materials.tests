fn after_every_shortage() -> Supplies {
  var supplies = Supplies()
  for material in Material.all { supplies.run_out(material) }
  supplies
}

test "salt is the first choice for curing, while there is any" {
  var supplies = Supplies()
  expect supplies.best_for(:cures) == :salt
  supplies.run_out(:salt)
  expect supplies.best_for(:cures) == :kelp_ash
  supplies.restock(:salt)
  expect supplies.best_for(:cures) == :salt
}

test "something that works can be found in the worst of times" {
  virtue = each(Virtue.all)
  chosen = after_every_shortage().best_for(virtue)
  expect chosen.virtue == virtue and not chosen.is_precious
}

test "a look-alike can be found in the worst of times" {
  missing = each(Material.all)
  var rng = random.new(1)
  chosen = after_every_shortage().look_alike(missing, edit rng)
  expect chosen.look == missing.look and not chosen.is_precious
}
