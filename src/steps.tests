import ./crafts { Action }

fn step_of(action: Action, material: Material? = none, belief: Belief = :habit) -> Step {
  Step { act: Act { action, material }, origin: :lesson(0, 0), belief }
}

fn told(manner: Manner) -> Belief { :told(Reason { manner, words: "it matters" }) }

fn aged(
  take step: Step,
  decades: Int,
  seed: Int,
  scarce: [Material] = [],
  crowding: Int = 0,
) -> Step {
  var supplies = Supplies(), rng = random.new(seed)
  for material in scarce { supplies.run_out(material) }
  for decade in 0..decades {
    step.age(Times { year: decade * 10, supplies, crowding }, edit rng)
  }

  step
}

// In how many of 500 villages does this come true?
fn villages_where(is_true: fn(Int) -> Bool) -> Int {
  List.filled_by(500, seed => seed).count(is_true)
}

test "in time a dull step is lost, and an impressive one becomes lavish" {
  seed = each(0..20)
  expect aged(step_of(:rinse, belief: told(:explanation)), 500, seed).act.scale == :lost
  expect aged(step_of(:ring_bell), 500, seed).act.scale == :lavish
  expect aged(step_of(:salt, :salt), 500, seed).act.scale == :lavish
  expect aged(step_of(:salt, :kelp_ash), 500, seed).act.scale == :lost
}

test "a dull step with a plain benefit outlives its reason, its tools and any crowding" {
  step = aged(step_of(:gut, :iron, told(:explanation)), 500, each(0..20), [:iron], crowding: 100)
  expect step.belief == :myth
  expect step.act == Act { action: :gut, material: :flint }
}

test "a song outlasts an explanation" {
  sung =
    villages_where(seed => aged(step_of(:rinse, belief: told(:song)), 10, seed).is_understood())
  said = villages_where(seed => {
    aged(step_of(:rinse, belief: told(:explanation)), 10, seed).is_understood()
  })

  expect 0 < said and 2 * said < sung < 500
}

test "a scarce material is replaced by use if the step is understood, and otherwise by look" {
  step = aged(step_of(:salt, :salt, told(each(Manner.all))), 1, each(0..50), [:salt])
  material = step.act.material else panic("salting takes a material")
  if step.is_understood() {
    expect material == :kelp_ash
  } else {
    expect material is :chalk | :pearl | :tallow
  }

  expect step.history.any(dated => dated.change == :replaced(:salt, material))
}

test "grand steps crowd out dull ones" {
  calm = villages_where(seed => aged(step_of(:rinse), 10, seed).act.takes_effect())
  crowded = villages_where(seed => aged(step_of(:rinse), 10, seed, crowding: 8).act.takes_effect())
  expect crowded < calm
}

test "people who understand a decayed step may put it right, and others never do" {
  with_song = step_of(:salt, :chalk, told(:song))
  with_warning = step_of(:salt, :chalk, told(:warning))
  expect villages_where(seed => aged(with_song, 10, seed).act.has_fit_material()) > 400
  expect villages_where(seed => aged(with_warning, 10, seed).act.has_fit_material()) == 0
}

test "a lost step stays as it was" (generated: Step, seed: Int) {
  var step = copy generated
  step.act.scale = :lost
  expect aged(step, 10, seed, Material.all) == step
}

test "people give up a harmful step if they understand it, and otherwise make more of it" {
  explained = step_of(:return_to_sea, belief: told(:song))
  expect villages_where(seed => not aged(explained, 10, seed).act.is_performed()) > 400
  expect villages_where(seed => not aged(step_of(:return_to_sea), 10, seed).act.is_performed()) == 0
}

test "a warning makes a dull step impressive" {
  warned = step_of(:rinse, belief: told(:warning))
  expect warned.is_impressive() and not step_of(:rinse, belief: told(:song)).is_impressive()
  expect villages_where(seed => aged(warned, 10, seed).act.scale is :grand | :lavish) > 250
}

test "a dull step withers more slowly if it has a story" {
  with_myth = villages_where(seed => aged(step_of(:rinse, belief: :myth), 1, seed).has_decayed())
  without = villages_where(seed => aged(step_of(:rinse), 1, seed).has_decayed())
  expect 0 < with_myth and 3 * with_myth < 2 * without
}

test "a repair keeps a material that works and can be had, and otherwise takes the best" {
  cases: List<(Material, List<Material>, Material)> = [
    (:kelp_ash, [], :kelp_ash),
    (:chalk, [], :salt),
    (:chalk, [:salt], :kelp_ash),
    (:salt, [:salt], :kelp_ash),
  ]
  (before, scarce, after) = each(cases)
  var step = step_of(:salt, before), supplies = Supplies()
  for material in scarce { supplies.run_out(material) }
  step.act.scale = :lost
  step.apply(:repair, 100, supplies)
  expect step.act == Act { action: :salt, material: after }
  expect step.history.any(dated => dated.change == :took_up(after)) == (before != after)
}

test "people don't go back when the old material returns" (seed: Int) {
  step = aged(step_of(:gut, :iron, told(:song)), 1, seed, [:iron])
  expect aged(step, 50, seed).act.material == :flint
}

type Turn = remedy(Remedy) | century

test "the only words to be forgotten are the last that were given" (turns: List<Turn>, seed: Int) {
  var step = step_of(:ring_bell, belief: told(:explanation)), rng = random.new(seed)
  var last_given = Reason { manner: :explanation, words: "it matters" }
  supplies = Supplies()
  for year, turn in turns {
    match turn {
      :remedy(remedy) => {
        step.apply(remedy, year, supplies)
        if remedy is :tell(reason) { last_given = reason }
      }
      :century => for _ in 0..10 { step.age(Times { year, supplies }, edit rng) }
    }

    if step.forgotten_reason() is some((forgotten, _)) {
      expect forgotten == last_given and step.belief is not :told(_)
    }
  }
}
