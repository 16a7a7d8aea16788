import ../acts { Scale }
import ../helpers { taught }

test "left alone for a century, some customs still work and some don't" {
  craft = each(Craft.all)
  var working = 0
  for seed in 0..200 {
    var village = taught(craft, seed)
    village.pass_century()
    if village.customs[0].works() { working += 1 }
  }

  expect 50 <= working <= 150
}

test "fish are still gutted after five thousand years" (seed: Int) {
  village = taught(:fish, seed, centuries: 50)
  expect not village.customs[0].unmet_needs().has(:gutted)
}

// Sings the step whose material matters, and makes a warning of a dull one that nobody sees the use
// of.
fn careful_lesson(craft: Craft) -> Lesson {
  var lesson = Lesson(craft, Supplies())
  at_risk = List
    .filled_by(lesson.steps.size, index => index)
    .filter(
      index => not (lesson.steps[index].action.is_visible or lesson.steps[index].action.is_showy)
    )
    .sorted_by(index => lesson.steps[index].material is none)
  lesson.give_reason(at_risk[0], :song, "")
  lesson.give_reason(at_risk[1], :warning, "")
  lesson
}

// Stops a harmful step if there is one, and otherwise repairs the useful one that's furthest gone.
fn Village.tend_sensibly(edit self) {
  steps = copy @customs[0].steps
  if steps.find_where(step => step.act.action.effect is :spoils(_) and step.act.is_performed())
      is some(index) {
    return @tend(0, index, :drop)
  }

  worst = steps.find_min_by(step => {
    (not (step.act.action.effect is :meets(_) and step.has_decayed()), step.act.takes_effect())
  })

  if worst is some(index)
      and steps[index].has_decayed()
      and steps[index].act.action.effect is not :spoils(_) {
    @tend(0, index, :repair)
  }
}

// The percentage of five centuries in which the custom works, over many villages.
fn share_of_good_years(lesson: Lesson, is_tended: Bool) -> Int {
  var good_years = 0
  for seed in 0..100 {
    var village = Village(seed)
    village.teach(lesson)
    for _ in 0..5 {
      village.pass_century()
      if is_tended { village.tend_sensibly() }
    }

    good_years += village.customs[0].good_years
  }

  good_years / 500
}

test "careful teaching pays, and so does tending, but neither is a sure thing" {
  craft = each(Craft.all)
  careless = share_of_good_years(Lesson(craft, Supplies()), false)
  careful = share_of_good_years(careful_lesson(craft), false)
  tended = share_of_good_years(careful_lesson(craft), true)
  expect careless + 10 <= careful and careful + 10 <= tended and tended <= 95
}

// In how many of 300 villages is the fish hurriedly rinsed after ten years beside such steps?
fn hurried_beside(scale: Scale) -> Int {
  var count = 0
  for seed in 0..300 {
    var custom = Custom(Lesson(:fish, Supplies()), 0, 0), rng = random.new(seed)
    for edit step in custom.steps { step.act.scale = scale }
    custom.steps[2].act.scale = :plain
    custom.steps[2].belief = :habit
    custom.age(5, Supplies(), none, edit rng)
    if custom.steps[2].act.scale == :skimped { count += 1 }
  }

  count
}

test "a dull step withers faster beside its own ceremony's grand ones" {
  expect hurried_beside(:plain) < hurried_beside(:grand) < hurried_beside(:lavish)
}
