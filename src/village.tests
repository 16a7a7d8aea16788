import codec
import sha256
import ./acts { Act, Scale }
import ./helpers { taught }
import ./journals
import ./steps { Manner, Reason }
import ./visits { Visit }

test "left alone for a century, some customs still work and some don't" {
  craft = each(Craft.all)
  var working = 0
  for seed in 0..200 {
    var village = taught(craft, seed)
    village.pass_century()
    if village.customs[0].works() { working += 1 }
  }

  expect 50 <= working <= 150
}

test "fish are still gutted after five thousand years" (seed: Int) {
  village = taught(:fish, seed, centuries: 50)
  expect not village.customs[0].unmet_needs().has(:gutted)
}

test "ceremonies pick up steps, each from an incident during that same ceremony" {
  craft = each(Craft.all)
  village = taught(craft, each(0..10), centuries: 10)

  picked_up = village.customs[0].steps[craft.actions().size..]
  expect not picked_up.is_empty()
  for step in picked_up {
    (incident, year) = village.incident_behind(step) else panic("it wasn't taught")
    expect incident.action == step.act.action and (incident.craft else craft) == craft
    expect village.chronicle.has(Entry { year, event: :befell(incident, craft) })
  }
}

// A village a century after its lesson, whose ceremony has taken up the incident on this scale.
// The incident's step is the last.
pub fn after_incident(incident: Incident, scale: Scale) -> Village {
  craft = incident.craft else :fish
  var village = taught(craft, 1)
  village.year = 100
  village.customs[0].adopt(incident, village.chronicle.size)
  village.record(50, :befell(incident, craft))
  village.customs[0].steps[5].act.scale = scale
  village
}

test "reformers come for an overgrown ceremony, and the chronicle has each ban" {
  village = taught(:well, each(0..10), centuries: 30)
  expect village.chronicle.any(entry => entry.event == :reformed(:well))

  for step in village.customs[0].steps {
    for dated in step.history {
      if dated.change == :banned {
        expect village.chronicle.has(Entry { year: dated.year, event: :reformed(:well) })
      }
    }
  }
}

test "not even reformers end a lavish step whose benefit is plain" (seed: Int) {
  village = taught(:grain, seed, centuries: 30)
  expect village.customs[0].performs(:winnow)
}

// Sings the step whose material matters, and makes a warning of a dull one that nobody sees the use
// of.
fn careful_lesson(craft: Craft) -> Lesson {
  var lesson = Lesson(craft, Supplies())
  at_risk = List
    .filled_by(lesson.steps.size, index => index)
    .filter(
      index => not (lesson.steps[index].action.is_visible or lesson.steps[index].action.is_showy)
    )
    .sorted_by(index => lesson.steps[index].material is none)
  lesson.give_reason(at_risk[0], :song, "")
  lesson.give_reason(at_risk[1], :warning, "")
  lesson
}

// Stops a harmful step if there is one, and otherwise repairs the useful one that's furthest gone.
fn Village.tend_sensibly(edit self) {
  steps = copy @customs[0].steps
  if steps.find_where(step => step.act.action.effect is :spoils(_) and step.act.is_performed())
      is some(index) {
    return @tend(0, index, :drop)
  }

  worst = steps.find_min_by(step => {
    (not (step.act.action.effect is :meets(_) and step.has_decayed()), step.act.takes_effect())
  })

  if worst is some(index)
      and steps[index].has_decayed()
      and steps[index].act.action.effect is not :spoils(_) {
    @tend(0, index, :repair)
  }
}

// The percentage of five centuries in which the custom works, over many villages.
fn share_of_good_years(lesson: Lesson, is_tended: Bool) -> Int {
  var good_years = 0
  for seed in 0..100 {
    var village = Village(seed)
    village.teach(lesson)
    for _ in 0..5 {
      village.pass_century()
      if is_tended { village.tend_sensibly() }
    }

    good_years += village.customs[0].good_years
  }

  good_years / 500
}

test "careful teaching pays, and so does tending, but neither is a sure thing" {
  craft = each(Craft.all)
  careless = share_of_good_years(Lesson(craft, Supplies()), false)
  careful = share_of_good_years(careful_lesson(craft), false)
  tended = share_of_good_years(careful_lesson(craft), true)
  expect careless + 10 <= careful and careful + 10 <= tended and tended <= 95
}

// In how many of 300 villages is the fish hurriedly rinsed after ten years beside such steps?
fn hurried_beside(scale: Scale) -> Int {
  var count = 0
  for seed in 0..300 {
    var custom = Custom(Lesson(:fish, Supplies()), 0, 0), rng = random.new(seed)
    for edit step in custom.steps { step.act.scale = scale }
    custom.steps[2].act.scale = :plain
    custom.steps[2].belief = :habit
    custom.age(5, Supplies(), none, edit rng)
    if custom.steps[2].act.scale == :skimped { count += 1 }
  }

  count
}

test "a dull step withers faster beside its own ceremony's grand ones" {
  expect hurried_beside(:plain) < hurried_beside(:grand) < hurried_beside(:lavish)
}

test "reformers leave a ceremony alone until it's overgrown" {
  var village = taught(:fish, 1)
  for index in [0, 2, 3] {
    village.customs[0].steps[index].act.scale = :lavish
    village.customs[0].steps[index].belief = :myth
  }

  village.reform(0, 5)
  expect village.customs[0].steps.all(step => step.act.is_performed())

  village.customs[0].steps[4].act.scale = :grand
  village.reform(0, 5)
  expect village.customs[0].steps.map(step => step.act.is_performed())
    == [true, true, true, false, true]
}

test "a ceremony takes up four incidents, and another only when one is lost" {
  var village = taught(:fish, each(0..10))
  for year in 1..=6 { village.have_incident(0, year, []) }
  expect village.customs[0].steps.size == 5 + 4

  village.customs[0].steps[5].act.scale = :lost
  for year in 7..=9 { village.have_incident(0, year, []) }
  performed = village.customs[0].acts().filter(act => act.is_performed()).map(act => act.action)
  expect performed.size == 5 + 4 and Set.of(performed).size == performed.size
}

test "in time some step is explained by the tale of an incident that really happened" {
  var legends = 0
  for seed in 0..30 {
    village = taught(:fish, seed, centuries: 5)
    for step in village.customs[0].steps {
      :legend(incident) = step.belief else continue
      legends += 1
      expect incident.action != step.act.action
      expect village.chronicle.any(entry => entry.event == :befell(incident, :fish))
    }
  }

  expect legends > 0
}

// Tries any remedy on any step, except for repairing one that does harm.
fn Village.tend_at_random(edit self, index: Size, edit rng: Rng) {
  step_index = rng.below(@customs[index].steps.size)
  reason = Reason { manner: Manner.all[rng.below(3)], words: "it matters" }
  remedy = [Remedy.repair, :drop, :tell(reason)][rng.below(3)]
  is_harmful = @customs[index].steps[step_index].act.action.effect is :spoils(_)
  if remedy == :repair and is_harmful { return }
  @tend(index, step_index, remedy) catch _ {}
}

// A digest of all that happens in twenty villages, over thirty centuries with every custom.
fn digest_of_centuries(is_tended: Bool) -> Text {
  var digest = sha256.Sha256()
  for seed in 0..20 {
    var village = Village(seed), rng = random.new(seed)
    for century in 0..30 {
      if Craft.all.get(century) is some(craft) { village.teach(Lesson(craft, village.supplies)) }
      village.pass_century()
      digest.add("{village.households}")
      for index in 0..village.customs.size {
        if is_tended { village.tend_at_random(index, edit rng) }
        for step in village.customs[index].steps {
          digest.add("{step.act.action} {step.act.scale} {step.origin} {step.history}")
        }
      }
    }

    for entry in village.chronicle {
      if entry.event is not :taught(_) { digest.add("{entry}") }
    }
  }

  codec.hex(digest.digest()[..8])
}

// Players come back to a village by its seed, so these may change only if the owner asks for it.
test "a seed and its deeds give the centuries that they always have" {
  expect digest_of_centuries(false) == "3c2f08bd1a96ae73"
  expect digest_of_centuries(true) == "b8415217b5c7519f"
}

// Everything in the village but its dice.
fn Village.has_same_history(self, other: Village) -> Bool {
  (@year, @households) == (other.year, other.households)
    and @chronicle == other.chronicle
    and Material.all.all(material => @supplies.has(material) == other.supplies.has(material))
    and @customs == other.customs
}

test "history is the same whether its centuries pass at once or one at a time" (
  seed: Int,
  visits: [(Craft, Centuries); 3],
) {
  var at_once = Village(seed), one_by_one = Village(seed), rng = random.new(seed)
  for (craft, centuries) in visits {
    at_once.teach(Lesson(craft, at_once.supplies))
    one_by_one.teach(Lesson(craft, one_by_one.supplies))
    var same_rng = copy rng
    at_once.tend_at_random(0, edit rng)
    one_by_one.tend_at_random(0, edit same_rng)

    left_in = at_once.year
    var last_visit = Visit(Village(seed))
    journals.carry_out(journals.sleep_for(centuries), edit at_once, edit last_visit)
    for _ in 0..centuries { one_by_one.pass_century() }
    expect at_once.has_same_history(one_by_one) and last_visit.year == left_in
  }
}
