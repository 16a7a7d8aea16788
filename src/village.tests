import codec
import sha256
import ./acts { Act, Scale }
import ./helpers { taught }
import ./journals
import ./materials { Material }
import ./steps { Manner, Reason }
import ./visits { Visit }

// A village a century after its lesson, whose ceremony has taken up the incident on this scale.
// The incident's step is the last.
pub fn after_incident(incident: Incident, scale: Scale) -> Village {
  craft = incident.craft else :fish
  var village = taught(craft, 1)
  village.year = 100
  village.customs[0].adopt(incident, village.chronicle.size)
  village.record(50, :befell(incident, craft))
  village.customs[0].steps[5].act.scale = scale
  village
}

// Tries any remedy on any step, except for repairing one that does harm.
fn Village.tend_at_random(edit self, index: Size, edit rng: Rng) {
  step_index = rng.below(@customs[index].steps.size)
  reason = Reason { manner: Manner.all[rng.below(3)], words: "it matters" }
  remedy = [Remedy.repair, :drop, :tell(reason)][rng.below(3)]
  is_harmful = @customs[index].steps[step_index].act.action.effect is :spoils(_)
  if remedy == :repair and is_harmful { return }
  @tend(index, step_index, remedy) catch _ {}
}

// A digest of all that happens in twenty villages, over thirty centuries with every custom.
fn digest_of_centuries(is_tended: Bool) -> Text {
  var digest = sha256.Sha256()
  for seed in 0..20 {
    var village = Village(seed), rng = random.new(seed)
    for century in 0..30 {
      if Craft.all.get(century) is some(craft) { village.teach(Lesson(craft, village.supplies)) }
      village.pass_century()
      digest.add("{village.households}")
      for index in 0..village.customs.size {
        if is_tended { village.tend_at_random(index, edit rng) }
        for step in village.customs[index].steps {
          digest.add("{step.act.action} {step.act.scale} {step.origin} {step.history}")
        }
      }
    }

    for entry in village.chronicle {
      if entry.event is not :taught(_) { digest.add("{entry}") }
    }
  }

  codec.hex(digest.digest()[..8])
}

// Players come back to a village by its seed, so these may change only if the owner asks for it.
test "a seed and its deeds give the centuries that they always have" {
  expect digest_of_centuries(false) == "3c2f08bd1a96ae73"
  expect digest_of_centuries(true) == "b8415217b5c7519f"
}

// Everything in the village but its dice.
fn Village.has_same_history(self, other: Village) -> Bool {
  (@year, @households) == (other.year, other.households)
    and @chronicle == other.chronicle
    and Material.all.all(material => @supplies.has(material) == other.supplies.has(material))
    and @customs == other.customs
}

test "history is the same whether its centuries pass at once or one at a time" (
  seed: Int,
  visits: [(Craft, Centuries); 3],
) {
  var at_once = Village(seed), one_by_one = Village(seed), rng = random.new(seed)
  for (craft, centuries) in visits {
    at_once.teach(Lesson(craft, at_once.supplies))
    one_by_one.teach(Lesson(craft, one_by_one.supplies))
    var same_rng = copy rng
    at_once.tend_at_random(0, edit rng)
    one_by_one.tend_at_random(0, edit same_rng)

    left_in = at_once.year
    var last_visit = Visit(Village(seed))
    journals.carry_out(journals.sleep_for(centuries), edit at_once, edit last_visit)
    for _ in 0..centuries { one_by_one.pass_century() }
    expect at_once.has_same_history(one_by_one) and last_visit.year == left_in
  }
}
