// The village, and what's always true of it. Only this module, with its parts, can change its
// customs or its chronicle.
import random { Rng }
import ./acts { is_really_done }
import ./chronicle { Entry, Event, descends_from, is_fully_traced }
import ./crafts { Craft, Incident }
import ./customs { Custom, does_its_job, keeps_places, keeps_plain_benefits, keeps_taught_steps }
import ./households
import ./lessons { Lesson, TaughtStep }
import ./materials { Supplies }
import ./refusals { Refusal }
import ./shortages
import ./steps { Remedy, Step, happens }

part village/centuries, village/deeds, village/incidents, village/reforms

// How long the player can stay under.
pub type Centuries = Int where 1 <= it <= 100

pub type Village {
  pub readonly seed: Int,
  pub readonly year: Int = 0,
  pub readonly households: Int = households.on_bare_shore,
  pub readonly customs: List<Custom> = [],
  pub readonly chronicle: List<Entry> = [],
  pub readonly supplies: Supplies = Supplies(),
  rng: Rng,
}
  // Every step descends from its own custom's lesson, or from a recorded event at that ceremony.
  claim every custom in @customs {
    every step in custom.steps {
      descends_from(step, custom.craft, custom.taught_in, @chronicle)
    }
  }

  // Nothing happens to a step that its trace leaves out.
  claim every custom in @customs {
    every step in custom.steps { is_fully_traced(step, @chronicle) }
  }

  // Nothing is taught or tended ahead of time, and a craft has just one custom.
  claim every custom in @customs { custom.taught_in <= custom.tended_in <= @year }
  claim every index, custom in @customs {
    every other in 0..index { @customs[other].craft != custom.craft }
  }

  // The village is never smaller than the bare shore supports, or larger than its customs could.
  claim 12 <= @households <= 12 + 20 * @customs.size

  // What's in the chronicle is never changed or struck out.
  claim every method { (old @chronicle).is_prefix_of(@chronicle) }

  // A step can be known by its place from one visit to the next, until its craft is taught afresh.
  claim every method except [teach] { all_keep_places(old @customs, @customs) }

  // Only the player can put an end to a step whose benefit is plain.
  claim every method except [teach, tend] { all_keep_plain_benefits(old @customs, @customs) }

  // Nothing else takes a taught step out of its custom, rewrites its past or speaks for the player.
  claim every method except [teach, tend] { all_keep_taught_steps(old @customs, @customs) }

pub fn Village.new(seed: Int) -> Village { Village { seed, rng: random.new(seed) } }

pub fn Village.find(self, craft: Craft) -> Size? {
  @customs.find_where(custom => custom.craft == craft)
}

// Looks up one of this village's steps in the lesson that it came from.
pub fn Village.as_taught(self, step: Step) -> read TaughtStep? {
  :lesson(entry, position) = step.origin else return none
  :taught(lesson) = @chronicle[entry].event else panic("a step descends from its origin")
  lesson.steps[position]
}

// Looks up the incident that one of this village's steps began with, and its year.
pub fn Village.incident_behind(self, step: Step) -> (Incident, Int)? {
  :incident(entry) = step.origin else return none
  :befell(incident, _) = @chronicle[entry].event else panic("a step descends from its origin")
  (incident, @chronicle[entry].year)
}

pub fn Village.entries_since(self, year: Int) -> [Entry] {
  @chronicle[@chronicle.partition_point(entry => entry.year < year)..]
}

spec fn all_keep_places(earlier: [Custom], later: [Custom]) -> Bool {
  later.size == earlier.size
    and every index, custom in earlier { keeps_places(custom, later[index]) }
}

spec fn all_keep_plain_benefits(earlier: [Custom], later: [Custom]) -> Bool {
  later.size == earlier.size
    and every index, custom in earlier { keeps_plain_benefits(custom, later[index]) }
}

spec fn all_keep_taught_steps(earlier: [Custom], later: [Custom]) -> Bool {
  later.size == earlier.size
    and every index, custom in earlier { keeps_taught_steps(custom, later[index]) }
}

// The chronicle only notes when a custom starts or stops working.
fn Village.record_verdict(edit self, index: Size, year: Int, worked: Bool) {
  craft = @customs[index].craft
  works = @customs[index].works()
  if worked and not works { @record(year, :stopped_working(craft)) }
  if works and not worked { @record(year, :started_working(craft)) }
}

fn Village.record(edit self, year: Int, take event: Event) {
  claim @chronicle == old @chronicle + [Entry { year, event: old event }]

  @chronicle.push(Entry { year, event })
}
