// What has become of one lesson.
import random { Rng }
import ./acts { Act, is_plainly_useful, is_seen_to }
import ./crafts { Action, Craft, Incident, Need }
import ./lessons { Lesson }
import ./materials { Supplies }
import ./refusals { Refusal, refusal_of_second }
import ./steps { Remedy, Step, Times, is_later_form }

// A step that's no longer performed keeps its place in `steps`, and is marked as lost.
pub data Custom {
  craft: Craft,
  taught_in: Int,
  tended_in: Int,  // The last year in which the player taught, explained or repaired it.
  steps: List<Step>,
  good_years: Int = 0,
  namesake: Action? = none,  // The step that people call the ceremony after.
}

// `entry` is the lesson's place in the chronicle.
pub fn Custom.new(lesson: Lesson, year: Int, entry: Size) -> Custom {
  claim result.craft == lesson.craft and result.steps.size == lesson.steps.size
  claim every position, step in result.steps {
    step.origin == :lesson(entry, position)
      and step.act.action == lesson.steps[position].action
      and step.act.material == lesson.steps[position].material
      and step.act.scale == :plain
      and step.belief == :told(lesson.steps[position].reason)
      and step.history.is_empty()
  }

  var steps = List<Step>()
  for position, taught in lesson.steps {
    steps.push(Step {
      act: Act { action: taught.action, material: taught.material },
      origin: :lesson(entry, position),
      belief: :told(taught.reason),
    })
  }

  Custom { craft: lesson.craft, taught_in: year, tended_in: year, steps }
}

pub fn Custom.acts(self) -> List<Act> { @steps.map(step => step.act) }

pub fn Custom.works(self) -> Bool {
  claim result == does_its_job(self)

  acts.works(@craft, @acts())
}

pub spec fn does_its_job(custom: Custom) -> Bool {
  every need in Need.all {
    if need.craft == custom.craft { is_seen_to(need, custom.steps.map(step => step.act)) }
  }
}

pub fn Custom.unmet_needs(self) -> List<Need> {
  performed = @acts()
  @craft.needs().filter(need => not acts.is_met(need, performed))
}

// Beliefs, origins and histories can be anything at all, and the verdict is the same.
pub proof fn beliefs_do_not_matter(a: Custom, b: Custom) {
  require a.craft == b.craft and a.steps.map(step => step.act) == b.steps.map(step => step.act)
  claim a.works() == b.works()
}

pub fn Custom.age(edit self, year: Int, supplies: Supplies, gossip: Incident?, edit rng: Rng) {
  claim self == Custom { ..old self, steps: @steps } and @steps.size == (old @steps).size
  claim every index, step in @steps { is_later_form((old @steps)[index], step) }

  times = Times { year, supplies, crowding: @crowding(), gossip }
  for edit step in @steps { step.age(times, edit rng) }
}

pub fn Custom.refusal_of(self, remedy: Remedy, index: Size, year: Int) -> Refusal? {
  require index < @steps.size

  if @taught_in == year { return :taught_today }
  if @tended_in == year { return :second_chance }

  act = @steps[index].act
  match remedy {
    :repair if act.action.does_harm() => if act.is_performed() {
      :still_harmful
    } else {
      :better_left_lost
    }
    :repair => if act.scale == :plain and act.has_fit_material() {
      :nothing_to_repair
    } else {
      none
    }
    _ if not act.is_performed() => :not_performed
    :drop => none
    :tell(reason) => {
      holder = @steps.find_where(step => step.is_told_as(reason.manner))
      if holder is none or holder == index { none } else { refusal_of_second(reason.manner) }
    }
  }
}

pub fn Custom.performs(self, action: Action) -> Bool {
  @steps.any(step => step.act.action == action and step.act.is_performed())
}

// Starts repeating the incident that's at `entry` in the chronicle. If the same incident left a
// step that has been lost, the new one takes its place.
pub fn Custom.adopt(edit self, incident: Incident, entry: Size) {
  claim keeps_plain_benefits(old self, self) and keeps_taught_steps(old self, self)

  act = Act { action: incident.action, material: none }
  step = Step { act, origin: :incident(entry), belief: :memory }
  if @steps.find_where(
    earlier => earlier.origin is :incident(_)
      and earlier.act.action == act.action
      and not earlier.act.is_performed()
  ) is some(index) {
    @steps[index] = step
  } else {
    @steps.push(step)
  }
}

// A ceremony is named for its grandest step, and a step with a myth breaks a tie.
pub fn Custom.rename(edit self) {
  grandest = @steps.max_by(step => (Int(step.act.scale), step.belief == :myth))
  @namesake = if grandest is some(step) and step.act.is_performed() {
    step.act.action
  } else {
    none
  }
}

// How much of the day its grander steps take up.
pub fn Custom.crowding(self) -> Int {
  @steps.count(step => step.act.scale == :grand)
    + 2 * @steps.count(step => step.act.scale == :lavish)
}

// Each step whose benefit was plain to see is still done, and still does good.
pub spec fn keeps_plain_benefits(earlier: Custom, later: Custom) -> Bool {
  later.craft == earlier.craft
    and later.steps.size >= earlier.steps.size
    and every index, step in earlier.steps {
      if is_plainly_useful(step.act) {
        later.steps[index].act.action == step.act.action
          and is_plainly_useful(later.steps[index].act)
      }
    }
}

// Each step that the player taught keeps its place and its history, even if it's lost.
pub spec fn keeps_taught_steps(earlier: Custom, later: Custom) -> Bool {
  later.steps.size >= earlier.steps.size and every index, step in earlier.steps {
    if step.origin is :lesson(..) { is_later_form(step, later.steps[index]) }
  }
}

// Whatever befalls a step, its place in the custom is for that same action.
pub spec fn keeps_places(earlier: Custom, later: Custom) -> Bool {
  later.steps.size >= earlier.steps.size
    and every index, step in earlier.steps { later.steps[index].act.action == step.act.action }
}
