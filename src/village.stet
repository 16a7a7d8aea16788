// The village through the centuries. Only this module can change its customs or its chronicle.
import random { Rng }
import ./acts { is_really_done }
import ./chronicle { Entry, Event, descends_from, is_fully_traced }
import ./crafts { Craft, Incident }
import ./customs { Custom, does_its_job, keeps_places, keeps_plain_benefits, keeps_taught_steps }
import ./households
import ./lessons { Lesson, TaughtStep }
import ./materials { Material, Supplies }
import ./refusals { Refusal }
import ./shortages
import ./steps { Remedy, Step, happens }

// All chances are percentages, for one decade.
const incident_chance = 14
const reform_chance = 8

const crowding_for_reform = 7  // A ceremony has to be this overgrown before anyone objects.
const most_observances = 4  // A ceremony has no room for more steps that began with an incident.
const years_between_repeats = 300  // The same incident doesn't happen again any sooner.

// How long the player can stay under.
pub type Centuries = Int where 1 <= it <= 100

pub type Village {
  pub readonly seed: Int,
  pub readonly year: Int = 0,
  pub readonly households: Int = households.on_bare_shore,
  pub readonly customs: List<Custom> = [],
  pub readonly chronicle: List<Entry> = [],
  pub readonly supplies: Supplies = Supplies(),
  rng: Rng,
}
  // Every step descends from its own custom's lesson, or from a recorded event at that ceremony.
  claim every custom in @customs {
    every step in custom.steps {
      descends_from(step, custom.craft, custom.taught_in, @chronicle)
    }
  }

  // Nothing happens to a step that its trace leaves out.
  claim every custom in @customs {
    every step in custom.steps { is_fully_traced(step, @chronicle) }
  }

  // Nothing is taught or tended ahead of time, and a craft has just one custom.
  claim every custom in @customs { custom.taught_in <= custom.tended_in <= @year }
  claim every index, custom in @customs {
    every other in 0..index { @customs[other].craft != custom.craft }
  }

  // The village is never smaller than the bare shore supports, or larger than its customs could.
  claim 12 <= @households <= 12 + 20 * @customs.size

  // What's in the chronicle is never changed or struck out.
  claim every method { (old @chronicle).is_prefix_of(@chronicle) }

  // A step can be known by its place from one visit to the next, until its craft is taught afresh.
  claim every method except [teach] { all_keep_places(old @customs, @customs) }

  // Only the player can put an end to a step whose benefit is plain.
  claim every method except [teach, tend] { all_keep_plain_benefits(old @customs, @customs) }

  // Nothing else takes a taught step out of its custom, rewrites its past or speaks for the player.
  claim every method except [teach, tend] { all_keep_taught_steps(old @customs, @customs) }

pub fn Village.new(seed: Int) -> Village { Village { seed, rng: random.new(seed) } }

pub fn Village.find(self, craft: Craft) -> Size? {
  @customs.find_where(custom => custom.craft == craft)
}

// Looks up one of this village's steps in the lesson that it came from.
pub fn Village.as_taught(self, step: Step) -> read TaughtStep? {
  :lesson(entry, position) = step.origin else return none
  :taught(lesson) = @chronicle[entry].event else panic("a step descends from its origin")
  lesson.steps[position]
}

// Looks up the incident that one of this village's steps began with, and its year.
pub fn Village.incident_behind(self, step: Step) -> (Incident, Int)? {
  :incident(entry) = step.origin else return none
  :befell(incident, _) = @chronicle[entry].event else panic("a step descends from its origin")
  (incident, @chronicle[entry].year)
}

pub fn Village.entries_since(self, year: Int) -> [Entry] {
  @chronicle[@chronicle.partition_point(entry => entry.year < year)..]
}

pub fn Village.has_taught_today(self) -> Bool { @customs.any(custom => custom.taught_in == @year) }

pub fn Village.refusal_to_teach(self, craft: Craft) -> Refusal? {
  if @has_taught_today() { return :second_lesson }
  if @find(craft) is some(index) and @customs[index].tended_in == @year { return :second_chance }
  none
}

// Teaching a craft again replaces its custom, and spends the one chance with it.
pub fn Village.teach(edit self, lesson: Lesson) {
  // There's one lesson a visit.
  claim if (old self).has_taught_today() { fails }
  claim if succeeds { @has_taught_today() }
  claim fails
    == (lesson.steps.is_empty() or any custom in old @customs {
      custom.taught_in == @year or (custom.craft == lesson.craft and custom.tended_in == @year)
    })

  // It's no way to get a second chance, with this custom or with any other.
  claim @year == old @year and @customs.size >= (old @customs).size
  claim every index, custom in old @customs {
    if custom.tended_in == @year or custom.craft != lesson.craft { @customs[index] == custom }
  }

  claim if fails { identical(self, old self) }

  claim identical(self, Village { ..old self, customs: @customs, chronicle: @chronicle })

  // The custom begins with every step of the lesson.
  claim if succeeds {
    any custom in @customs { custom == Custom(lesson, @year, (old @chronicle).size) }
  }

  // The chronicle gets the lesson just as it was given.
  claim if succeeds {
    @chronicle == old @chronicle + [Entry { year: @year, event: :taught(lesson) }]
  }

  if @refusal_to_teach(lesson.craft) is some(refusal) { fail refusal }
  if lesson.steps.is_empty() { fail Refusal.empty_lesson }

  custom = Custom(lesson, @year, @chronicle.size)
  @record(@year, :taught(lesson))
  if @find(lesson.craft) is some(index) { @customs[index] = custom } else { @customs.push(custom) }
}

// Spends this visit's one chance with the custom at `index`.
pub fn Village.tend(edit self, index: Size, step_index: Size, remedy: Remedy) {
  require index < @customs.size and step_index < @customs[index].steps.size
  spec before = old @customs[index]
  claim if before.tended_in == @year or before.taught_in == @year { fails }
  claim if succeeds { @customs[index].tended_in == @year }
  claim if fails { identical(self, old self) }

  // The chance is a real one: a harmless step that no longer counts can be made to count again.
  claim if remedy == :repair
      and before.taught_in < @year
      and before.tended_in < @year
      and before.steps[step_index].act.action.effect is not :spoils(_)
      and not is_really_done(before.steps[step_index].act) {
    succeeds and is_really_done(@customs[index].steps[step_index].act)
  }

  // A repair never stops a ceremony from working, and never brings back or keeps up a harm.
  claim if remedy == :repair and does_its_job(before) { does_its_job(@customs[index]) }
  claim if remedy == :repair and succeeds {
    @customs[index].steps[step_index].act.action.effect is not :spoils(_)
  }

  // A step that's still performed can always be explained, or stopped.
  claim if before.tended_in < @year
      and before.steps[step_index].act.scale != :lost
      and (remedy == :drop or (remedy is :tell(reason) and reason.manner == :explanation)) {
    succeeds
  }

  // No step gets a song or a warning that another one already has.
  claim if remedy is :tell(reason)
      and reason.manner != :explanation
      and not before.steps[step_index].is_told_as(reason.manner)
      and before.steps.any(step => step.is_told_as(reason.manner)) {
    fails
  }

  // An explanation, a song or a warning is taken to heart, and changes nothing that's done today.
  claim if succeeds and remedy is :tell(reason) {
    @customs[index].steps[step_index].belief == :told(reason)
      and @customs[index].steps[step_index].act == before.steps[step_index].act
  }

  // A repair changes what's done and not what's believed, and a step that's dropped is gone.
  claim if succeeds and remedy == :repair {
    is_really_done(@customs[index].steps[step_index].act)
      and @customs[index].steps[step_index].belief == before.steps[step_index].belief
  }

  claim if succeeds and remedy == :drop { @customs[index].steps[step_index].act.scale == :lost }

  // The rest of the ceremony stays as it was, and so do the supplies, the households and the dice.
  claim @customs[index].steps.size == before.steps.size
  claim every other, step in before.steps {
    other == step_index or @customs[index].steps[other] == step
  }

  claim @customs[index]
    == Custom { ..before, steps: @customs[index].steps, tended_in: @customs[index].tended_in }
  claim identical(self, Village { ..old self, customs: @customs, chronicle: @chronicle })

  // It costs nothing at any other ceremony, and neither spends nor gives back the day's lesson.
  claim @has_taught_today() == (old self).has_taught_today()
  claim @year == old @year and @customs.size == (old @customs).size
  claim every other, custom in @customs { other == index or custom == (old @customs)[other] }

  if @customs[index].refusal_of(remedy, step_index, @year) is some(refusal) { fail refusal }

  worked = @customs[index].works()
  @customs[index].steps[step_index].apply(remedy, @year, @supplies)
  @customs[index].tended_in = @year
  @record(@year, :tended(@customs[index].craft))
  @record_verdict(index, @year, worked)
}

pub fn Village.pass_centuries(edit self, centuries: Centuries) {
  claim @year == old @year + 100 * centuries

  // It's the very village that as many plain sleeps would give, even its dice.
  claim identical(self, after_plain_sleeps(old self, centuries))

  // The next visit has its lesson, and its chance with every ceremony.
  claim every custom in @customs { custom.taught_in < @year and custom.tended_in < @year }

  for passed in 0..centuries {
    invariant identical(self, after_plain_sleeps(old self, passed))

    @pass_century()
  }
}

spec fn after_plain_sleeps(village: Village, count: Int) -> Village {
  if count <= 0 { village } else { after_plain_sleep(after_plain_sleeps(village, count - 1)) }
}

// Only claims use this. A spec function can't make a call that edits.
fn after_plain_sleep(take village: Village) -> Village {
  village.pass_century()
  village
}

pub fn Village.pass_century(edit self) {
  claim @year == old @year + 100

  // The next visit has its lesson, and its chance with every ceremony.
  claim every custom in @customs { custom.taught_in < @year and custom.tended_in < @year }

  // A village doesn't prosper in a century when no custom did any good.
  claim if has_no_new_good_years(old @customs, @customs) { @households <= max(old @households, 12) }

  // Nor does it fail to prosper while a custom works for the whole of one.
  claim if has_good_run(old @customs, @customs, 100) {
    @households >= min(old @households + 10, 32)
  }

  for decade in 0..10 {
    invariant every index, custom in old @customs {
      custom.good_years <= @customs[index].good_years
    }

    // Good years are never taken back, so a century with none had none in any of its decades.
    invariant if has_no_new_good_years(old @customs, @customs) {
      @households <= max(old @households, 12)
    }

    invariant every index, custom in old @customs {
      @customs[index].good_years <= custom.good_years + 10 * decade
    }

    invariant if has_good_run(old @customs, @customs, 10 * decade) {
      @households >= min(old @households + decade, 32)
    }

    year = @year + 10 * decade + @rng.between(1, 9)
    @change_supplies(year)
    spec earlier = @customs
    for index in 0..@customs.size {
      invariant every other, custom in @customs {
        custom.good_years
          == earlier[other].good_years + if other < index and does_its_job(custom) { 10 } else { 0 }
      }

      @age_custom(index, year)
    }

    @households = households.after_a_decade(@households, @customs)
  }

  @year += 100
}

spec fn all_keep_places(earlier: [Custom], later: [Custom]) -> Bool {
  later.size == earlier.size
    and every index, custom in earlier { keeps_places(custom, later[index]) }
}

spec fn all_keep_plain_benefits(earlier: [Custom], later: [Custom]) -> Bool {
  later.size == earlier.size
    and every index, custom in earlier { keeps_plain_benefits(custom, later[index]) }
}

spec fn all_keep_taught_steps(earlier: [Custom], later: [Custom]) -> Bool {
  later.size == earlier.size
    and every index, custom in earlier { keeps_taught_steps(custom, later[index]) }
}

spec fn has_no_new_good_years(earlier: [Custom], later: [Custom]) -> Bool {
  later.size == earlier.size
    and every index, custom in earlier { later[index].good_years == custom.good_years }
}

spec fn has_good_run(earlier: [Custom], later: [Custom], years: Int) -> Bool {
  later.size == earlier.size
    and any index, custom in earlier { later[index].good_years == custom.good_years + years }
}

fn Village.age_custom(edit self, index: Size, year: Int) {
  require index < @customs.size
  proved require year > @year
  claim @year == old @year and all_keep_plain_benefits(old @customs, @customs)
  claim @households == old @households
  claim every other, custom in @customs { other == index or custom == (old @customs)[other] }

  // The decade counts as a good one just if the custom works at the end of it.
  claim @customs[index].good_years
    == (old @customs)[index].good_years + if does_its_job(@customs[index]) { 10 } else { 0 }

  worked = @customs[index].works()
  recent = @incidents_since(year - years_between_repeats)
  @customs[index].age(year, @supplies, recent.last(), edit @rng)

  // Without these steps, one for each stage of the decade, the proof takes a long search.
  prove all_keep_taught_steps(old @customs, @customs)
  if happens(incident_chance, edit @rng) { @have_incident(index, year, recent) }
  prove all_keep_taught_steps(old @customs, @customs)
  if happens(reform_chance, edit @rng) { @reform(index, year) }
  prove all_keep_taught_steps(old @customs, @customs)
  @customs[index].rename()

  if @customs[index].works() { @customs[index].good_years += 10 }
  @record_verdict(index, year, worked)
}

// The chronicle only notes when a custom starts or stops working.
fn Village.record_verdict(edit self, index: Size, year: Int, worked: Bool) {
  craft = @customs[index].craft
  works = @customs[index].works()
  if worked and not works { @record(year, :stopped_working(craft)) }
  if works and not worked { @record(year, :started_working(craft)) }
}

fn Village.incidents_since(self, year: Int) -> List<Incident> {
  @entries_since(year)
    .filter_map(entry => if entry.event is :befell(incident, _) { incident } else { none })
}

fn Village.have_incident(edit self, index: Size, year: Int, recent: [Incident]) {
  require index < @customs.size
  proved require year > @year
  claim @year == old @year and all_keep_plain_benefits(old @customs, @customs)

  observances =
    @customs[index].steps.count(step => step.origin is :incident(_) and step.act.is_performed())
  if observances >= most_observances { return }

  craft = @customs[index].craft
  possible = Incident.all.filter(incident => {
    (incident.craft is none or incident.craft == craft)
      and not recent.has(incident)
      and not @customs.any(custom => custom.performs(incident.action))
  })

  incident = @rng.choice(possible) else return

  entry = @chronicle.size
  @record(year, :befell(incident, craft))
  @customs[index].adopt(incident, entry)
}

fn Village.reform(edit self, index: Size, year: Int) {
  require index < @customs.size
  claim @year == old @year and all_keep_plain_benefits(old @customs, @customs)

  if @customs[index].crowding() < crowding_for_reform { return }

  // They start with the newest addition, and only come to the taught steps when those are gone.
  target = @customs[index].steps.find_last_where(step => step.offends_reformers()) else return
  @customs[index].steps[target].ban(year)
  @record(year, :reformed(@customs[index].craft))
}

fn Village.change_supplies(edit self, year: Int) {
  claim @year == old @year and @customs == old @customs

  for material in Material.all {
    event = shortages.change_supply(edit @supplies, material, @customs, edit @rng) else continue
    @record(year, event)
  }
}

fn Village.record(edit self, year: Int, take event: Event) {
  claim @chronicle == old @chronicle + [Entry { year, event: old event }]

  @chronicle.push(Entry { year, event })
}
