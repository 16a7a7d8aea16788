// One step of a ceremony, and what ten years can do to it.
import random { Rng }
import ./acts { Act, Scale, is_plainly_useful, is_really_done }
import ./crafts { Incident }
import ./histories { continues_history, remedies_in }
import ./materials { Material, Supplies }

// All chances are percentages, for one decade.
const myth_chance = 16
const fading_memory_chance = 14
const growth_chance = 13
const withering_chance = 12
const mending_chance = 30

// A way of passing on a reason. A warning lasts, but doesn't say what the step is for.
pub table Manner | forgetting_chance: Int | gives_understanding: Bool {
  explanation    | 15                     | true
  song           | 2                      | true
  warning        | 2                      | false
}

// The words make sense when they're quoted alone. phrases.stet fits them into sentences.
pub data Reason { manner: Manner, words: Text }

pub type Belief =
  | told(Reason)
  | memory  // of the incident that the step began with
  | habit
  | myth
  | legend(Incident)  // which had nothing to do with it

// Where a step came from. `entry` is a place in the chronicle, and `position` one in that lesson.
pub type Origin = lesson(entry: Size, position: Size) | incident(entry: Size)

pub fn Origin.entry(self) -> Size {
  match self {
    :lesson(entry, _) | :incident(entry) => entry
  }
}

// What the player can do about a step.
pub type Remedy = tell(Reason) | repair | drop

pub type Change =
  | forgot(Reason)
  | forgot_incident
  | made_myth
  | made_legend(Incident)
  | grew(Scale)
  | withered(Scale)
  | replaced(missing: Material, substitute: Material)
  | put_right
  | took_up(Material)  // as part of being put right or repaired
  | given_up           // by people who understood the harm in it
  | banned
  | remedied(Remedy)

pub data DatedChange { year: Int, change: Change }

pub data Step { act: Act, origin: Origin, belief: Belief, history: List<DatedChange> = [] }

// What a decade holds for a ceremony. `crowding` is how much of the day its grander steps take up,
// and `gossip` is the latest incident in the village.
pub data Times { year: Int, supplies: read Supplies, crowding: Int = 0, gossip: Incident? = none }

pub fn Step.is_understood(self) -> Bool {
  @belief is :told(reason) and reason.manner.gives_understanding
}

pub fn Step.is_told_as(self, manner: Manner) -> Bool {
  @belief is :told(reason) and reason.manner == manner
}

// The last reason that was forgotten, and when, unless a new one has been given since.
pub fn Step.forgotten_reason(self) -> (Reason, Int)? {
  for _, dated in reverse @history {
    if dated.change is :remedied(:tell(_)) { return none }
    if dated.change is :forgot(reason) { return (reason, dated.year) }
  }

  none
}

pub fn Step.is_impressive(self) -> Bool {
  @act.action.is_showy or @act.uses_precious_material() or @is_told_as(:warning)
}

// Whether the step has been skimped, or is done with the wrong thing.
pub fn Step.has_decayed(self) -> Bool {
  @act.scale is :lost | :gesture | :skimped or not @act.has_fit_material()
}

pub fn Step.age(edit self, times: Times, edit rng: Rng) {
  claim is_later_form(old self, self)

  if not @act.is_performed() { return }
  @drift_in_belief(times.year, times.gossip, edit rng)
  @replace_scarce_material(times, edit rng)

  if @is_understood() and @act.action.does_harm() {
    if happens(mending_chance, edit rng) {
      @abandon()
      @record(times.year, :given_up)
    }
  } else if @is_understood() and @has_decayed() {
    if happens(mending_chance, edit rng) {
      @record(times.year, :put_right)
      @restore(times.year, times.supplies)
    }
  } else if @is_impressive() {
    if happens(growth_chance, edit rng) { @grow(times.year) }
  } else if not @is_understood() and not @act.has_plain_benefit() {
    chance = withering_chance + times.crowding
    if happens(if @belief == :habit { chance } else { chance / 2 }, edit rng) {
      @wither(times.year)
    }
  }
}

// The later step has the earlier one's descent and history, and any benefit that was plain to see.
// Nothing that has happened since is put down to the player.
pub spec fn is_later_form(earlier: Step, later: Step) -> Bool {
  later.origin == earlier.origin
    and later.act.action == earlier.act.action
    and continues_history(earlier, later)
    and remedies_in(later.history) == remedies_in(earlier.history)
    and if is_plainly_useful(earlier.act) { is_plainly_useful(later.act) }
}

pub fn happens(percent: Int, edit rng: Rng) -> Bool { rng.below(100) < percent }

pub fn Step.apply(edit self, remedy: Remedy, year: Int, supplies: Supplies) {
  claim @origin == old @origin and @act.action == (old @act).action
  claim continues_history(old self, self)

  // Words alone change nothing that's done, and a repair always makes the step count.
  claim if remedy is :tell(reason) { @act == old @act and @belief == :told(reason) }
  claim if remedy == :repair { is_really_done(@act) and @belief == old @belief }
  claim if remedy == :drop { @act.scale == :lost }

  @record(year, :remedied(remedy))
  match remedy {
    :tell(reason) => @belief = :told(reason)
    :repair => @restore(year, supplies)
    :drop => @abandon()
  }
}

// Reformers go for what's lavish, unless people know or can see the good of it.
pub fn Step.offends_reformers(self) -> Bool {
  @act.scale == :lavish and not @is_understood() and not @act.has_plain_benefit()
}

pub fn Step.ban(edit self, year: Int) {
  proved require @offends_reformers()
  claim is_later_form(old self, self)

  @abandon()
  @record(year, :banned)
}

fn Step.abandon(edit self) {
  @act.scale = :lost
  @belief = :habit
}

// Has the step done at its plain size, and with something that works.
fn Step.restore(edit self, year: Int, supplies: Supplies) {
  @act.scale = :plain
  virtue = @act.action.virtue else return
  is_fine = @act.has_fit_material() and @act.material is some(material) and supplies.has(material)
  if is_fine { return }

  chosen = supplies.best_for(virtue)
  @act.material = chosen
  @record(year, :took_up(chosen))
}

pub fn Step.record(edit self, year: Int, take change: Change) {
  @history.push(DatedChange { year, change })
}

fn Step.drift_in_belief(edit self, year: Int, gossip: Incident?, edit rng: Rng) {
  proved require @act.is_performed()
  claim is_later_form(old self, self)

  match @belief {
    :told(reason) => if happens(reason.manner.forgetting_chance, edit rng) {
      @record(year, :forgot(reason))
      @belief = :habit
    }
    :memory => if happens(fading_memory_chance, edit rng) {
      @record(year, :forgot_incident)
      @belief = :habit
    }
    :habit => if happens(myth_chance, edit rng) {
      if gossip is some(incident) and incident.action != @act.action and rng.below(4) == 0 {
        @record(year, :made_legend(incident))
        @belief = :legend(incident)
      } else {
        @record(year, :made_myth)
        @belief = :myth
      }
    }
    :myth | :legend(_) => {}
  }
}

fn Step.replace_scarce_material(edit self, times: Times, edit rng: Rng) {
  proved require @act.is_performed()
  claim is_later_form(old self, self)

  missing = @act.material else return
  if times.supplies.has(missing) { return }

  // Where the benefit is plain, they would see at once that a mere look-alike had failed.
  knows_its_use = @is_understood() or @act.has_plain_benefit()
  substitute = if knows_its_use and @act.action.virtue is some(virtue) {
    times.supplies.best_for(virtue)
  } else {
    times.supplies.look_alike(missing, edit rng)
  }

  @act.material = substitute
  @record(times.year, :replaced(missing, substitute))
}

fn Step.grow(edit self, year: Int) {
  if @act.scale == :lavish { return }
  @act.scale = @act.scale.larger
  @record(year, :grew(@act.scale))
}

fn Step.wither(edit self, year: Int) {
  @act.scale = @act.scale.smaller
  @record(year, :withered(@act.scale))
}
