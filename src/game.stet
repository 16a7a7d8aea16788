// Carries out the player's commands. It uses no ports.
import ./annals
import ./commands { Command }
import ./crafts { Craft }
import ./customs { Custom, keeps_places }
import ./festivals
import ./journals { Deed, Journal, outcome }
import ./keepers
import ./lessons { Lesson }
import ./listings
import ./materials { Supplies }
import ./page { Page }
import ./refusals { Refusal }
import ./scenes
import ./steps { Remedy, Step }
import ./teaching
import ./tending
import ./village { Village }
import ./visits { Visit, is_record_of }

part game/rules

pub type Game {
  pub readonly village: Village,
  pub readonly last_visit: Visit,
  pub readonly journal: Journal,
  draft: Lesson? = none,    // The lesson that's being prepared.
  watching: Craft? = none,  // The ceremony that step numbers refer to, outside a lesson.
}
  // Step numbers refer to just one list at a time.
  claim @draft is none or @watching is none

  // The journal accounts for everything in the village, even its dice, and for the last visit.
  claim identical(outcome(@journal.seed, @journal.deeds), (@village, @last_visit))

  // Nothing is taken back: the village is never swapped for another, or for an earlier one.
  claim every method {
    @village.seed == old @village.seed and (old @village).chronicle.is_prefix_of(@village.chronicle)
  }

pub fn Game.new(seed: Int) -> Game {
  village = Village(seed)
  Game { last_visit: Visit(village), village, journal: Journal { seed } }
}

// The game as it stood after the journal's last deed, with no lesson open and no ceremony watched.
pub fn Game.resumed(take journal: Journal) -> Game? {
  (village, last_visit) = try journal.replayed()
  Game { village, last_visit, journal }
}

// Any game comes back from its journal, just as it was but for an open lesson or a watch.
pub proof fn comes_back_as_it_was(left: Game) {
  claim Game.resumed(left.journal) is some(game)
    and identical(game, Game { ..left, draft: none, watching: none })
}

pub fn Game.opening(self) -> Page {
  var page = Page()
  scenes.opening(edit page, @village)
  page
}

pub fn Game.reopening(self) -> Page {
  var page = Page()
  scenes.reopening(edit page, @village)
  page
}

// Fails with a Refusal. game/rules.stet spells out each of the claims.
pub fn Game.obey(edit self, command: Command, edit page: Page) {
  claim if fails { changes_nothing_but_the_watch(old self, self) }
  claim only_a_deed_counts(old self, self, command)
  claim keeps_or_cancels_the_lesson(old self, self, command)
  claim leaves_no_stale_watch(old self, self, command)
  claim if command is :teach(none) | :watch(none) { fails }

  claim keeps_time(old self, self, command)
  claim lists_what_was_left(old self, self)

  claim before Village.teach(_, lesson) { old @draft == lesson }
  claim before Village.tend(village, index, step_index, remedy) {
    asks_for(command, remedy) and points_at(old self, command, village, index, step_index)
  }

  claim before annals.read_out(_, _, since_year) { reads_from(old self, command, since_year) }

  if @draft is some(draft) {
    @obey_in_lesson(draft, command, edit page)
  } else {
    @obey_on_shore(command, edit page)
  }
}

fn Game.obey_on_shore(edit self, command: Command, edit page: Page) {
  proved require @draft is none

  // Even if this is refused, the next step number mustn't land on the ceremony before.
  if command is :teach(_) | :watch(_) | :sleep(_) { @watching = none }

  match command {
    :look => scenes.shore(edit page, @village)
    :teach(craft) => @begin_lesson(craft else fail Refusal.unknown_craft, edit page)
    :watch(craft) => @watch(craft else fail Refusal.unknown_craft, edit page)
    :chronicle(is_whole) =>
      annals.read_out(edit page, @village, if is_whole { 0 } else { @last_visit.year })
    :sleep(centuries) => {
      @carry_out(journals.sleep_for(centuries))
      scenes.arrival(edit page, @village, @last_visit.households)
    }
    :ask_about_custom => keepers.ask_about_custom(edit page, @village, @village.customs[@watched()])
    :ask(number) => {
      (custom, step) = @step_at(@place_of(number))
      keepers.ask_about_step(edit page, @village, custom, step)
    }
    :trace(number) => annals.trace_descent(edit page, @village, @step_at(@place_of(number)).1)
    :give_reason(number, manner, words) => {
      place = @place_of(number)
      (custom, step) = @step_at(place)
      reason = lessons.reason_for(custom.craft, step.act.action, manner, words)
      @tend(place, :tell(reason), edit page)
    }
    :repair(number) => @tend(@place_of(number), :repair, edit page)
    :drop(number) => @tend(@place_of(number), :drop, edit page)
    :list_materials(_) | :use_material(..) | :invent(_) | :done | :cancel =>
      fail Refusal.no_lesson_open
  }
}

fn Game.begin_lesson(edit self, craft: Craft, edit page: Page) {
  proved require @watching is none

  if @village.refusal_to_teach(craft) is some(refusal) { fail refusal }
  draft = Lesson(craft, @village.supplies)
  if @village.customs.is_empty() { teaching.advice_on_lessons(edit page) }
  if @village.find(craft) is some(index) {
    teaching.caution_on_reteaching(edit page, @village, @village.customs[index])
  }

  teaching.lesson(edit page, draft)
  @draft = draft
}

fn Game.watch(edit self, craft: Craft, edit page: Page) {
  proved require @draft is none

  index = @village.find(craft) else fail Refusal.not_taught
  listed = listings.listed_steps(@village, @last_visit, index)
  festivals.watch(edit page, @village, @village.customs[index], listed)
  tending.options_at_ceremony(edit page, @village, @village.customs[index])
  @watching = craft
}

// The index of the custom that's being watched.
fn Game.watched(self) -> Size {
  craft = @watching else fail Refusal.not_watching
  @village.find(craft) else panic("no custom is ever removed")
}

// `index` is a place in the village's customs, and `step_index` one in that custom's steps.
data Place { index: Size, step_index: Size }

// Finds the step that's listed under the number, in the ceremony that's being watched.
fn Game.place_of(self, number: Int) -> Place {
  index = @watched()
  listed = listings.listed_steps(@village, @last_visit, index)
  Place { index, step_index: listed[index_of(number, listed.size)] }
}

fn Game.step_at(self, place: Place) -> (read Custom, read Step) {
  custom = @village.customs[place.index]
  (custom, custom.steps[place.step_index])
}

fn Game.tend(edit self, place: Place, remedy: Remedy, edit page: Page) {
  Place { index, step_index } = place
  @carry_out(:tend(index, step_index, remedy))
  tending.after_remedy(edit page, @village, @village.customs[index], step_index, remedy)
}

fn Game.obey_in_lesson(edit self, draft: Lesson, command: Command, edit page: Page) {
  proved require @watching is none

  match command {
    :look => teaching.lesson(edit page, draft)
    :list_materials(number) => {
      step = draft.steps[index_of(number, draft.steps.size)]
      virtue = step.action.virtue else fail Refusal.needs_no_material
      teaching.materials_for(edit page, virtue, @village.supplies)
    }
    :done => {
      @carry_out(:teach(draft))
      @draft = none
      index = @village.find(draft.craft) else panic("the craft has just been taught")
      teaching.after_lesson(edit page, @village, @village.customs[index])
    }
    :teach(none) | :watch(none) => fail Refusal.unknown_craft
    :cancel => {
      @draft = none
      scenes.shore(edit page, @village)
    }
    else => {
      changed = revised(draft, command, @village.supplies)
      teaching.lesson(edit page, changed)
      @draft = changed
    }
  }
}

// Every change to the village has to come through here, or a resumed game would lack it.
fn Game.carry_out(edit self, take deed: Deed) {
  journals.carry_out(deed, edit @village, edit @last_visit)
  @journal.deeds.push(deed)
}

fn revised(take draft: Lesson, command: Command, supplies: Supplies) -> Lesson {
  size = draft.steps.size
  match command {
    :give_reason(number, manner, words) => draft.give_reason(index_of(number, size), manner, words)
    :use_material(number, material) =>
      draft.choose_material(index_of(number, size), material, supplies)
    :drop(number) => _ = draft.steps.remove(index_of(number, size))
    :invent(words) => draft.invent(words)
    else => fail Refusal.lesson_open
  }

  draft
}

// Steps are shown with numbers that start at 1.
fn index_of(number: Int, step_count: Size) -> Size {
  if not 1 <= number <= step_count { fail Refusal.unknown_step }
  number - 1
}
