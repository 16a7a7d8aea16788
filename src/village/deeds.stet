// What the player can do to the village on a visit.
part of village

pub fn Village.has_taught_today(self) -> Bool { @customs.any(custom => custom.taught_in == @year) }

pub fn Village.refusal_to_teach(self, craft: Craft) -> Refusal? {
  if @has_taught_today() { return :second_lesson }
  if @find(craft) is some(index) and @customs[index].tended_in == @year { return :second_chance }
  none
}

// Teaching a craft again replaces its custom, and spends the one chance with it.
pub fn Village.teach(edit self, lesson: Lesson) {
  // There's one lesson a visit.
  claim if (old self).has_taught_today() { fails }
  claim if succeeds { @has_taught_today() }
  claim fails
    == (lesson.steps.is_empty() or any custom in old @customs {
      custom.taught_in == @year or (custom.craft == lesson.craft and custom.tended_in == @year)
    })

  // It's no way to get a second chance, with this custom or with any other.
  claim @year == old @year and @customs.size >= (old @customs).size
  claim every index, custom in old @customs {
    if custom.tended_in == @year or custom.craft != lesson.craft { @customs[index] == custom }
  }

  claim if fails { identical(self, old self) }

  claim identical(self, Village { ..old self, customs: @customs, chronicle: @chronicle })

  // The custom begins with every step of the lesson.
  claim if succeeds {
    any custom in @customs { custom == Custom(lesson, @year, (old @chronicle).size) }
  }

  // The chronicle gets the lesson just as it was given.
  claim if succeeds {
    @chronicle == old @chronicle + [Entry { year: @year, event: :taught(lesson) }]
  }

  if @refusal_to_teach(lesson.craft) is some(refusal) { fail refusal }
  if lesson.steps.is_empty() { fail Refusal.empty_lesson }

  custom = Custom(lesson, @year, @chronicle.size)
  @record(@year, :taught(lesson))
  if @find(lesson.craft) is some(index) { @customs[index] = custom } else { @customs.push(custom) }
}

// Spends this visit's one chance with the custom at `index`.
pub fn Village.tend(edit self, index: Size, step_index: Size, remedy: Remedy) {
  require index < @customs.size and step_index < @customs[index].steps.size
  spec before = old @customs[index]
  claim if before.tended_in == @year or before.taught_in == @year { fails }
  claim if succeeds { @customs[index].tended_in == @year }
  claim if fails { identical(self, old self) }

  // The chance is a real one: a harmless step that no longer counts can be made to count again.
  claim if remedy == :repair
      and before.taught_in < @year
      and before.tended_in < @year
      and before.steps[step_index].act.action.effect is not :spoils(_)
      and not is_really_done(before.steps[step_index].act) {
    succeeds and is_really_done(@customs[index].steps[step_index].act)
  }

  // A repair never stops a ceremony from working, and never brings back or keeps up a harm.
  claim if remedy == :repair and does_its_job(before) { does_its_job(@customs[index]) }
  claim if remedy == :repair and succeeds {
    @customs[index].steps[step_index].act.action.effect is not :spoils(_)
  }

  // A step that's still performed can always be explained, or stopped.
  claim if before.tended_in < @year
      and before.steps[step_index].act.scale != :lost
      and (remedy == :drop or (remedy is :tell(reason) and reason.manner == :explanation)) {
    succeeds
  }

  // No step gets a song or a warning that another one already has.
  claim if remedy is :tell(reason)
      and reason.manner != :explanation
      and not before.steps[step_index].is_told_as(reason.manner)
      and before.steps.any(step => step.is_told_as(reason.manner)) {
    fails
  }

  // An explanation, a song or a warning is taken to heart, and changes nothing that's done today.
  claim if succeeds and remedy is :tell(reason) {
    @customs[index].steps[step_index].belief == :told(reason)
      and @customs[index].steps[step_index].act == before.steps[step_index].act
  }

  // A repair changes what's done and not what's believed, and a step that's dropped is gone.
  claim if succeeds and remedy == :repair {
    is_really_done(@customs[index].steps[step_index].act)
      and @customs[index].steps[step_index].belief == before.steps[step_index].belief
  }

  claim if succeeds and remedy == :drop { @customs[index].steps[step_index].act.scale == :lost }

  // The rest of the ceremony stays as it was, and so do the supplies, the households and the dice.
  claim @customs[index].steps.size == before.steps.size
  claim every other, step in before.steps {
    other == step_index or @customs[index].steps[other] == step
  }

  claim @customs[index]
    == Custom { ..before, steps: @customs[index].steps, tended_in: @customs[index].tended_in }
  claim identical(self, Village { ..old self, customs: @customs, chronicle: @chronicle })

  // It costs nothing at any other ceremony, and neither spends nor gives back the day's lesson.
  claim @has_taught_today() == (old self).has_taught_today()
  claim @year == old @year and @customs.size == (old @customs).size
  claim every other, custom in @customs { other == index or custom == (old @customs)[other] }

  if @customs[index].refusal_of(remedy, step_index, @year) is some(refusal) { fail refusal }

  worked = @customs[index].works()
  @customs[index].steps[step_index].apply(remedy, @year, @supplies)
  @customs[index].tended_in = @year
  @record(@year, :tended(@customs[index].craft))
  @record_verdict(index, @year, worked)
}
