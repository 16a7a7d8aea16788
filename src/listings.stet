// Which of a ceremony's steps the player is shown, and so can name by number. This keeps rule 7 of
// NOTES.md: a step that the player left being performed is never missing on the next visit.
import ./steps { Step }
import ./village { Village }
import ./visits { Visit }

// The indexes of the steps that the player is shown, in the order of the ceremony. A lost step is
// shown only if the player taught it, left it being performed on the last visit, or stopped it
// today.
pub fn listed_steps(village: Village, last_visit: Visit, custom_index: Size) -> List<Size> {
  require custom_index < village.customs.size
  claim if custom_index < last_visit.acts.size {
    every index, act in last_visit.acts[custom_index] {
      if index < village.customs[custom_index].steps.size and act.scale != :lost {
        result.count(listed => listed == index) == 1
      }
    }
  }

  custom = village.customs[custom_index]
  var shown = List<Size>()
  for index, step in custom.steps {
    invariant every listed in shown { listed < index }

    if step.act.is_performed()
        or step.origin is :lesson(..)
        or last_visit.left_performing(custom_index, index)
        or has_changed_today(village, step) {
      shown.push(index)
    }
  }

  shown.sorted_by(index => match village.incident_behind(custom.steps[index]) {
    some((incident, _)) if incident.opens => 0
    none => 1
    some(_) => 2
  })
}

// A step that the player stopped today stays listed, so that the numbers don't shift during a
// visit.
fn has_changed_today(village: Village, step: Step) -> Bool {
  step.history.last()?.year == village.year
}
