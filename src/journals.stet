// All that the player has done to a village. That and the seed are enough to bring it back, since
// the same seed and deeds always give the same centuries.
import bytes { Bytes }
import ./lessons { Lesson }
import ./refusals { Refusal }
import ./steps { Remedy }
import ./village { Village }

// `index` is a place in the village's customs, and `step_index` one in that custom's steps.
pub type Deed = teach(Lesson) | tend(index: Size, step_index: Size, remedy: Remedy) | sleep

pub data Journal { seed: Int, deeds: List<Deed> = [] }
pub Journal is Bytes { is_saved = true }

// All the words in the deed, run together.
pub fn Deed.words(self) -> Text {
  match self {
    :teach(lesson) => lesson.steps.map(step => step.own_words + step.reason.words).join("")
    :tend(_, _, :tell(reason)) => reason.words
    :tend(..) | :sleep => ""
  }
}

// Playing and replaying both come through here.
pub fn carry_out(deed: Deed, edit village: Village) {
  match deed {
    :teach(lesson) => village.teach(lesson)
    :tend(index, step_index, remedy) => {
      if index >= village.customs.size or step_index >= village.customs[index].steps.size {
        fail Refusal.unknown_step
      }

      village.tend(index, step_index, remedy)
    }
    :sleep => village.pass_century()
  }
}

// Returns none if the village refuses one of the deeds.
pub fn Journal.replayed(self) -> Village? {
  var village = Village(@seed)
  for deed in @deeds {
    carry_out(deed, edit village) catch _ { return none }
  }

  village
}
