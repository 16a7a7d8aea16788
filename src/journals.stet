// All that the player has done to a village. That and the seed are enough to bring it back, since
// the same seed and deeds always give the same centuries.
import bytes { Bytes }
import ./lessons { Lesson }
import ./refusals { Refusal }
import ./steps { Remedy }
import ./village { Centuries, Village }
import ./visits { Visit }

// `index` is a place in the village's customs, and `step_index` one in that custom's steps.
// A long sleep isn't kept as a run of plain ones, which would have a visit between each two.
pub type Deed =
  | teach(Lesson)
  | tend(index: Size, step_index: Size, remedy: Remedy)
  | sleep
  | long_sleep(Centuries)

pub data Journal { seed: Int, deeds: List<Deed> = [] }
pub Journal is Bytes { is_saved = true }

// A sleep of one century has a case of its own, since saves have always held it that way.
pub fn sleep_for(centuries: Centuries) -> Deed {
  if centuries == 1 { :sleep } else { :long_sleep(centuries) }
}

// All the words in the deed, run together.
pub fn Deed.words(self) -> Text {
  match self {
    :teach(lesson) => lesson.steps.map(step => step.own_words + step.reason.words).join("")
    :tend(_, _, :tell(reason)) => reason.words
    :tend(..) | :sleep | :long_sleep(_) => ""
  }
}

// Playing and replaying both come through here.
pub fn carry_out(deed: Deed, edit village: Village, edit last_visit: Visit) {
  claim if succeeds {
    identical(after(old village, old last_visit, deed), (village, last_visit))
  }

  claim if fails {
    after(old village, old last_visit, deed) is none
      and identical((village, last_visit), (old village, old last_visit))
  }

  match deed {
    :teach(lesson) => village.teach(lesson)
    :tend(index, step_index, remedy) => {
      if index >= village.customs.size or step_index >= village.customs[index].steps.size {
        fail Refusal.unknown_step
      }

      village.tend(index, step_index, remedy)
    }
    :sleep => go_under(1, edit village, edit last_visit)
    :long_sleep(centuries) => go_under(centuries, edit village, edit last_visit)
  }
}

fn go_under(centuries: Centuries, edit village: Village, edit last_visit: Visit) {
  last_visit = Visit(village)
  village.pass_centuries(centuries)
}

// The village, and the player's last visit to it. Returns none if the village refuses a deed.
pub fn Journal.replayed(self) -> (Village, Visit)? {
  claim identical(result, outcome(@seed, @deeds))

  var village = Village(@seed), last_visit = Visit(village)
  for done, deed in @deeds {
    invariant identical(outcome(@seed, @deeds[..done]), (village, last_visit))

    carry_out(deed, edit village, edit last_visit) catch _ {
      proof refusal_is_final(@seed, @deeds, done + 1)
      return none
    }
  }

  (village, last_visit)
}

// The one village and last visit that a seed and its deeds lead to, if they could all be done.
pub spec fn outcome(seed: Int, deeds: [Deed]) -> (Village, Visit)? {
  last = deeds.last() else return (Village(seed), Visit(Village(seed)))
  (village, last_visit) = try outcome(seed, deeds[..deeds.size - 1])
  after(village, last_visit, last)
}

// What a deed means. Only claims use this, and it shares no code with `carry_out`, which it checks.
fn after(take village: Village, take last_visit: Visit, deed: Deed) -> (Village, Visit)? {
  match deed {
    :teach(lesson) => village.teach(lesson) catch _ { return none }
    :tend(index, step_index, remedy) => {
      _ = try (try village.customs.get(index)).steps.get(step_index)
      village.tend(index, step_index, remedy) catch _ { return none }
    }
    :sleep => {
      last_visit = Visit(village)
      village.pass_centuries(1)
    }
    :long_sleep(centuries) => {
      last_visit = Visit(village)
      village.pass_centuries(centuries)
    }
  }

  (village, last_visit)
}

proof fn refusal_is_final(seed: Int, deeds: [Deed], count: Int) {
  require 0 <= count <= deeds.size and outcome(seed, deeds[..count]) is none
  claim outcome(seed, deeds) is none

  if count < deeds.size { refusal_is_final(seed, deeds[..deeds.size - 1], count) }
}
