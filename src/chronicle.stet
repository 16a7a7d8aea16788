// The village's record of what really happened.
import ./acts { Act }
import ./crafts { Craft, Incident }
import ./histories { Form, is_accounted_for }
import ./lessons { Lesson }
import ./materials { Material }
import ./steps { Origin, Step }

pub type Event =
  | taught(Lesson)
  | tended(Craft)  // by the player
  | befell(Incident, during: Craft)
  | reformed(Craft)
  | shortage(Material)
  | used_up(Material, by: Craft)  // by a lavish ceremony
  | plenty(Material)
  | stopped_working(Craft)
  | started_working(Craft)

pub data Entry { year: Int, event: Event }

// The step's origin is in the chronicle, and what's recorded there gave rise to this very action.
// It's the lesson that began this custom, or an incident that befell this ceremony since then.
pub spec fn descends_from(step: Step, craft: Craft, taught_in: Int, chronicle: [Entry]) -> Bool {
  match step.origin {
    :lesson(entry, position) => entry < chronicle.size
      and chronicle[entry].year == taught_in
      and chronicle[entry].event is :taught(lesson)
      and lesson.craft == craft
      and position < lesson.steps.size
      and lesson.steps[position].action == step.act.action
    :incident(entry) => entry < chronicle.size
      and chronicle[entry].year > taught_in
      and chronicle[entry].event is :befell(incident, during)
      and during == craft
      and (incident.craft is none or incident.craft == craft)
      and incident.action == step.act.action
  }
}

// The step's origin and its history, which are what a trace reads out, add up to the step as it is.
pub spec fn is_fully_traced(step: Step, chronicle: [Entry]) -> Bool {
  first_form(step.origin, chronicle) is some(first) and is_accounted_for(step, first)
}

spec fn first_form(origin: Origin, chronicle: [Entry]) -> Form? {
  match origin {
    :lesson(entry, position) => {
      :taught(lesson) = (try chronicle.get(entry)).event else return none
      taught = try lesson.steps.get(position)
      Form {
        act: Act { action: taught.action, material: taught.material },
        belief: :told(taught.reason),
      }
    }
    :incident(entry) => {
      :befell(incident, _) = (try chronicle.get(entry)).event else return none
      Form { act: Act { action: incident.action, material: none }, belief: :memory }
    }
  }
}
