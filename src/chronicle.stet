// The village's record of what really happened.
import ./crafts { Craft, Incident }
import ./lessons { Lesson }
import ./materials { Material }
import ./steps { Step }

pub type Event =
  | taught(Lesson)
  | tended(Craft)  // by the player
  | befell(Incident, during: Craft)
  | reformed(Craft)
  | shortage(Material)
  | used_up(Material, by: Craft)  // by a lavish ceremony
  | plenty(Material)
  | stopped_working(Craft)
  | started_working(Craft)

pub data Entry { year: Int, event: Event }

// The step's origin is in the chronicle, and what's recorded there gave rise to this very action.
// It's the lesson that began this custom, or an incident that befell this ceremony since then.
pub spec fn descends_from(step: Step, craft: Craft, taught_in: Int, chronicle: [Entry]) -> Bool {
  match step.origin {
    :lesson(entry, position) => entry < chronicle.size
      and chronicle[entry].year == taught_in
      and chronicle[entry].event is :taught(lesson)
      and lesson.craft == craft
      and position < lesson.steps.size
      and lesson.steps[position].action == step.act.action
    :incident(entry) => entry < chronicle.size
      and chronicle[entry].year > taught_in
      and chronicle[entry].event is :befell(incident, during)
      and during == craft
      and (incident.craft is none or incident.craft == craft)
      and incident.action == step.act.action
  }
}
