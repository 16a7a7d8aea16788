// A lesson, as the player prepares it: steps with reasons.
import ./crafts { Action, Craft }
import ./lore
import ./materials { Material, Supplies }
import ./refusals { Refusal, refusal_of_second }
import ./steps { Manner, Reason }

// Only an invented step has `own_words`, which say what to do.
pub data TaughtStep { action: Action, material: Material?, reason: Reason, own_words: Text = "" }

pub data Lesson { craft: Craft, steps: List<TaughtStep> }

// The whole craft, with the best materials at hand and the true reasons.
pub fn Lesson.new(craft: Craft, supplies: Supplies) -> Lesson {
  steps = craft.actions().map(action => TaughtStep {
    action,
    material: action.virtue.map(virtue => supplies.best_for(virtue)),
    reason: reason_for(craft, action, :explanation, ""),
  })

  Lesson { craft, steps }
}

// Uses the player's words if there are any.
pub fn reason_for(craft: Craft, action: Action, manner: Manner, words: Str) -> Reason {
  usual = if manner == :warning {
    lore.of_craft(craft).threat
  } else {
    lore.of_action(action).reason
  }

  Reason { manner, words: if words.is_empty() { usual } else { words } }
}

pub fn Lesson.give_reason(edit self, index: Size, manner: Manner, words: Str) {
  require index < @steps.size

  for other, step in @steps {
    if other != index
        and step.reason.manner == manner
        and refusal_of_second(manner) is some(refusal) {
      fail refusal
    }
  }

  @steps[index].reason = reason_for(@craft, @steps[index].action, manner, words)
}

// Any material that's at hand may be taught, even a useless one.
pub fn Lesson.choose_material(edit self, index: Size, material: Material, supplies: Supplies) {
  require index < @steps.size

  if @steps[index].material is none { fail Refusal.needs_no_material }
  if not supplies.has(material) { fail Refusal.scarce_material }
  @steps[index].material = material
}

pub fn Lesson.invent(edit self, own_words: Str) {
  reason = reason_for(@craft, :invented, :explanation, "")
  @steps.push(TaughtStep { action: :invented, material: none, reason, own_words })
}
