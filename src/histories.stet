// What a step's history has to say about it. Only claims use this, and it shares no code with the
// drift in steps.stet, which it checks.
import ./acts { Act, Scale, is_plainly_useful }
import ./steps { Belief, Change, DatedChange, Step }

// How a step is done at some time, and what's believed about it.
pub spec data Form { act: Act, belief: Belief }

// Someone who knew how the step began, and read its history, would know just how it stands today.
pub spec fn is_accounted_for(step: Step, first: Form) -> Bool {
  replayed(first, step.history) == Form { act: step.act, belief: step.belief }
}

// The later step's history adds all that has happened to it, and takes nothing back.
pub spec fn continues_history(earlier: Step, later: Step) -> Bool {
  earlier.history.is_prefix_of(later.history) and every first: Form {
    if is_accounted_for(earlier, first) { is_accounted_for(later, first) }
  }
}

pub spec fn remedies_in(history: [DatedChange]) -> Int {
  history.count(dated => dated.change is :remedied(_))
}

// Returns none if some change couldn't have happened to the step as it then was.
pub spec fn replayed(first: Form, history: [DatedChange]) -> Form? {
  last = history.last() else return first
  form = replayed(first, history[..history.size - 1]) else return none
  if could_happen(last.change, form) { changed(form, last.change) } else { none }
}

spec fn could_happen(change: Change, form: Form) -> Bool {
  // Only the player can do anything to a step that's lost.
  if form.act.scale == :lost { return change is :remedied(_) }

  is_understood = form.belief is :told(reason) and reason.manner != :warning
  is_valued = is_understood or is_plainly_useful(form.act)
  match change {
    :forgot(forgotten) => form.belief == :told(forgotten)
    :forgot_incident => form.belief == :memory
    :made_myth | :made_legend(_) => form.belief == :habit
    :grew(scale) => Int(scale) == Int(form.act.scale) + 1 and impresses(form)
    :withered(scale) =>
      Int(scale) == Int(form.act.scale) - 1 and not impresses(form) and not is_valued
    :banned => form.act.scale == :lavish and not is_valued
    :replaced(missing, substitute) => form.act.material == missing
      and missing.is_precious
      and if is_valued and form.act.action.virtue is not none {
        substitute.virtue == form.act.action.virtue
      } else {
        substitute.look == missing.look
      }
    :took_up(material) => material.virtue == form.act.action.virtue
    :put_right => is_understood
    :given_up => is_understood and form.act.action.effect is :spoils(_)
    :remedied(_) => true
  }
}

spec fn impresses(form: Form) -> Bool {
  form.act.action.is_showy
    or (form.act.material is some(material) and material.is_precious)
    or (form.belief is :told(reason) and reason.manner == :warning)
}

spec fn changed(form: Form, change: Change) -> Form {
  match change {
    :forgot(_) | :forgot_incident => Form { ..form, belief: :habit }
    :made_myth => Form { ..form, belief: :myth }
    :made_legend(incident) => Form { ..form, belief: :legend(incident) }
    :remedied(:tell(reason)) => Form { ..form, belief: :told(reason) }
    :grew(scale) | :withered(scale) => Form { ..form, act: Act { ..form.act, scale } }
    :put_right | :remedied(:repair) => Form { ..form, act: Act { ..form.act, scale: :plain } }
    :replaced(_, material) | :took_up(material) => Form {
      ..form,
      act: Act { ..form.act, material },
    }
    :given_up | :banned | :remedied(:drop) => Form {
      act: Act { ..form.act, scale: :lost },
      belief: :habit,
    }
  }
}
