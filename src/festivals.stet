// What the player sees on watching a ceremony.
import ./chants
import ./customs { Custom }
import ./lessons { TaughtStep }
import ./lore
import ./materials { Material }
import ./names
import ./page { Page, capitalized }
import ./phrases
import ./steps { Step }
import ./village { Village }

pub fn watch(edit page: Page, village: Village, custom: Custom) {
  page.heading(title(village, custom))
  page.item("", introduction(village, custom))
  page.gap()
  for place, index in program(village, custom) {
    step = custom.steps[index]
    page.numbered(place + 1, performance(village, step))
    if utterance(step, village.year) is some(words) { page.item("       ", words) }
  }

  page.paragraph(verdict(custom))
}

// The indexes of the steps that the player is shown, in the order of the ceremony. A lost step is
// shown only if the player taught it, left it being performed on the last visit, or stopped it
// today.
pub fn program(village: Village, custom: Custom) -> List<Size> {
  claim every index, act in custom.as_left {
    if index < custom.steps.size and act.scale != :lost {
      result.count(listed => listed == index) == 1
    }
  }

  var shown = List<Size>()
  for index, step in custom.steps {
    invariant every listed in shown { listed < index }

    if step.act.is_performed()
        or step.origin is :lesson(..)
        or custom.was_left_performing(index)
        or has_changed_today(village, step) {
      shown.push(index)
    }
  }

  shown.sorted_by(index => match village.incident_behind(custom.steps[index]) {
    some((incident, _)) if incident.opens => 0
    none => 1
    some(_) => 2
  })
}

// A step that the player stopped today stays listed, so that the numbers don't shift during a
// visit.
fn has_changed_today(village: Village, step: Step) -> Bool {
  step.history.last()?.year == village.year
}

pub fn title(village: Village, custom: Custom) -> Text {
  plain_title = lore.of_craft(custom.craft).title
  if custom.taught_in == village.year { return plain_title }

  namesake = custom.namesake else return "the lost art of {plain_title}"
  lore.of_action(namesake).feast
}

fn introduction(village: Village, custom: Custom) -> Text {
  keeper = names.person(village.seed, village.year, :keeper(custom.craft))
  age = village.year - custom.taught_in
  if age == 0 { return "{keeper} runs through today's lesson for you." }

  origin = "You taught it {age.with_commas()} years ago, as {lore.of_craft(custom.craft).title}."
  if custom.steps.any(step => step.act.is_performed()) {
    "{origin} {keeper} is its keeper now, and gives the sign to begin."
  } else {
    "{origin} {keeper} still has the title of keeper, but no duties."
  }
}

fn performance(village: Village, step: Step) -> Text {
  words = lore.of_action(step.act.action)
  sentence = match step.act.scale {
    :lost => "(They no longer {words.deed}.)"
    :gesture => "They {words.gesture}."
    :skimped => "Hurriedly, with nobody watching, they {words.deed}."
    :plain => "They {words.deed}."
    :grand => "They {words.grand}."
    :lavish => "They {words.lavish}."
  }

  filled(sentence, step.act.material, own_words(village, step))
}

// A song is sung whole. Forgotten words live on as a chant, if the step draws a crowd to chant
// them.
fn utterance(step: Step, year: Int) -> Text? {
  if not step.act.is_performed() { return none }
  if step.belief is :told(reason) and reason.manner == :song {
    return "They sing: \"{capitalized(reason.words)}.\""
  }

  if step.act.scale is not (:grand | :lavish) { return none }

  (forgotten, forgotten_in) = try step.forgotten_reason()
  chant = try chants.worn(phrases.without_joiner(forgotten), (year - forgotten_in) / 100)
  "The crowd chants: \"{chant}\""
}

pub fn verdict(custom: Custom) -> Text {
  if custom.works() { return "It works. {lore.of_craft(custom.craft).blessing}" }

  "It does not work. {custom.unmet_needs().map(need => lore.symptom(need)).join(" ")}"
}

// The step in plain words, with the material that it has now.
pub fn deed(village: Village, step: Step) -> Text {
  filled(lore.of_action(step.act.action).deed, step.act.material, own_words(village, step))
}

pub fn taught_deed(step: TaughtStep) -> Text {
  filled(lore.of_action(step.action).deed, step.material, step.own_words)
}

fn own_words(village: Village, step: Step) -> Text { village.as_taught(step)?.own_words else "" }

fn filled(form: Str, material: Material?, own_words: Str) -> Text {
  form.replace("%", material?.label else own_words)
}
