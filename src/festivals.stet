// What the player sees on watching a ceremony.
import ./chants
import ./customs { Custom }
import ./lessons { TaughtStep }
import ./lore
import ./materials { Material }
import ./names
import ./page { Page, capitalized }
import ./phrases
import ./steps { Step }
import ./village { Village }

// `listed` has the indexes of the steps to show, in order.
pub fn watch(edit page: Page, village: Village, custom: Custom, listed: [Size]) {
  page.heading(ceremony_name(village, custom))
  page.item("", introduction(village, custom))
  page.gap()
  for place, index in listed {
    step = custom.steps[index]
    page.numbered(place + 1, performance(village, step))
    if utterance(step, village.year) is some(words) { page.item("       ", words) }
  }

  page.paragraph(verdict(custom))
}

// What people call the ceremony today, which is its craft's title only on the day it's taught.
pub fn ceremony_name(village: Village, custom: Custom) -> Text {
  plain_title = lore.of_craft(custom.craft).title
  if custom.taught_in == village.year { return plain_title }

  namesake = custom.namesake else return "the lost art of {plain_title}"
  lore.of_action(namesake).feast
}

fn introduction(village: Village, custom: Custom) -> Text {
  keeper = names.person(village.seed, village.year, :keeper(custom.craft))
  age = village.year - custom.taught_in
  if age == 0 { return "{keeper} runs through today's lesson for you." }

  origin = "You taught it {age.with_commas()} years ago, as {lore.of_craft(custom.craft).title}."
  if custom.steps.any(step => step.act.is_performed()) {
    "{origin} {keeper} is its keeper now, and gives the sign to begin."
  } else {
    "{origin} {keeper} still has the title of keeper, but no duties."
  }
}

fn performance(village: Village, step: Step) -> Text {
  words = lore.of_action(step.act.action)
  sentence = match step.act.scale {
    :lost => "(They no longer {words.deed}.)"
    :gesture => "They {words.gesture}."
    :skimped => "Hurriedly, with nobody watching, they {words.deed}."
    :plain => "They {words.deed}."
    :grand => "They {words.grand}."
    :lavish => "They {words.lavish}."
  }

  filled(sentence, step.act.material, own_words(village, step))
}

// A song is sung whole. Forgotten words live on as a chant, if the step draws a crowd to chant
// them.
fn utterance(step: Step, year: Int) -> Text? {
  if not step.act.is_performed() { return none }
  if step.belief is :told(reason) and reason.manner == :song {
    return "They sing: \"{capitalized(reason.words)}.\""
  }

  if step.act.scale is not (:grand | :lavish) { return none }

  (forgotten, forgotten_in) = try step.forgotten_reason()
  chant = try chants.worn(phrases.without_joiner(forgotten), (year - forgotten_in) / 100)
  "The crowd chants: \"{chant}\""
}

pub fn verdict(custom: Custom) -> Text {
  if custom.works() { return "It works. {lore.of_craft(custom.craft).blessing}" }

  "It does not work. {custom.unmet_needs().map(need => lore.symptom(need)).join(" ")}"
}

// The step in plain words, with the material that it has now.
pub fn deed(village: Village, step: Step) -> Text {
  filled(lore.of_action(step.act.action).deed, step.act.material, own_words(village, step))
}

pub fn taught_deed(step: TaughtStep) -> Text {
  filled(lore.of_action(step.action).deed, step.material, step.own_words)
}

fn own_words(village: Village, step: Step) -> Text { village.as_taught(step)?.own_words else "" }

fn filled(form: Str, material: Material?, own_words: Str) -> Text {
  form.replace("%", material?.label else own_words)
}
