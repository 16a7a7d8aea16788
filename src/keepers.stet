// What the people at a ceremony say when they're asked. The keeper gives the belief, and a helper
// gives what can be seen, which is a hint at the truth.
import random
import ./annals
import ./customs { Custom }
import ./lore
import ./names { Role }
import ./page { Page }
import ./phrases
import ./steps { Reason, Step }
import ./village { Village }

const habits: List<Text> = [
  "Why? Because it comes next.",
  "My mother did it, and she was not a woman who did things for no reason.",
  "There was a reason. Old Tam knew it, and he was always going to tell us.",
  "What a question. You might as well ask why we have Tuesdays.",
]

// How the player is remembered on the day of a lesson, and in each of the next centuries.
const early_portraits: List<Text> = [
  "You taught it to us yourself, not an hour ago. Are you quite well?",
  "My grandmother had it from someone who met the Islander. A damp sort of person, she said, and very particular.",
  "The Islander brought it, walking over the water with a lamp. You have a slight look of the statue, only shorter.",
]

// After those, these take turns for ever, a century each.
const later_portraits: List<Text> = [
  "It was given by the Three Islanders, who were sisters. People who say there was only one are not asked to supper.",
  "The Islander stole it from the Sea, and for that is kept under, and let up one day in a hundred years for air.",
  "Educated people know that there never was an Islander. It is a way of speaking about the tide.",
  "We taught it to the Islander, you know. The poor soul comes back every century to be reminded.",
]

const excuses: List<Text> = [
  "It would work if the young people meant it.",
  "It has been a bad year. They have all been bad years, which shows how much we need it.",
  "Work? Think how much worse things would be without it.",
  "We believe that somebody in the next village is doing it backward.",
]

pub fn ask_about_custom(edit page: Page, village: Village, custom: Custom) {
  centuries = (village.year - custom.taught_in) / 100
  portrait = if centuries < early_portraits.size {
    early_portraits[centuries]
  } else {
    later_portraits[(centuries - early_portraits.size) % later_portraits.size]
  }

  opinion = if custom.works() {
    "And you can see for yourself that it works."
  } else if centuries == 0 {
    "I am sure it will work when we have had more practice."
  } else {
    one_of(excuses, village, Int(custom.craft))
  }

  speak(edit page, village, :keeper(custom.craft), "the keeper", "{portrait} {opinion}")
}

pub fn ask_about_step(edit page: Page, village: Village, custom: Custom, step: Step) {
  speak(edit page, village, :keeper(custom.craft), "the keeper", belief(village, step))
  speak(edit page, village, :hand(custom.craft), "who fetches and carries", observation(step))
}

fn speak(edit page: Page, village: Village, role: Role, description: Str, words: Str) {
  page.paragraph("{names.person(village.seed, village.year, role)}, {description}:")
  page.item("  ", "\"{words}\"")
}

fn belief(village: Village, step: Step) -> Text {
  if not step.act.is_performed() { return "That is no part of it. I think I would know." }

  match step.belief {
    :told(reason) if step.is_understood() and step.act.action.does_harm() =>
      "The Islander told us: '{reason.words}'. We mean to give it up, one of these years."
    :told(reason) => retold(reason)
    :memory => {
      (_, year) = village.incident_behind(step) else panic("only an incident leaves a memory")
      story = annals.story(village.seed, village.chronicle, step.origin.entry())
      "That goes back to the year {year.with_commas()}. {story}"
    }
    :habit => one_of(habits, village, Int(step.act.action))
    :myth => lore.of_action(step.act.action).myth
    :legend(incident) => lore.of_incident(incident).legend
  }
}

fn retold(reason: Reason) -> Text {
  match reason.manner {
    :explanation => "We do that {phrases.clause(reason)}. We had it from the Islander."
    :song => "It is all in the song: '{reason.words}'. Any child could tell you what that means."
    :warning => "It must be done, {phrases.clause(reason)}. Please keep your voice down."
  }
}

fn observation(step: Step) -> Text {
  act = step.act
  if not act.is_performed() {
    return "We all stop for a moment there, and nobody knows what for."
  }

  if act.scale == :gesture {
    return "It takes no time at all. I have heard it used to be real work."
  }

  if act.material is some(material) and not act.has_fit_material() {
    return "We use {material.label}. It looks the part, but I could not swear that it does anything."
  }

  if act.has_plain_benefit() {
    return "Leave that out and you see the difference the same day. Nobody needs telling."
  }

  if act.action.does_harm() {
    return "I say nothing against it. Only it all seems to be going so well until we get to that part."
  }

  if act.scale == :skimped {
    return "Nobody likes that part. Give it a few years and we won't bother."
  }

  if act.scale == :lavish and act.material is some(material) and material.is_precious {
    return "We get through a shocking amount of {material.label}. I don't see how it can last."
  }

  if act.action.effect == :idle {
    return "We missed it out once, and nothing happened. Don't tell the keeper."
  }

  if step.is_impressive() {
    return "That's the part people come for. Whether it does any good, you can't tell by looking."
  }

  "It's dull work, and if it does any good, you can't tell by looking."
}

// The same question gets the same answer all day.
fn one_of(answers: [Text], village: Village, question: Int) -> Text {
  var rng = random.stream(village.seed, 1 + village.year)
  answers[(rng.below(answers.size) + question) % answers.size]
}
