// What the chronicler reads out: the village's history, and the descent of a single step.
import ./chronicle { Entry }
import ./crafts { Action, Craft }
import ./festivals
import ./lore
import ./materials { Material }
import ./names { Role }
import ./page { Page, capitalized }
import ./phrases
import ./steps { Change, Step }
import ./village { Village }

pub fn read_out(edit page: Page, village: Village, since_year: Int) {
  page.paragraph("{chronicler(village)} brings out the chronicle, and reads:")
  entries = village.entries_since(since_year)
  if entries.is_empty() {
    page.item("  ", "Nothing happened that anyone thought worth the ink.")
  }

  for at in village.chronicle.size - entries.size..village.chronicle.size {
    dated(edit page, village.chronicle[at].year, told(village.seed, village.chronicle, at))
  }
}

pub fn trace_descent(edit page: Page, village: Village, step: Step) {
  page.paragraph("{chronicler(village)} turns back through the chronicle:")
  at = step.origin.entry()
  year = village.chronicle[at].year
  if village.as_taught(step) is some(taught) {
    dated(
      edit page,
      year,
      "The Islander taught: {festivals.taught_deed(taught)}, {phrases.clause(taught.reason)}.",
    )
  } else {
    dated(
      edit page,
      year,
      "{story(village.seed, village.chronicle, at)} From then on, it was the custom to {festivals.deed(village, step)}.",
    )
  }

  for each in step.history {
    dated(edit page, each.year, told_change(step.act.action, each.change))
  }
}

// The story of the incident that's at `at` in the chronicle, with the person that it happened to.
pub fn story(seed: Int, chronicle: [Entry], at: Size) -> Text {
  year = chronicle[at].year
  :befell(incident, craft) = chronicle[at].event else panic("only an incident has a story")
  previous = chronicle[..at].last_where(entry => entry.event is :befell(..))
  role: Role = if previous?.year == year { :in_later_incident(craft) } else { :in_first_incident }
  lore.of_incident(incident).story.replace("%", names.person(seed, year, role))
}

fn chronicler(village: Village) -> Text { names.person(village.seed, village.year, :chronicler) }

fn dated(edit page: Page, year: Int, text: Str) {
  page.item("{year.with_commas()}  ".pad_start(9), text)
}

fn told(seed: Int, chronicle: [Entry], at: Size) -> Text {
  entry = chronicle[at]
  match entry.event {
    :taught(lesson) => "The Islander gave a lesson in {craft_title(lesson.craft)}."
    :tended(craft) => "The Islander had words with the keepers about {craft_title(craft)}."
    :befell(_, craft) =>
      "{story(seed, chronicle, at)} It left its mark on the custom of {craft_title(craft)}."
    :reformed(craft) => "{names.person(seed, entry.year, :keeper(craft))} preached against extravagance, and had one of the rites of {craft_title(craft)} banned."
    :shortage(material) =>
      "{cause_of_shortage(material)}, and there {verb(material)} no more {material.label}."
    :used_up(material, craft) =>
      "The rites of {craft_title(craft)} used up the last of the {material.label}."
    :plenty(material) => "{capitalized(material.label)} could be had again."
    :stopped_working(craft) => "The custom of {craft_title(craft)} ceased to do any good."
    :started_working(craft) if has_worked_before(craft, chronicle[..at]) =>
      "The custom of {craft_title(craft)} began to do good again."
    :started_working(craft) => "The custom of {craft_title(craft)} began to do good."
  }
}

// Whether a custom that's about to start working has worked since the lesson that began it. The
// chronicle doesn't say whether it worked on the lesson's day. But it isn't working now, so it has
// worked just if it has stopped, and every stop is recorded.
fn has_worked_before(craft: Craft, chronicle: [Entry]) -> Bool {
  for _, entry in reverse chronicle {
    if entry.event == :stopped_working(craft) { return true }
    if entry.event is :taught(lesson) and lesson.craft == craft { return false }
  }

  false
}

fn craft_title(craft: Craft) -> Text { lore.of_craft(craft).title }

fn verb(material: Material) -> Str {
  if material.label.ends_with("s") { "were" } else { "was" }
}

table cause_of_shortage(material: Material) -> Str {
  :iron              => "The smith was taken for a war"
  :salt              => "A storm broke the salt pans"
  :whale_oil         => "The whales went north"
  :oak               => "The king's shipwrights felled the woods"
  :charcoal          => "The burners left the forest"
  :beeswax or :honey => "The bees sickened"
  :wormwood          => "Goats got into the herb gardens"
  else               => "The peddlers stopped coming"
}

fn told_change(action: Action, change: Change) -> Text {
  match change {
    :forgot(reason) => match reason.manner {
      :explanation => "The last person who knew the reason died."
      :song => "The song went out of fashion, and its sense went with it."
      :warning => "Nobody could recall what it was they were afraid of."
    }
    :forgot_incident => "Nobody was left who could say how it began."
    :made_myth => "A keeper, pressed by a child, made up a reason."
    :made_legend(_) => "It became muddled with the tale of something else that had happened."
    :grew(scale) => match scale {
      :lavish => "It became the pride of the coast, and no expense was spared."
      :grand => "People liked to watch it, and it was made grander."
      else => "It was taken more seriously again."
    }
    :withered(scale) => match scale {
      :lost => "It was left out, and nobody noticed."
      :gesture => "It dwindled to a gesture."
      :skimped => "It began to be hurried."
      else => "People tired of it, and it was done more simply."
    }
    :replaced(missing, substitute) => if missing.virtue == action.virtue
        and substitute.virtue == action.virtue {
      "For want of {missing.label} they took {substitute.label}, which served as well."
    } else if substitute.look == missing.look {
      "For want of {missing.label} they took {substitute.label}, which looked much the same."
    } else {
      "For want of {missing.label} they took {substitute.label}, knowing what was needed."
    }
    :put_right => "Someone who understood it put it right."
    :took_up(material) => "From then on they used {material.label}."
    :banned => "Reformers banned it as a vanity."
    :given_up => "Knowing the harm in it, they gave it up."
    :remedied(:tell(reason)) => match reason.manner {
      :explanation => "The Islander told them: \"{capitalized(reason.words)}.\""
      :song => "The Islander taught them a song: \"{capitalized(reason.words)}.\""
      :warning => "The Islander warned them that it must be done, {phrases.clause(reason)}."
    }
    :remedied(:repair) => "The Islander showed them how it should be done."
    :remedied(:drop) => "The Islander told them to stop."
  }
}
