// The parts of a visit that happen outside any ceremony.
import printf
import ./crafts { Craft }
import ./customs { Custom }
import ./festivals
import ./lessons { Lesson }
import ./lore
import ./materials { Material, Supplies, Virtue }
import ./names
import ./page { Page, capitalized }
import ./phrases
import ./steps { Reason, Remedy, Step }
import ./village { Village }

pub fn opening(edit page: Page, village: Village) {
  page.heading("Once Every Hundred Years")
  page.paragraph(
    "Your island comes up out of the sea for one day in each century. This morning there is smoke on the mainland: people have settled there, and call the place {names.village(village.seed)}. They are not doing well. You know a few things that would help, and have time to teach one."
  )
  shore(edit page, village)
}

// `earlier_households` is how many there were on the last visit.
pub fn arrival(edit page: Page, village: Village, earlier_households: Int) {
  page.paragraph("You row home, and the sea closes over your roof.")
  year_heading(edit page, village)
  change = if village.households > earlier_households {
    "up from {earlier_households}"
  } else if village.households < earlier_households {
    "down from {earlier_households}"
  } else {
    "just as before"
  }

  page.paragraph(
    "The island rises, streaming. You count {village.households} chimneys in {names.village(village.seed)}, {change}."
  )
  shore(edit page, village)
}

// What a resumed game begins with.
pub fn reopening(edit page: Page, village: Village) {
  year_heading(edit page, village)
  page.paragraph(
    "You take up the day where you left it. You count {village.households} chimneys in {names.village(village.seed)}."
  )

  untended = village.customs
    .filter(custom => custom.tended_in != village.year)
    .map(custom => custom.craft.name)
  if not untended.is_empty() {
    page.paragraph("You still have your one chance with: {untended.join(", ")}.")
  }

  shore(edit page, village)
}

fn year_heading(edit page: Page, village: Village) {
  page.heading("The year {village.year.with_commas()}")
}

pub fn shore(edit page: Page, village: Village) {
  if not village.customs.is_empty() { page.paragraph("You can watch:") }
  for custom in village.customs {
    page.item(label(custom.craft), "{capitalized(festivals.title(village, custom))}.")
  }

  untaught = Craft.all.filter(craft => village.find(craft) is none)
  if not untaught.is_empty() and not village.has_taught_today() {
    page.paragraph("You can teach:")
    for craft in untaught { page.item(label(craft), lore.of_craft(craft).trouble) }
  }

  if untaught.is_empty() and not village.has_taught_today() {
    page.paragraph("You have taught them all you know, but you can teach any of it afresh.")
  }

  page.paragraph(suggestion(village, untaught))
}

fn label(craft: Craft) -> Text { "  {craft.name}".pad_end(11) }

fn suggestion(village: Village, untaught: [Craft]) -> Text {
  var options = List<Text>()
  if village.customs.last() is some(custom) { options.push("watch {custom.craft.name}") }
  if untaught.first() is some(craft) and not village.has_taught_today() {
    options.push("teach {craft.name}")
  }

  if village.year > 0 { options.push("chronicle") }
  "[{options.join(" | ")} | sleep | help]"
}

pub fn lesson(edit page: Page, draft: Lesson) {
  page.heading("A lesson in {lore.of_craft(draft.craft).title}")
  for index, step in draft.steps {
    page.numbered(
      index + 1,
      "{capitalized(festivals.taught_deed(step))}, {phrases.clause(step.reason)}.",
    )
  }

  page.paragraph("[done | explain N | sing N | warn N | use N | drop N | add WORDS | help]")
}

pub fn advice_on_lessons(edit page: Page) {
  page.paragraph(
    "You can teach it as it stands, or change how you tell it. Reasons are soon forgotten, and dull steps follow them, but you may put one reason to a song and make one a warning."
  )
}

pub fn caution_on_reteaching(edit page: Page, village: Village, custom: Custom) {
  page.paragraph(
    "If you go through with this lesson, it will put an end to {festivals.title(village, custom)}, and all that has grown up around it."
  )
}

pub fn materials_for(edit page: Page, virtue: Virtue, supplies: Supplies) {
  page.paragraph("What would do the job:")
  for material in Material.all {
    if material.virtue != virtue { continue }
    remark = if not supplies.has(material) {
      "There is none to be had this century."
    } else if material.is_precious {
      "Precious: the step may grow, and the supply may fail."
    } else {
      "Humble: it never runs out, but impresses nobody."
    }

    page.item("  {material.label}".pad_end(18), remark)
  }
}

pub fn after_lesson(edit page: Page, village: Village, custom: Custom) {
  pupil = names.person(village.seed, village.year, :keeper(custom.craft))
  page.paragraph(
    "You go through it until the light turns. {pupil} says it back to you, word for word, and promises that nothing will ever be changed."
  )
  page.paragraph(festivals.verdict(custom))
  shore(edit page, village)
}

pub fn options_at_ceremony(edit page: Page, village: Village, custom: Custom) {
  page.paragraph("[ask | ask N | trace N | look | sleep | help]")
  if custom.tended_in != village.year {
    page.item("", "[One chance: repair N | explain N | sing N | warn N | drop N]")
  }
}

pub fn after_remedy(
  edit page: Page,
  village: Village,
  custom: Custom,
  step_index: Size,
  remedy: Remedy,
) {
  keeper = names.person(village.seed, village.year, :keeper(custom.craft))
  step = custom.steps[step_index]
  deed = festivals.deed(village, step)
  page.paragraph(match remedy {
    :repair => "You roll up your sleeves and show them how to {deed}. {keeper} thinks it a shocking novelty, but they will do it your way."
    :drop => "You tell them never again to {deed}. {keeper} takes it hard, and gives the order."
    :tell(reason) => "{telling(reason)} {keeper} {reaction(step)}"
  })

  page.paragraph(festivals.verdict(custom))
  options_at_ceremony(edit page, village, custom)
}

fn telling(reason: Reason) -> Text {
  match reason.manner {
    :explanation => "You tell them that {phrases.statement(reason)}."
    :song => "You sing until they all have it by heart: \"{capitalized(reason.words)}.\""
    :warning => "You lower your voice, and say that it must be done, {phrases.clause(reason)}."
  }
}

fn reaction(step: Step) -> Str {
  if not step.is_understood() {
    return "goes pale, and swears that it will never be neglected."
  }

  if step.act.action.effect is :spoils(_) {
    return "is appalled. They may give it up, if they remember why for long enough."
  }

  if step.has_decayed() {
    return "sees the point. They may put it right, if they remember why for long enough."
  }

  "sees the point, and promises to tell the children."
}

pub fn saved(edit page: Page, file: Str) {
  page.paragraph(
    "Saved in {shown(file)}. From now on, all that you do is saved there as you do it."
  )
}

pub fn name_taken(edit page: Page, file: Str) {
  page.paragraph("There is already something called {shown(file)}. Choose another name.")
}

pub fn could_not_save(edit page: Page, file: Str) {
  page.paragraph("Could not save in {shown(file)}. Type save and a new name.")
}

// A name from the command line could otherwise steer the terminal.
fn shown(file: Str) -> Text { printf.replace_control_chars(file) }

// `file` is the one that has this very day, if any does.
pub fn farewell(edit page: Page, village: Village, file: Text?) {
  page.heading("What you leave behind")
  page.item(
    "",
    "{names.village(village.seed)} has {village.households} households in the year {village.year.with_commas()}.",
  )
  page.gap()
  for custom in village.customs { page.item(label(custom.craft), legacy(village, custom)) }

  page.paragraph(
    if file is some(name) {
      "The island goes down. To come back to this day, start with --resume {shown(name)}."
    } else {
      "The island goes down. To meet these people again, start with --seed {village.seed}."
    }
  )
}

fn legacy(village: Village, custom: Custom) -> Text {
  title = capitalized(festivals.title(village, custom))
  age = village.year - custom.taught_in
  if age == 0 { return "{title} was taught today, and you will never know." }

  ending = if custom.works() { "It works today" } else { "It does not work today" }
  "{title} has done its job for {custom.good_years.with_commas()} of its {age.with_commas()} years. {ending}."
}

pub fn help(edit page: Page) {
  page.paragraph("On each visit:")
  entry(edit page, "look", "See what you can watch and teach.")
  entry(edit page, "teach CRAFT", "Prepare the day's one lesson. End with done, or cancel.")
  entry(edit page, "watch CRAFT", "See what a lesson has become, and whether it works.")
  entry(
    edit page,
    "chronicle [all]",
    "Hear what happened since your last visit, or the whole history.",
  )
  entry(edit page, "sleep [N]", "Go under for a hundred years, or for N centuries.")
  entry(
    edit page,
    "save [FILE]",
    "Keep this game in a file from now on. Come back to it with --resume FILE.",
  )
  entry(edit page, "quit", "End the game, and see what you leave behind.")

  page.paragraph("In a lesson, where N is a step's number:")
  entry(
    edit page,
    "explain N [WORDS]",
    "Give the true reason, in your own words if you like. While they remember it, they keep the step up and replace a material with one that works.",
  )
  entry(
    edit page,
    "sing N [WORDS]",
    "The same, as a song, which lasts far longer. A custom can have one.",
  )
  entry(
    edit page,
    "warn N [WORDS]",
    "Give a threat in place of the reason. It lasts, and makes the step impressive, but they replace a material with whatever looks like it. A custom can have one.",
  )
  entry(edit page, "use N [MATERIAL]", "Choose the step's material, or list those that work.")
  entry(edit page, "drop N", "Leave the step out.")
  entry(edit page, "add WORDS", "Add a flourish of your own, such as: add bow to the gulls.")

  page.paragraph("At the ceremony that you last watched:")
  entry(edit page, "ask [N]", "Question its keepers about it, or about one step.")
  entry(edit page, "trace N", "Have the chronicler look up where a step really came from.")

  page.paragraph("Once for each ceremony, on each visit:")
  entry(
    edit page,
    "repair N",
    "Have a step done properly from today, even a lost one. They won't know why, so it may slip again.",
  )
  entry(
    edit page,
    "explain N [WORDS]",
    "Give the reason back, and leave them to act on it in their own time. You may also sing or warn.",
  )
  entry(edit page, "drop N", "Put a stop to a step.")
}

fn entry(edit page: Page, command: Str, meaning: Str) {
  page.item("  {command}".pad_end(21), meaning)
}
