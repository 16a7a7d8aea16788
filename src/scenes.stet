// How a visit begins and how the game ends, and the view of the shore in between.
import ./crafts { Craft }
import ./customs { Custom }
import ./festivals
import ./lessons { Lesson }
import ./lore
import ./names
import ./page { Page, capitalized }
import ./phrases
import ./save_notices
import ./village { Village }

pub fn opening(edit page: Page, village: Village) {
  page.heading("Once Every Hundred Years")
  page.paragraph(
    "Your island comes up out of the sea for one day in each century. This morning there is smoke on the mainland: people have settled there, and call the place {names.village(village.seed)}. They are not doing well. You know a few things that would help, and have time to teach one."
  )
  shore(edit page, village)
}

// `earlier_households` is how many there were on the last visit.
pub fn arrival(edit page: Page, village: Village, earlier_households: Int) {
  page.paragraph("You row home, and the sea closes over your roof.")
  year_heading(edit page, village)
  change = if village.households > earlier_households {
    "up from {earlier_households}"
  } else if village.households < earlier_households {
    "down from {earlier_households}"
  } else {
    "just as before"
  }

  page.paragraph(
    "The island rises, streaming. You count {village.households} chimneys in {names.village(village.seed)}, {change}."
  )
  shore(edit page, village)
}

// What a resumed game begins with.
pub fn reopening(edit page: Page, village: Village) {
  year_heading(edit page, village)
  page.paragraph(
    "You take up the day where you left it. You count {village.households} chimneys in {names.village(village.seed)}."
  )

  untended = village.customs
    .filter(custom => custom.tended_in != village.year)
    .map(custom => custom.craft.name)
  if not untended.is_empty() {
    page.paragraph("You still have your one chance with: {untended.join(", ")}.")
  }

  shore(edit page, village)
}

fn year_heading(edit page: Page, village: Village) {
  page.heading("The year {village.year.with_commas()}")
}

pub fn shore(edit page: Page, village: Village) {
  if not village.customs.is_empty() { page.paragraph("You can watch:") }
  for custom in village.customs {
    page.item(label(custom.craft), "{capitalized(festivals.ceremony_name(village, custom))}.")
  }

  untaught = Craft.all.filter(craft => village.find(craft) is none)
  if not untaught.is_empty() and not village.has_taught_today() {
    page.paragraph("You can teach:")
    for craft in untaught { page.item(label(craft), lore.of_craft(craft).trouble) }
  }

  if untaught.is_empty() and not village.has_taught_today() {
    page.paragraph("You have taught them all you know, but you can teach any of it afresh.")
  }

  page.paragraph(suggestion(village, untaught))
}

fn label(craft: Craft) -> Text { "  {craft.name}".pad_end(11) }

fn suggestion(village: Village, untaught: [Craft]) -> Text {
  var options = List<Text>()
  if village.customs.last() is some(custom) { options.push("watch {custom.craft.name}") }
  if untaught.first() is some(craft) and not village.has_taught_today() {
    options.push("teach {craft.name}")
  }

  if village.year > 0 { options.push("chronicle") }
  "[{options.join(" | ")} | sleep | help]"
}

// `file` is the one that has this very day, if any does.
pub fn farewell(edit page: Page, village: Village, file: Text?) {
  page.heading("What you leave behind")
  page.item(
    "",
    "{names.village(village.seed)} has {village.households} households in the year {village.year.with_commas()}.",
  )
  page.gap()
  for custom in village.customs { page.item(label(custom.craft), legacy(village, custom)) }

  page.paragraph(
    if file is some(name) {
      "The island goes down. To come back to this day, start with --resume {save_notices.shown(name)}."
    } else {
      "The island goes down. To meet these people again, start with --seed {village.seed}."
    }
  )
}

fn legacy(village: Village, custom: Custom) -> Text {
  name = capitalized(festivals.ceremony_name(village, custom))
  age = village.year - custom.taught_in
  if age == 0 { return "{name} was taught today, and you will never know." }

  ending = if custom.works() { "It works today" } else { "It does not work today" }
  "{name} has done its job for {custom.good_years.with_commas()} of its {age.with_commas()} years. {ending}."
}
