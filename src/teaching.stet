// What the player sees while preparing a lesson, and on giving it.
import ./customs { Custom }
import ./festivals
import ./lessons { Lesson }
import ./lore
import ./materials { Material, Supplies, Virtue }
import ./names
import ./page { Page, capitalized }
import ./phrases
import ./scenes
import ./village { Village }

pub fn lesson(edit page: Page, draft: Lesson) {
  page.heading("A lesson in {lore.of_craft(draft.craft).title}")
  for index, step in draft.steps {
    page.numbered(
      index + 1,
      "{capitalized(festivals.taught_deed(step))}, {phrases.clause(step.reason)}.",
    )
  }

  page.paragraph("[done | explain N | sing N | warn N | use N | drop N | add WORDS | help]")
}

pub fn advice_on_lessons(edit page: Page) {
  page.paragraph(
    "You can teach it as it stands, or change how you tell it. Reasons are soon forgotten, and dull steps follow them, but you may put one reason to a song and make one a warning."
  )
}

pub fn caution_on_reteaching(edit page: Page, village: Village, custom: Custom) {
  page.paragraph(
    "If you go through with this lesson, it will put an end to {festivals.ceremony_name(village, custom)}, and all that has grown up around it."
  )
}

pub fn materials_for(edit page: Page, virtue: Virtue, supplies: Supplies) {
  page.paragraph("What would do the job:")
  for material in Material.all {
    if material.virtue != virtue { continue }
    remark = if not supplies.has(material) {
      "There is none to be had this century."
    } else if material.is_precious {
      "Precious: the step may grow, and the supply may fail."
    } else {
      "Humble: it never runs out, but impresses nobody."
    }

    page.item("  {material.label}".pad_end(18), remark)
  }
}

pub fn after_lesson(edit page: Page, village: Village, custom: Custom) {
  pupil = names.person(village.seed, village.year, :keeper(custom.craft))
  page.paragraph(
    "You go through it until the light turns. {pupil} says it back to you, word for word, and promises that nothing will ever be changed."
  )
  page.paragraph(festivals.verdict(custom))
  scenes.shore(edit page, village)
}
