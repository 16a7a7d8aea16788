// What the player is offered at a ceremony, and how its keeper takes a remedy.
import ./customs { Custom }
import ./festivals
import ./names
import ./page { Page, capitalized }
import ./phrases
import ./steps { Reason, Remedy, Step }
import ./village { Village }

pub fn options_at_ceremony(edit page: Page, village: Village, custom: Custom) {
  page.paragraph("[ask | ask N | trace N | look | sleep | help]")
  if custom.tended_in != village.year {
    page.item("", "[One chance: repair N | explain N | sing N | warn N | drop N]")
  }
}

pub fn after_remedy(
  edit page: Page,
  village: Village,
  custom: Custom,
  step_index: Size,
  remedy: Remedy,
) {
  keeper = names.person(village.seed, village.year, :keeper(custom.craft))
  step = custom.steps[step_index]
  deed = festivals.deed(village, step)
  page.paragraph(match remedy {
    :repair => "You roll up your sleeves and show them how to {deed}. {keeper} thinks it a shocking novelty, but they will do it your way."
    :drop => "You tell them never again to {deed}. {keeper} takes it hard, and gives the order."
    :tell(reason) => "{telling(reason)} {keeper} {reaction(step)}"
  })

  page.paragraph(festivals.verdict(custom))
  options_at_ceremony(edit page, village, custom)
}

fn telling(reason: Reason) -> Text {
  match reason.manner {
    :explanation => "You tell them that {phrases.statement(reason)}."
    :song => "You sing until they all have it by heart: \"{capitalized(reason.words)}.\""
    :warning => "You lower your voice, and say that it must be done, {phrases.clause(reason)}."
  }
}

fn reaction(step: Step) -> Str {
  if not step.is_understood() {
    return "goes pale, and swears that it will never be neglected."
  }

  if step.act.action.does_harm() {
    return "is appalled. They may give it up, if they remember why for long enough."
  }

  if step.has_decayed() {
    return "sees the point. They may put it right, if they remember why for long enough."
  }

  "sees the point, and promises to tell the children."
}
