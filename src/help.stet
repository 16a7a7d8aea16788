// The list of commands.
import ./page { Page }

pub fn list_commands(edit page: Page) {
  page.paragraph("On each visit:")
  entry(edit page, "look", "See what you can watch and teach.")
  entry(edit page, "teach CRAFT", "Prepare the day's one lesson. End with done, or cancel.")
  entry(edit page, "watch CRAFT", "See what a lesson has become, and whether it works.")
  entry(
    edit page,
    "chronicle [all]",
    "Hear what happened since your last visit, or the whole history.",
  )
  entry(edit page, "sleep [N]", "Go under for a hundred years, or for N centuries.")
  entry(
    edit page,
    "save [FILE]",
    "Keep this game in a file from now on. Come back to it with --resume FILE.",
  )
  entry(edit page, "quit", "End the game, and see what you leave behind.")

  page.paragraph("In a lesson, where N is a step's number:")
  entry(
    edit page,
    "explain N [WORDS]",
    "Give the true reason, in your own words if you like. While they remember it, they keep the step up and replace a material with one that works.",
  )
  entry(
    edit page,
    "sing N [WORDS]",
    "The same, as a song, which lasts far longer. A custom can have one.",
  )
  entry(
    edit page,
    "warn N [WORDS]",
    "Give a threat in place of the reason. It lasts, and makes the step impressive, but they replace a material with whatever looks like it. A custom can have one.",
  )
  entry(edit page, "use N [MATERIAL]", "Choose the step's material, or list those that work.")
  entry(edit page, "drop N", "Leave the step out.")
  entry(edit page, "add WORDS", "Add a flourish of your own, such as: add bow to the gulls.")

  page.paragraph("At the ceremony that you last watched:")
  entry(edit page, "ask [N]", "Question its keepers about it, or about one step.")
  entry(edit page, "trace N", "Have the chronicler look up where a step really came from.")

  page.paragraph("Once for each ceremony, on each visit:")
  entry(
    edit page,
    "repair N",
    "Have a step done properly from today, even a lost one. They won't know why, so it may slip again.",
  )
  entry(
    edit page,
    "explain N [WORDS]",
    "Give the reason back, and leave them to act on it in their own time. You may also sing or warn.",
  )
  entry(edit page, "drop N", "Put a stop to a step.")
}

fn entry(edit page: Page, command: Str, meaning: Str) {
  page.item("  {command}".pad_end(21), meaning)
}
