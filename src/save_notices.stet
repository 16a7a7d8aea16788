// What the player is told about saving.
import printf
import ./page { Page }

pub fn saved(edit page: Page, file: Str) {
  page.paragraph(
    "Saved in {shown(file)}. From now on, all that you do is saved there as you do it."
  )
}

pub fn name_taken(edit page: Page, file: Str) {
  page.paragraph("There is already something called {shown(file)}. Choose another name.")
}

pub fn could_not_save(edit page: Page, file: Str) {
  page.paragraph("Could not save in {shown(file)}. Type save and a new name.")
}

// A name from the command line could otherwise steer the terminal.
pub fn shown(file: Str) -> Text { printf.replace_control_chars(file) }
