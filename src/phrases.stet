// The player's own words, which the game puts into its sentences.

// What follows the lowercase `opening`, if the text begins with it as whole words, in any case.
pub fn after_opening(text: Str, opening: Str) -> Str? {
  if not "{text.lower_ascii()} ".starts_with("{opening} ") { return none }
  text[opening.size..].trim_start()
}
