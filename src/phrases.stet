// The player's own words, which the game puts into its sentences.
import unicode

table Quotes      | opening: Str | closing: Str | can_be_apostrophe: Bool {
  straight_double | "\""         | "\""         | false
  straight_single | "'"          | "'"          | true
  curly_double    | "“"          | "”"          | false
  curly_single    | "‘"          | "’"          | true
}

// Leaves out what would clash with the punctuation that the game puts around the words.
pub fn trimmed(text: Str) -> Str {
  var words = without_marks(text)
  while inside_quotes(words) is some(inside) { words = without_marks(inside) }
  words
}

// What follows `opening`, if the text begins with it as whole words, in any case.
pub fn after_opening(text: Str, opening: Str) -> Str? {
  if not text.first_bytes(opening.size).equals_no_case_ascii(opening) { return none }

  rest = text[opening.size..]
  next = rest.chars.first() else return rest
  if next == ' ' or unicode.is_punctuation_or_symbol(next) { rest } else { none }
}

fn without_marks(text: Str) -> Str {
  unicode.trim_where(text, char => char is ' ' | '.' | ',' | ':' | ';' | '!' | '?' | '…')
}

// Returns none unless one pair of quotes is around the whole.
fn inside_quotes(text: Str) -> Str? {
  quotes = try Quotes.all.first_where(each => text.starts_with(each.opening))
  inside = try text[quotes.opening.size..].strip_suffix(quotes.closing)

  // A letter may have an accent after it.
  graphemes = unicode.graphemes(inside).list()
  for at, grapheme in graphemes {
    if grapheme != quotes.opening and grapheme != quotes.closing { continue }
    is_in_word = is_letter(graphemes.get(at - 1)) and is_letter(graphemes.get(at + 1))
    if not (quotes.can_be_apostrophe and is_in_word) { return none }
  }

  inside
}

fn is_letter(grapheme: Str?) -> Bool {
  grapheme?.chars.first() is some(char) and unicode.is_letter(char)
}
