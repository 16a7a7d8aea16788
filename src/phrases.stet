// The player's own words: how they're trimmed as they're typed, and how they fit into sentences.
import unicode
import ./steps { Manner, Reason }

table Quotes      | opening: Str | closing: Str | can_be_apostrophe: Bool {
  straight_double | "\""         | "\""         | false
  straight_single | "'"          | "'"          | true
  curly_double    | "“"          | "”"          | false
  curly_single    | "‘"          | "’"          | true
}

// The words of an added step, which go in the middle of sentences, as in "They bow to the gulls".
// Returns none if trimming leaves none.
pub fn step_words(typed: Str) -> Text? {
  words = trimmed(typed)
  if words.is_empty() { return none }
  first = unicode.first_graphemes(words, 1)
  rest = words[first.size..]

  // A word in capitals stays as it is.
  (rest_of_word, _) = rest.cut(' ')
  if unicode.lower(rest_of_word) == rest_of_word { unicode.lower(first) + rest } else { words }
}

// The words of a reason, as they're kept and saved: in the form that makes sense when it's quoted
// alone. So "because it rots" is kept as "it rots", and "because of the rot" is kept whole.
pub fn reason_words(manner: Manner, typed: Str) -> Text {
  words = trimmed(typed)
  match manner {
    :explanation => {
      cause = trimmed(after_opening(words, "because") else return words)
      if after_opening(cause, "of") is none { cause } else { "because {cause}" }
    }
    :warning => {
      threat = after_opening(words, "or else") else after_opening(words, "lest") else return words
      trimmed(threat)
    }
    :song => words
  }
}

// The reason as it follows its step, as in "Gut the catch, because of the rot".
pub fn clause(reason: Reason) -> Text {
  match reason.manner {
    :explanation => "because {without_joiner(reason)}"
    :song => "and sing: \"{reason.words}\""
    :warning => "or else {reason.words}"
  }
}

// An explanation as it follows "that", as in "You tell them that it is because of the rot".
pub fn statement(reason: Reason) -> Text {
  if has_joiner(reason) { "it is {reason.words}" } else { reason.words }
}

// Just the reason, with no word that joins it to a step. A crowd makes its chant of that.
pub fn without_joiner(reason: Reason) -> Str {
  if has_joiner(reason) { reason.words["because ".size..] } else { reason.words }
}

fn has_joiner(reason: Reason) -> Bool {
  reason.manner == :explanation and after_opening(reason.words, "because of") is not none
}

// Leaves out what would clash with the punctuation that the game puts around the words.
fn trimmed(text: Str) -> Str {
  var words = without_marks(text)
  while inside_quotes(words) is some(inside) { words = without_marks(inside) }
  words
}

// What follows `opening`, if the text begins with it as whole words, in any case.
fn after_opening(text: Str, opening: Str) -> Str? {
  if not text.first_bytes(opening.size).equals_no_case_ascii(opening) { return none }

  rest = text[opening.size..]
  next = rest.chars.first() else return rest
  if next == ' ' or unicode.is_punctuation_or_symbol(next) { rest } else { none }
}

fn without_marks(text: Str) -> Str {
  unicode.trim_where(text, char => char is ' ' | '.' | ',' | ':' | ';' | '!' | '?' | '…')
}

// Returns none unless one pair of quotes is around the whole.
fn inside_quotes(text: Str) -> Str? {
  quotes = try Quotes.all.first_where(each => text.starts_with(each.opening))
  inside = try text[quotes.opening.size..].strip_suffix(quotes.closing)

  // A letter may have an accent after it.
  graphemes = unicode.graphemes(inside).list()
  for at, grapheme in graphemes {
    if grapheme != quotes.opening and grapheme != quotes.closing { continue }
    is_in_word = is_letter(graphemes.get(at - 1)) and is_letter(graphemes.get(at + 1))
    if not (quotes.can_be_apostrophe and is_in_word) { return none }
  }

  inside
}

fn is_letter(grapheme: Str?) -> Bool {
  grapheme?.chars.first() is some(char) and unicode.is_letter(char)
}
