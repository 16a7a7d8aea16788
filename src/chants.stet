// What's left of a reason's words after their meaning has gone.
import unicode
import ./page { capitalized }

const small_words: List<Text> = [
  "the", "and", "that", "than", "though", "their", "them", "they", "what", "where", "which", "will",
  "with", "into", "from", "some", "cannot", "does", "else", "your",
]

const most_words = 4
const longest_stem = 5  // in characters

// The words wear down further with each of the first few centuries. Returns none if there's nothing
// in them to chant.
pub fn worn(text: Str, centuries: Int) -> Text? {
  words = weightiest_words(text)
  if words.is_empty() { return none }

  var phrases = words.chunks(2).map(pair => {
    if centuries == 0 { pair.join(" ") } else { pair.map(word => stem(word)).join("a") }
  })

  if centuries >= 2 { phrases = phrases.map(phrase => softened(phrase) + "o") }
  if centuries >= 3 {
    phrases = [phrases[0], phrases[0], stem(phrases[phrases.size - 1])]
  }

  "{capitalized(phrases.join(", "))}!"
}

// The longest few, in their own order. Small words count only if there are too few others.
fn weightiest_words(text: Str) -> List<Text> {
  lower = unicode.lower(text)
  words = unicode
    .split_where(lower, char => not unicode.is_letter(char))
    .filter(word => not word.is_empty())
  by_length = List
    .filled_by(words.size, index => index)
    .sorted_by(
      index => (small_words.has(words[index]) or words[index].size < 3, -words[index].char_count())
    )
  by_length.first_items(most_words).sorted().map(index => Text(words[index]))
}

// The word as far as the first consonant that follows a vowel.
fn stem(word: Str) -> Text {
  var kept = "", has_vowel = false
  for char in word.char_list().first_items(longest_stem) {
    kept.push_char(char)
    is_vowel = char is 'a' | 'e' | 'i' | 'o' | 'u'
    if has_vowel and not is_vowel { break }
    if is_vowel { has_vowel = true }
  }

  kept
}

const sound_changes: List<(Text, Text)> = [
  ("th", "d"),
  ("t", "d"),
  ("p", "b"),
  ("k", "g"),
  ("f", "v"),
  ("ea", "e"),
  ("oo", "u"),
  ("ou", "u"),
  ("ai", "e"),
]

fn softened(take phrase: Text) -> Text {
  for (from, to) in sound_changes { phrase = phrase.replace(from, to) }
  phrase
}

test "a reason wears down into nonsense" {
  reason = "drawing the water out leaves nothing for the rot to drink"
  expect worn(reason, 0) == "Drawing water, leaves nothing!"
  expect worn(reason, 1) == "Drawawat, leavanot!"
  expect worn(reason, 2) == "Drawawado, levanodo!"
  expect worn(reason, 3) == "Drawawado, drawawado, lev!"
  expect worn(reason, 50) == worn(reason, 3)
}

expect worn("what is left on the bank comes back with the tide", 0) == "Left bank, comes back!"
expect worn("42 ...", 1) is none
expect worn("соль сушит", 1) == "Сольaсушит!"

test "any words with a letter in them leave a chant" (text: Text, centuries: u8) {
  expect worn("{text} a", centuries) is not none
}
