// What's kept of the words that the player types. phrases.tests has how they're repeated.
import ./commands { Command, command_in, parse }
import ./phrases
import ./steps { Manner, Reason }

test "the player's words are kept, without their wrapping" {
  expect command_in("explain 2 Because Rot hides there.")
    == :give_reason(2, :explanation, "Rot hides there")
  expect command_in("sing 2: \"Hey, ho!\"") == :give_reason(2, :song, "Hey, ho")
  expect command_in("warn 2") == :give_reason(2, :warning, "")
  expect command_in("add Bow to Émile\u{1b}.") == :invent("bow to Émile")
  expect parse("add ...") fails :no_words
}

test "the player's words aren't turned into something else" {
  cases: List<(Text, Command)> = [
    ("sing 3 lest we forget", :give_reason(3, :song, "lest we forget")),
    ("warn 4 because salt keeps rot out", :give_reason(4, :warning, "because salt keeps rot out")),
    ("explain 4 or else it rots", :give_reason(4, :explanation, "or else it rots")),
    ("explain 1 because...", :give_reason(1, :explanation, "")),
    (`sing 1 "hip" and "hooray"`, :give_reason(1, :song, `"hip" and "hooray"`)),
    ("add BOW LOW", :invent("BOW LOW")),
  ]
  (line, command) = each(cases)
  expect command_in(line) == command
}

// Words that a player might use, and that the game might take for wrapping.
table Word | typed: Str {
  because  | "because"
  or_else  | "or else"
  lest     | "lest"
  plain    | "rot"
  quoted   | `"hey ho"`
  shouted  | "BOW"
}

test "a reason or a step is read back word for word" (first: Word, second: Word, rest: List<Word>) {
  tail = ([second] + rest).map(word => word.typed).join(" ")
  typed = "{first.typed} {tail}"
  after_joiner = if second == :quoted and rest.is_empty() { "hey ho" } else { copy tail }
  (verb, expected) = each(
    ("explain", "because {if first == :because { after_joiner } else { typed }}"),
    ("warn", "or else {if first is :or_else | :lest { after_joiner } else { typed }}"),
    ("sing", "and sing: \"{typed}\""),
  )
  :give_reason(_, manner, words) = command_in("{verb} 1 {typed}") else panic("it's a reason")
  expect phrases.clause(Reason { manner, words }) == expected
  expect command_in("add {typed}") == :invent(typed)
}

test "punctuation doesn't double a joiner, a quote or the mark at the end" {
  cases: List<(Text, Command)> = [
    ("warn 5 or else... the sea will rise", :give_reason(5, :warning, "the sea will rise")),
    ("warn 6 lest: the racks fall…", :give_reason(6, :warning, "the racks fall")),
    ("explain 2 because, you see, it rots", :give_reason(2, :explanation, "you see, it rots")),
    ("explain 2 because... of the rot", :give_reason(2, :explanation, "because of the rot")),
    ("explain 2 who eats guts?", :give_reason(2, :explanation, "who eats guts")),
    (`explain 4 because "salt is dry…"`, :give_reason(4, :explanation, "salt is dry")),
    (`sing 3 "out with the red".`, :give_reason(3, :song, "out with the red")),
    ("sing 3 “out with the red”", :give_reason(3, :song, "out with the red")),
    ("sing 3 'out with the fish's red'!", :give_reason(3, :song, "out with the fish's red")),
    ("add ‘Bow to the gulls’", :invent("bow to the gulls")),
  ]
  (line, command) = each(cases)
  expect command_in(line) == command
}

table Mark    | typed: Str {
  stop        | "."
  comma       | ","
  colon       | ":"
  semicolon   | ";"
  exclamation | "!"
  question    | "?"
  ellipsis    | "…"
  space       | " "
}

table Quotes      | opening: Str | closing: Str | has_apostrophe: Bool {
  straight_double | "\""         | "\""         | false
  straight_single | "'"          | "'"          | true
  curly_double    | "“"          | "”"          | false
  curly_single    | "‘"          | "’"          | true
}

// One layer that a player might put around some words.
data Wrapping { before: List<Mark>, quotes: Quotes?, after: List<Mark> }

fn typed(marks: [Mark]) -> Text { marks.map(mark => mark.typed).join("") }

fn Wrapping.around(self, words: Str) -> Text {
  quoted = "{@quotes?.opening else ""}{words}{@quotes?.closing else ""}"
  typed(@before) + quoted + typed(@after)
}

test "however my words are wrapped, just the words are kept" (
  outer: Wrapping,
  separator: Mark,
  inner: Wrapping,
  before: List<Mark>,
  after: List<Mark>,
) {
  // Those are kept, since the same quote comes inside.
  if outer.quotes is not none and outer.quotes == inner.quotes { return }

  words = each("rot", "who? me… no, the fish's and the crab’s", "lester's cure", "éa'é")
  wrapped = inner.around(typed(before) + words + typed(after))
  (verb, manner, joiner) = each(
    ("explain", Manner.explanation, "because"),
    ("warn", :warning, "Or else"),
    ("warn", :warning, "lest"),
    ("sing", :song, ""),
  )
  lead = each("", joiner + separator.typed)
  expect command_in("{verb} 1 {outer.around(lead + wrapped)}") == :give_reason(1, manner, words)
  expect command_in("add {outer.around(wrapped)}") == :invent(words)
}

test "quotes stay if the same one comes inside, unless it's an apostrophe between letters" {
  quotes = each(Quotes.all)
  inner = each(quotes.opening, quotes.closing)
  (left, right) =
    each(("a", "b"), ("é", "ж"), ("e\u{301}", "s"), ("a", " b"), ("a ", "b"), ("9", "s"))
  inside = "{left}{inner}{right}"
  whole = "{quotes.opening}{inside}{quotes.closing}"
  is_apostrophe = quotes.has_apostrophe and not inside.has(' ') and left != "9"
  expect command_in("sing 1 {whole}!")
    == :give_reason(1, :song, if is_apostrophe { inside } else { whole })
}

test "quotes that aren't a pair around the whole stay" {
  words = each(`"`, "'tis so", "the crabs'", `"hey'`, `“hey"`, "”hey“", `say "hey"`, "‘a’ or ‘b’")
  expect command_in("sing 1 {words}.") == :give_reason(1, :song, words)
}

test "a joiner ends at any punctuation, and not in the middle of a word" {
  cases: List<(Text, Text)> = [
    (`because"it rots"`, "it rots"),
    ("because(it rots)", "(it rots)"),
    ("because—it rots", "—it rots"),
    ("because?", ""),
    ("becausé it rots", "becausé it rots"),
    ("becauseé it rots", "becauseé it rots"),
    ("because2", "because2"),
  ]
  (words, kept) = each(cases)
  expect command_in("explain 1 {words}") == :give_reason(1, :explanation, kept)
}
