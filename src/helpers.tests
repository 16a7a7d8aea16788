// What the tests of several modules share.
import ./crafts { Craft }
import ./journals { Journal }
import ./lessons { Lesson }
import ./listings
import ./page { Page }
import ./sittings { Sitting }
import ./village { Village }

// Undoes the wrapping, so that a test needn't know where the lines break.
pub fn as_one_line(printed: Str) -> Text { printed.words().list().join(" ") }

pub fn text_of(page: Page) -> Text { as_one_line(page.lines.join(" ")) }

// A village that was taught the craft as it's offered, and has been left alone since.
pub fn taught(craft: Craft, seed: Int, centuries: Int = 0) -> Village {
  var village = Village(seed)
  village.teach(Lesson(craft, village.supplies))
  for _ in 0..centuries { village.pass_century() }
  village
}

// Someone at the keyboard.
pub data Player { sitting: Sitting }

pub fn Player.new(seed: Int) -> Player { Player { sitting: Sitting(seed) } }

pub fn Player.resume(file: Str) -> Player { Player { sitting: Sitting.resume(file) } }

// Comes back to a game without going through a file.
pub fn Player.returning_to(journal: Journal) -> Player {
  Player { sitting: sittings.without_file(journal) }
}

pub fn Player.enter(edit self, line: Str) -> Page { @sitting.answer(line) }

// Types the lines, which have a ; between them, and returns the last reply as one line.
pub fn Player.say(edit self, lines: Str) -> Text {
  var reply = Page()
  for line in lines.split(';') { reply = @enter(line) }
  text_of(reply)
}

pub fn Player.village(self) -> read Village { @sitting.game.village }

// The indexes of the steps that are listed in the custom at `index`.
pub fn Player.listed_steps(self, index: Size) -> List<Size> {
  listings.listed_steps(@village(), @sitting.game.last_visit, index)
}

pub fn Player.journal(self) -> read Journal { @sitting.game.journal }

// What the chronicler reads out for each entry of the whole chronicle, less its year.
pub fn Player.hear_entries(edit self) -> List<Text> {
  var entries = List<Text>()
  for line in @enter("chronicle all").lines[2..] {
    if not line[..9].is_blank() { entries.push("") }
    entries[entries.size - 1].add(line[8..])
  }

  entries.map(entry => Text(entry.trim()))
}
