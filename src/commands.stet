// Reads what the player typed.
import unicode
import ./crafts { Craft }
import ./materials { Material }
import ./phrases
import ./refusals { Refusal }
import ./steps { Manner }
import ./village { Centuries }

// What a line asks for. Only `play` concerns the game. The rest are the same at any time, and the
// sitting answers them.
pub type Request = play(Command) | help | save(file: Text?) | quit

// A step's number is the one that's shown, and hasn't been checked. Empty words mean the usual
// ones. A craft is none if the line names no known one, which is for the game to refuse, since even
// that ends a watch.
pub type Command =
  | look
  | teach(Craft?)
  | watch(Craft?)
  | ask_about_custom
  | ask(number: Int)
  | trace(number: Int)
  | chronicle(is_whole: Bool)
  | sleep(Centuries)
  | give_reason(number: Int, manner: Manner, words: Text)
  | repair(number: Int)
  | drop(number: Int)
  | list_materials(number: Int)
  | use_material(number: Int, material: Material)
  | invent(words: Text)
  | done
  | cancel

// Returns none for a blank line.
pub fn parse(line: [u8]) -> Request? {
  text = tidied(line)
  if text.is_empty() { return none }

  (verb, after) = text.cut(' ')
  rest = after else ""
  match verb.lower_ascii() {
    "help" | "?" => :help
    "save" => save(rest)
    "quit" => alone(Request.quit, rest)
    other => :play(command_of(other, rest))
  }
}

fn command_of(verb: Str, rest: Str) -> Command {
  match verb {
    "look" => :look
    "teach" => :teach(craft_in(rest))
    "watch" => :watch(craft_in(rest))
    "ask" => if rest.is_empty() { :ask_about_custom } else { :ask(number_in(rest)) }
    "trace" => :trace(number_in(rest))
    "chronicle" => :chronicle(rest.lower_ascii() == "all")
    "explain" => give_reason(:explanation, rest)
    "sing" => give_reason(:song, rest)
    "warn" => give_reason(:warning, rest)
    "repair" => :repair(number_in(rest))
    "drop" => :drop(number_in(rest))
    "use" => use_material(rest)
    "add" => :invent(phrases.step_words(rest) else fail Refusal.no_words)
    "done" => alone(Command.done, rest)
    "cancel" => alone(Command.cancel, rest)
    "sleep" => :sleep(if rest.is_empty() { 1 } else { centuries_in(rest) })
    else => fail Refusal.unknown_command
  }
}

// The player's words are printed again later, so they mustn't be able to steer the terminal.
fn tidied(line: [u8]) -> Text {
  var safe = ""
  for char in line.utf8_lossy().chars {
    safe.push_char(if char.is_unsafe_to_print() { ' ' } else { char })
  }

  unicode.words(safe).join(" ")
}

// Something like "quit 3" was meant as another command, and these can't be taken back.
fn alone<T>(take meaning: T, rest: Str) -> T {
  if not rest.is_empty() { fail Refusal.unknown_command }
  meaning
}

fn save(name: Str) -> Request {
  if name.has(' ') { fail Refusal.no_file_named }
  if name.is_empty() { :save(none) } else { :save(name) }
}

// Takes "salting fish" as well as "fish".
fn craft_in(text: Str) -> Craft? {
  for word in text.words() {
    if Craft.from_name(word.lower_ascii()) is some(craft) { return craft }
  }

  none
}

// A number may be typed as it's listed, as in "drop 3.", or with a mark between it and a reason, as
// in "sing 3: hey ho". Unlike the player's words, it can't trail off or be a question: "drop 3?"
// isn't clearly an order.
const marks_around_a_number = ascii_set(" .,:;!")

fn number_in(text: Str) -> Int {
  text.trim_chars(marks_around_a_number).to_int() else fail Refusal.unknown_step
}

// This is stricter than a step's number, since a sleep can't be taken back and ".5" isn't 5.
fn centuries_in(text: Str) -> Centuries {
  number = text.parse_digits(10) else fail Refusal.unknown_centuries
  Centuries.of(number) else fail Refusal.unknown_centuries
}

fn give_reason(manner: Manner, text: Str) -> Command {
  (number, after) = text.cut(' ')
  :give_reason(number_in(number), manner, phrases.reason_words(manner, after else ""))
}

fn use_material(text: Str) -> Command {
  (number, after) = text.cut(' ')
  name = after else return :list_materials(number_in(number))

  // Any whole words of a label will do, if they fit only one.
  wanted = " {name.lower_ascii()} "
  [material] = Material.all.filter(each => " {each.label} ".contains(wanted))
    else fail Refusal.unknown_material
  :use_material(number_in(number), material)
}
