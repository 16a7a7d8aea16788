// Reads what the player typed.
import unicode
import ./crafts { Craft }
import ./refusals { Refusal }

pub type Command = help | look | teach(Craft) | done | cancel | watch(Craft) | sleep | quit

// Returns none for a blank line.
pub fn parse(line: [u8]) -> Command? {
  text = tidied(line)
  if text.is_empty() { return none }

  (verb, after) = text.cut(' ')
  rest = after else ""
  match verb.lower_ascii() {
    "help" | "?" => :help
    "look" => :look
    "teach" => :teach(craft_in(rest))
    "watch" => :watch(craft_in(rest))
    "done" => alone(:done, rest)
    "cancel" => alone(:cancel, rest)
    "sleep" => alone(:sleep, rest)
    "quit" => alone(:quit, rest)
    else => fail Refusal.unknown_command
  }
}

// The player's words are printed again later, so they mustn't be able to steer the terminal.
fn tidied(line: [u8]) -> Text {
  var safe = ""
  for char in line.utf8_lossy().chars {
    safe.push_char(if char.is_unsafe_to_print() { ' ' } else { char })
  }

  unicode.words(safe).join(" ")
}

// Something like "quit 3" was meant as another command, and these can't be taken back.
fn alone(take command: Command, rest: Str) -> Command {
  if not rest.is_empty() { fail Refusal.unknown_command }
  command
}

// Takes "salting fish" as well as "fish".
fn craft_in(text: Str) -> Craft {
  for word in text.words() {
    if Craft.from_name(word.lower_ascii()) is some(craft) { return craft }
  }

  fail Refusal.unknown_craft
}
