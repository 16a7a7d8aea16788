// Names for the village and its people. They come from the seed, so asking for one changes nothing.
import random
import ./crafts { Craft }

const village_starts: List<Text> = [
  "Skerry", "Gull", "Wrack", "Eel", "Samphire", "Cockle", "Marram", "Tern",
]

const village_ends: List<Text> = ["mouth", "wick", "haven", "ness", "by", "hithe", "strand"]

const given_names: List<Text> = [
  "Maren", "Oswin", "Tilde", "Hob", "Isaut", "Corrin", "Edda", "Jory", "Sunniva", "Perrin", "Wenna",
  "Aldous", "Brisa", "Tam", "Ysolt", "Garrow", "Nessa", "Ulf", "Keziah", "Dunstan", "Orla", "Fenn",
  "Mabyn",
]

const bynames: List<Text> = [
  "the Elder", "Longshanks", "Netmender", "the Unready", "One-Oar", "of the Dunes", "Crabapple",
  "the Loud", "Twice-Drowned", "Goodwhistle", "the Younger", "Dryfoot", "Eelwright",
]

// Who someone is to a ceremony, or to the village, in one year.
pub type Role =
  | keeper(Craft)
  | hand(Craft)
  | chronicler
  | in_first_incident
  | in_later_incident(Craft)  // No ceremony has two in a year, so its craft tells these apart.

pub fn village(seed: Int) -> Text {
  var rng = random.stream(seed, 0)
  village_starts[rng.below(village_starts.size)] + village_ends[rng.below(village_ends.size)]
}

pub fn person(seed: Int, year: Int, role: Role) -> Text {
  (given, byname) = parts_of_name(seed, year, role)
  "{given} {byname}"
}

fn parts_of_name(seed: Int, year: Int, role: Role) -> (Text, Text) {
  var rng = random.stream(seed, 1 + year)
  place = match role {
    :chronicler => 0
    :in_first_incident => 1
    :keeper(craft) => 2 + 2 * Int(craft)
    :hand(craft) => 3 + 2 * Int(craft)
    :in_later_incident(craft) => 2 + 2 * Craft.all.size + Int(craft)
  }

  given = given_names[(rng.below(given_names.size) + place) % given_names.size]
  (given, bynames[(rng.below(bynames.size) + place) % bynames.size])
}

// No two people of one year share even a given name.
pub proof fn roles_have_their_own_names(seed: Int, year: Int, role: Role, other: Role) {
  claim if role != other {
    parts_of_name(seed, year, role).0 != parts_of_name(seed, year, other).0
  }
}

test "everyone who is met on one visit has a name of their own" (seed: Int, century: u8) {
  var roles: List<Role> = [:chronicler, :in_first_incident]
  for craft in Craft.all { roles.append([:keeper(craft), :hand(craft)]) }
  expect Set.of(roles.map(role => person(seed, Int(century) * 100, role))).size == roles.size
}
