// How precious materials run out, and come back.
import random { Rng }
import ./chronicle { Event }
import ./customs { Custom }
import ./materials { Material, Supplies }
import ./steps { happens }

// All chances are percentages, for one decade.
const shortage_chance = 6
const using_up_chance = 12
const plenty_chance = 7

// Gives each material a decade's chance to run out or come back, and returns what happened.
pub fn change_supplies(edit supplies: Supplies, customs: [Custom], edit rng: Rng) -> List<Event> {
  var events = List<Event>()
  for material in Material.all {
    if not supplies.has(material) {
      if happens(plenty_chance, edit rng) {
        supplies.restock(material)
        events.push(:plenty(material))
      }
    } else if material.is_precious
        and cause_of_shortage(customs, material, edit rng) is some(cause) {
      supplies.run_out(material)
      events.push(cause)
    }
  }

  events
}

// Nobody records a shortage of something that no custom uses.
fn cause_of_shortage(customs: [Custom], material: Material, edit rng: Rng) -> Event? {
  var is_used = false
  for custom in customs {
    for step in custom.steps {
      if step.act.material != material or not step.act.is_performed() { continue }
      is_used = true
      if step.act.scale == :lavish and happens(using_up_chance, edit rng) {
        return :used_up(material, custom.craft)
      }
    }
  }

  if is_used and happens(shortage_chance, edit rng) { :shortage(material) } else { none }
}
