// How precious materials run out, and come back.
import random { Rng }
import ./chronicle { Event }
import ./customs { Custom }
import ./materials { Material, Supplies }
import ./steps { happens }

// All chances are percentages, for one decade.
const shortage_chance = 6
const using_up_chance = 12
const plenty_chance = 7

// Gives the material a decade's chance to run out or come back, and returns what happened, if
// anything.
pub fn change_supply(
  edit supplies: Supplies,
  material: Material,
  customs: [Custom],
  edit rng: Rng,
) -> Event? {
  if not supplies.has(material) {
    if not happens(plenty_chance, edit rng) { return none }
    supplies.restock(material)
    return :plenty(material)
  }

  if not material.is_precious { return none }
  cause = try cause_of_shortage(customs, material, edit rng)
  supplies.run_out(material)
  cause
}

// Nobody records a shortage of something that no custom uses.
fn cause_of_shortage(customs: [Custom], material: Material, edit rng: Rng) -> Event? {
  var is_used = false
  for custom in customs {
    for step in custom.steps {
      if step.act.material != material or not step.act.is_performed() { continue }
      is_used = true
      if step.act.scale == :lavish and happens(using_up_chance, edit rng) {
        return :used_up(material, custom.craft)
      }
    }
  }

  if is_used and happens(shortage_chance, edit rng) { :shortage(material) } else { none }
}
