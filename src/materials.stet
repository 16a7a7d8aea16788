// What the villagers work with, and what they reach for when it runs out.
import random { Rng }

// What a material is really good for.
pub type Virtue = cuts | cures | burns | holds | filters | seals | heals | repels

// What a material resembles, to someone who doesn't know what it's for.
pub type Look = blade | white | gray | golden | pole | black | green

// Precious materials are impressive, and can run out. Humble ones are always at hand. Among those
// with the same virtue, the villagers prefer the first.
pub table Material | label: Str       | virtue: Virtue? | look: Look | is_precious: Bool {
  iron             | "iron knives"    | :cuts           | :blade     | true
  flint            | "flint blades"   | :cuts           | :blade     | false
  salt             | "sea salt"       | :cures          | :white     | true
  kelp_ash         | "kelp ash"       | :cures          | :gray      | false
  whale_oil        | "whale oil"      | :burns          | :golden    | true
  tallow           | "mutton tallow"  | :burns          | :white     | false
  oak              | "oak stakes"     | :holds          | :pole      | true
  alder            | "alder poles"    | :holds          | :pole      | false
  charcoal         | "charcoal"       | :filters        | :black     | true
  sand             | "washed sand"    | :filters        | :gray      | false
  beeswax          | "beeswax"        | :seals          | :golden    | true
  clay             | "river clay"     | :seals          | :gray      | false
  honey            | "honey"          | :heals          | :golden    | true
  moss             | "bog moss"       | :heals          | :green     | false
  wormwood         | "wormwood"       | :repels         | :green     | true
  myrtle           | "bog myrtle"     | :repels         | :green     | false
  chalk            | "chalk"          | none            | :white     | false
  pearl            | "powdered pearl" | none            | :white     | true
  ochre            | "yellow ochre"   | none            | :golden    | false
  amber            | "ground amber"   | none            | :golden    | true
  reeds            | "painted reeds"  | none            | :pole      | false
  banners          | "silk banners"   | none            | :pole      | true
  pebbles          | "black pebbles"  | none            | :black     | false
  jet              | "jet beads"      | none            | :black     | true
  ribbons          | "green ribbons"  | none            | :green     | true
}

// Which materials can be had at present.
pub type Supplies { scarce: Set<Material> = Set() }

pub fn Supplies.new() -> Supplies { Supplies {} }

pub fn Supplies.has(self, material: Material) -> Bool {
  not (material.is_precious and @scarce.has(material))
}

pub fn Supplies.run_out(edit self, material: Material) { @scarce.add(material) }

pub fn Supplies.restock(edit self, material: Material) { _ = @scarce.swap_remove(material) }

// The choice of someone who knows what the material is for.
pub fn Supplies.best_for(self, virtue: Virtue) -> Material {
  claim result.virtue == virtue and @has(result)

  Material.all.first_where(material => material.virtue == virtue and @has(material))
    else panic("every virtue has a humble material")
}

// The choice of someone who only knows how the material looked. It may happen to work.
pub fn Supplies.look_alike(self, missing: Material, edit rng: Rng) -> Material {
  claim result.look == missing.look and @has(result)

  alike = Material.all.filter(material => material.look == missing.look and @has(material))
  rng.choice(alike) else panic("every look has a humble material")
}
