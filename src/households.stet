// How many people the village's customs support.
import ./customs { Custom, does_its_job }

pub const on_bare_shore = 12  // How many households there are when no custom works.
const per_working_custom = 20

// The village moves a quarter of the way to the size that its working customs can support.
pub fn after_a_decade(households: Int, customs: [Custom]) -> Int {
  spec supported = 12 + 20 * customs.count(custom => does_its_job(custom))
  claim if households < supported { households < result <= supported }
  claim if households > supported { supported <= result < households }
  claim if households == supported { result == supported }

  gap = on_bare_shore + per_working_custom * customs.count(custom => custom.works()) - households
  households + gap.sign() * gap.abs().ceil_div(4)
}
