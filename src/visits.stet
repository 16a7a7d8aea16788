// What the player saw on a visit, for the next one to go by. It's kept apart from the village, so
// the centuries can't depend on when the player came up.
import ./acts { Act }
import ./village { Village }

pub type Visit {
  pub readonly year: Int,
  pub readonly households: Int,
  pub readonly acts: List<List<Act>>,  // How each step of each custom was done.
}

// The visit that ends if the player goes under now.
pub fn Visit.new(village: Village) -> Visit {
  claim is_record_of(result, village)

  Visit {
    year: village.year,
    households: village.households,
    acts: village.customs.map(custom => custom.acts()),
  }
}

// Whether the player left that step being performed, in the custom at `index`.
pub fn Visit.left_performing(self, index: Size, step_index: Size) -> Bool {
  @acts.get(index)?.get(step_index) is some(act) and act.is_performed()
}

pub spec fn is_record_of(visit: Visit, village: Village) -> Bool {
  visit.year == village.year
    and visit.households == village.households
    and visit.acts.size == village.customs.size
    and every index, custom in village.customs {
      visit.acts[index] == custom.steps.map(step => step.act)
    }
}
