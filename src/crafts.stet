// The practical facts: what each craft needs, and what each action does about it. The words that
// describe them are kept apart, so that no story can change what works.
import ./materials { Virtue }

pub type Craft = fish | channel | well | grain | beacon | wounds

// Something that has to be achieved for a craft to work.
pub table Need   | craft: Craft {
  gutted         | :fish
  bloodless      | :fish
  cured          | :fish
  dried          | :fish
  low_water      | :channel
  deep           | :channel
  spoil_removed  | :channel
  firm_banks     | :channel
  scoured        | :channel
  safe_air       | :well
  scrubbed       | :well
  filtered       | :well
  unfouled       | :well
  covered        | :well
  best_seed      | :grain
  winnowed       | :grain
  dry_seed       | :grain
  no_weevils     | :grain
  sealed         | :grain
  lit            | :beacon
  bright         | :beacon
  aligned        | :beacon
  only_light     | :beacon
  heard          | :beacon
  clean_hands    | :wounds
  staunched      | :wounds
  clean_linen    | :wounds
  salved         | :wounds
  fresh_dressing | :wounds
}

pub type Effect = meets(Need) | spoils(Need) | idle

// `craft` is the lesson that offers the action, and `virtue` is what its material has to be good
// for. It's visible if anyone can see the good that it does, there and then.
pub table Action | craft: Craft? | effect: Effect | virtue: Virtue? | is_showy: Bool
    | is_visible: Bool {
  ring_bell       | :fish    | :idle                   | none     | true  | false
  gut             | :fish    | :meets(:gutted)         | :cuts    | false | true
  rinse           | :fish    | :meets(:bloodless)      | none     | false | false
  salt            | :fish    | :meets(:cured)          | :cures   | false | false
  turn            | :fish    | :meets(:dried)          | none     | false | false
  await_ebb       | :channel | :meets(:low_water)      | none     | false | true
  dig             | :channel | :meets(:deep)           | none     | false | true
  carry_silt      | :channel | :meets(:spoil_removed)  | none     | false | false
  stake           | :channel | :meets(:firm_banks)     | :holds   | false | false
  flush           | :channel | :meets(:scoured)        | none     | true  | false
  lower_candle    | :well    | :meets(:safe_air)       | none     | true  | false
  scrub           | :well    | :meets(:scrubbed)       | none     | false | true
  bed_well        | :well    | :meets(:filtered)       | :filters | false | false
  fence           | :well    | :meets(:unfouled)       | none     | false | false
  cover           | :well    | :meets(:covered)        | none     | false | false
  choose_ears     | :grain   | :meets(:best_seed)      | none     | false | false
  winnow          | :grain   | :meets(:winnowed)       | none     | true  | true
  sun_grain       | :grain   | :meets(:dry_seed)       | none     | true  | false
  layer_herbs     | :grain   | :meets(:no_weevils)     | :repels  | false | false
  seal_jars       | :grain   | :meets(:sealed)         | :seals   | false | true
  fill_lamp       | :beacon  | :meets(:lit)            | :burns   | false | true
  wipe_panes      | :beacon  | :meets(:bright)         | none     | false | false
  align_lamp      | :beacon  | :meets(:aligned)        | none     | false | false
  douse_fires     | :beacon  | :meets(:only_light)     | none     | false | false
  blow_horn       | :beacon  | :meets(:heard)          | none     | true  | false
  wash_hands      | :wounds  | :meets(:clean_hands)    | none     | false | false
  press_wound     | :wounds  | :meets(:staunched)      | none     | false | true
  boil_linen      | :wounds  | :meets(:clean_linen)    | none     | true  | false
  salve           | :wounds  | :meets(:salved)         | :heals   | false | false
  change_dressing | :wounds  | :meets(:fresh_dressing) | none     | false | false
  // These begin with an incident.
  smoke           | none     | :meets(:cured)          | none     | true  | false
  return_to_sea   | none     | :spoils(:dried)         | none     | true  | false
  sift_mud        | none     | :meets(:spoil_removed)  | none     | true  | false
  cast_stones     | none     | :spoils(:deep)          | none     | true  | false
  point_at_sky    | none     | :idle                   | none     | true  | false
  follow_goose    | none     | :idle                   | none     | true  | false
  await_sneeze    | none     | :idle                   | none     | false | false
  set_chair       | none     | :idle                   | none     | true  | false
  plant_thorns    | none     | :meets(:unfouled)       | none     | true  | false
  bathe_goat      | none     | :spoils(:unfouled)      | none     | true  | false
  loose_hens      | none     | :meets(:no_weevils)     | none     | true  | false
  bless_grain     | none     | :spoils(:dry_seed)      | none     | true  | false
  bar_shutters    | none     | :meets(:only_light)     | none     | true  | false
  carry_torches   | none     | :spoils(:only_light)    | none     | true  | false
  pour_spirits    | none     | :meets(:clean_hands)    | none     | true  | false
  touch_relic     | none     | :spoils(:clean_linen)   | none     | true  | false
  pass_jawbone    | none     | :idle                   | none     | true  | false
  walk_backward   | none     | :idle                   | none     | false | false
  chase_hat       | none     | :idle                   | none     | true  | false
  eat_limpets     | none     | :idle                   | none     | false | false
  pass_baby       | none     | :idle                   | none     | true  | false
  bang_pots       | none     | :idle                   | none     | true  | false
  remove_shoe     | none     | :idle                   | none     | false | false
  duck_stranger   | none     | :idle                   | none     | true  | false
  // A step that the player made up. It has no practical effect.
  invented        | none     | :idle                   | none     | true  | false
}

pub fn Action.does_harm(self) -> Bool { @effect is :spoils(_) }

pub fn Craft.needs(self) -> List<Need> { Need.all.filter(need => need.craft == self) }

pub fn Craft.actions(self) -> List<Action> { Action.all.filter(action => action.craft == self) }

// Something that can happen during a ceremony, and be repeated ever after as its `action`. One with
// a `craft` can only happen there. The new step opens the ceremony, or else comes at its end.
pub table Incident | action: Action | craft: Craft? | opens: Bool {
  shed_fire        | :smoke         | :fish         | false
  lost_boat        | :return_to_sea | :fish         | false
  lost_ring        | :sift_mud      | :channel      | false
  drowning         | :cast_stones   | :channel      | false
  comet            | :point_at_sky  | none          | true
  goose            | :follow_goose  | none          | true
  sneeze           | :await_sneeze  | none          | true
  queen            | :set_chair     | none          | false
  ghost            | :plant_thorns  | :well         | false
  dry_summer       | :bathe_goat    | :well         | false
  hens             | :loose_hens    | :grain        | false
  priest           | :bless_grain   | :grain        | false
  raiders          | :bar_shutters  | :beacon       | true
  wedding          | :carry_torches | :beacon       | false
  spilled_still    | :pour_spirits  | :wounds       | true
  relic            | :touch_relic   | :wounds       | false
  whale            | :pass_jawbone  | none          | true
  feud             | :walk_backward | none          | true
  tax              | :chase_hat     | none          | false
  famine           | :eat_limpets   | none          | false
  birth            | :pass_baby     | none          | false
  eclipse          | :bang_pots     | none          | true
  lost_shoe        | :remove_shoe   | none          | true
  impostor         | :duck_stranger | none          | false
}

// A lesson offers nothing harmful and nothing from another craft, and has a step for each need.
pub proof fn lessons_fit_their_crafts(action: Action, need: Need) {
  claim if action.craft is some(craft) {
    action.effect is not :spoils(_) and if action.effect == :meets(need) { need.craft == craft }
  }

  claim Action.all.any(offered => offered.craft == need.craft and offered.effect == :meets(need))
}

// An incident that helps or harms can only happen at the ceremony whose need it bears on. Anywhere
// else its step would be told of as mattering, and make no difference.
pub proof fn incidents_fit_their_crafts(incident: Incident) {
  claim if incident.action.effect is :meets(need) | :spoils(need) { incident.craft == need.craft }

  // Its step starts out with no material, so one that needed any would never take effect.
  claim incident.action.virtue is none
}

// No step can be mistaken for one that the player taught, or that another incident left.
pub proof fn incidents_have_their_own_actions(incident: Incident, other: Incident) {
  claim incident.action.craft is none and incident.action != :invented
  claim if incident.action == other.action { incident == other }
}
