// What people do with their hands, and whether it works. Nothing here knows what they believe.
import ./crafts { Action, Craft, Need }
import ./materials { Material }

// How much is made of a step. A skimped step still does its job, and a gesture doesn't.
pub table Scale | is_real: Bool | smaller: Scale | larger: Scale {
  lost          | false         | :lost          | :lost
  gesture       | false         | :lost          | :skimped
  skimped       | true          | :gesture       | :plain
  plain         | true          | :skimped       | :grand
  grand         | true          | :plain         | :lavish
  lavish        | true          | :grand         | :lavish
}

pub data Act { action: Action, material: Material?, scale: Scale = :plain }

pub fn Act.is_performed(self) -> Bool { @scale != :lost }

pub fn Act.has_fit_material(self) -> Bool {
  virtue = @action.virtue else return true
  @material is some(material) and material.virtue == virtue
}

// Whether the act has its action's effect, for good or ill.
pub fn Act.takes_effect(self) -> Bool {
  claim result == is_really_done(self)

  @scale.is_real and @has_fit_material()
}

pub fn Act.has_plain_benefit(self) -> Bool {
  claim result == is_plainly_useful(self)

  @action.is_visible and @action.effect is :meets(_) and @takes_effect()
}

pub fn Act.uses_precious_material(self) -> Bool {
  @material is some(material) and material.is_precious
}

pub fn is_met(need: Need, acts: [Act]) -> Bool {
  claim result == is_seen_to(need, acts)

  acts.any(act => act.action.effect == :meets(need) and act.takes_effect())
    and not acts.any(act => act.action.effect == :spoils(need) and act.takes_effect())
}

pub fn works(craft: Craft, acts: [Act]) -> Bool {
  claim result == every need in Need.all {
    if need.craft == craft { is_seen_to(need, acts) }
  }

  // Going through the motions never feeds anyone.
  claim if acts.all(act => act.scale is :lost | :gesture) { not result }

  Need.all.all(need => need.craft != craft or is_met(need, acts))
}

pub spec fn is_really_done(act: Act) -> Bool {
  act.scale is not (:lost | :gesture)
    and (act.action.virtue is none
      or (act.material is some(used) and used.virtue == act.action.virtue))
}

pub spec fn is_plainly_useful(act: Act) -> Bool {
  act.action.is_visible and act.action.effect is :meets(_) and is_really_done(act)
}

// Something that's really done meets the need, and nothing that's really done spoils it.
pub spec fn is_seen_to(need: Need, acts: [Act]) -> Bool {
  (any act in acts { act.action.effect == :meets(need) and is_really_done(act) })
    and every act in acts {
      if act.action.effect == :spoils(need) { not is_really_done(act) }
    }
}
