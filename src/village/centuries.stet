// What happens while the player is under, a decade at a time.
part of village

pub fn Village.pass_centuries(edit self, centuries: Centuries) {
  claim @year == old @year + 100 * centuries

  // It's the very village that as many plain sleeps would give, even its dice.
  claim identical(self, after_plain_sleeps(old self, centuries))

  // The next visit has its lesson, and its chance with every ceremony.
  claim every custom in @customs { custom.taught_in < @year and custom.tended_in < @year }

  for passed in 0..centuries {
    invariant identical(self, after_plain_sleeps(old self, passed))

    @pass_century()
  }
}

pub fn Village.pass_century(edit self) {
  claim @year == old @year + 100

  // The next visit has its lesson, and its chance with every ceremony.
  claim every custom in @customs { custom.taught_in < @year and custom.tended_in < @year }

  // A village doesn't prosper in a century when no custom did any good.
  claim if has_no_new_good_years(old @customs, @customs) { @households <= max(old @households, 12) }

  // Nor does it fail to prosper while a custom works for the whole of one.
  claim if has_good_run(old @customs, @customs, 100) {
    @households >= min(old @households + 10, 32)
  }

  for decade in 0..10 {
    invariant every index, custom in old @customs {
      custom.good_years <= @customs[index].good_years
    }

    // Good years are never taken back, so a century with none had none in any of its decades.
    invariant if has_no_new_good_years(old @customs, @customs) {
      @households <= max(old @households, 12)
    }

    invariant every index, custom in old @customs {
      @customs[index].good_years <= custom.good_years + 10 * decade
    }

    invariant if has_good_run(old @customs, @customs, 10 * decade) {
      @households >= min(old @households + decade, 32)
    }

    year = @year + 10 * decade + @rng.between(1, 9)
    @change_supplies(year)
    spec earlier = @customs
    for index in 0..@customs.size {
      invariant every other, custom in @customs {
        custom.good_years
          == earlier[other].good_years + if other < index and does_its_job(custom) { 10 } else { 0 }
      }

      @age_custom(index, year)
    }

    @households = households.after_a_decade(@households, @customs)
  }

  @year += 100
}

fn Village.change_supplies(edit self, year: Int) {
  claim @year == old @year and @customs == old @customs

  events = shortages.change_supplies(edit @supplies, @customs, edit @rng)
  for event in take events { @record(year, event) }
}

fn Village.age_custom(edit self, index: Size, year: Int) {
  require index < @customs.size
  proved require year > @year
  claim @year == old @year
  claim @households == old @households
  claim every other, custom in @customs { other == index or custom == (old @customs)[other] }

  // The decade counts as a good one just if the custom works at the end of it.
  claim @customs[index].good_years
    == (old @customs)[index].good_years + if does_its_job(@customs[index]) { 10 } else { 0 }

  worked = @customs[index].works()
  recent = @incidents_since(year - years_between_repeats)
  @customs[index].age(year, @supplies, recent.last(), edit @rng)

  // Without these steps, one for each stage of the decade, the proof takes a long search.
  prove all_keep_taught_steps(old @customs, @customs)
  if happens(incident_chance, edit @rng) { @have_incident(index, year, recent) }
  prove all_keep_taught_steps(old @customs, @customs)
  if happens(reform_chance, edit @rng) { @reform(index, year) }
  prove all_keep_taught_steps(old @customs, @customs)
  @customs[index].rename()

  if @customs[index].works() { @customs[index].good_years += 10 }
  @record_verdict(index, year, worked)
}

spec fn after_plain_sleeps(village: Village, count: Int) -> Village {
  if count <= 0 { village } else { after_plain_sleep(after_plain_sleeps(village, count - 1)) }
}

// Only claims use this. A spec function can't make a call that edits.
fn after_plain_sleep(take village: Village) -> Village {
  village.pass_century()
  village
}

spec fn has_no_new_good_years(earlier: [Custom], later: [Custom]) -> Bool {
  later.size == earlier.size
    and every index, custom in earlier { later[index].good_years == custom.good_years }
}

spec fn has_good_run(earlier: [Custom], later: [Custom], years: Int) -> Bool {
  later.size == earlier.size
    and any index, custom in earlier { later[index].good_years == custom.good_years + years }
}
