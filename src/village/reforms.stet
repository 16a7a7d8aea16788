// How an overgrown ceremony is cut back.
part of village

const reform_chance = 8        // A percentage, for one ceremony and one decade.
const crowding_for_reform = 7  // A ceremony has to be this overgrown before anyone objects.

fn Village.reform(edit self, index: Size, year: Int) {
  require index < @customs.size
  claim @year == old @year

  if @customs[index].crowding() < crowding_for_reform { return }

  // They start with the newest addition, and only come to the taught steps when those are gone.
  target = @customs[index].steps.find_last_where(step => step.offends_reformers()) else return
  @customs[index].steps[target].ban(year)
  @record(year, :reformed(@customs[index].craft))
}
