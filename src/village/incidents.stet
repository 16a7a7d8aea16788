// How an accident becomes a step.
part of village

const incident_chance = 14  // A percentage, for one ceremony and one decade.
const most_observances = 4  // A ceremony has no room for more steps that began with an incident.
const years_between_repeats = 300  // The same incident doesn't happen again any sooner.

fn Village.incidents_since(self, year: Int) -> List<Incident> {
  @entries_since(year)
    .filter_map(entry => if entry.event is :befell(incident, _) { incident } else { none })
}

fn Village.have_incident(edit self, index: Size, year: Int, recent: [Incident]) {
  require index < @customs.size
  proved require year > @year
  claim @year == old @year

  observances =
    @customs[index].steps.count(step => step.origin is :incident(_) and step.act.is_performed())
  if observances >= most_observances { return }

  craft = @customs[index].craft
  possible = Incident.all.filter(incident => {
    (incident.craft is none or incident.craft == craft)
      and not recent.has(incident)
      and not @customs.any(custom => custom.performs(incident.action))
  })

  incident = @rng.choice(possible) else return

  entry = @chronicle.size
  @record(year, :befell(incident, craft))
  @customs[index].adopt(incident, entry)
}
