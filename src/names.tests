import ./crafts { Incident }
import ./helpers { Player }
import ./lore

test "someone who has just drowned or been born does no other deed that year" {
  (seed, first_story) = each(
    (18, "111 Tam Eelwright drowned in the channel"),
    (218, "168 Tam Dryfoot was born in the middle of the work"),
  )
  var player = Player(seed)
  heard = player.say("teach channel; done; sleep; teach fish; done; sleep; chronicle")
  expect heard.contains(first_story)
  expect not heard.contains("Tam Eelwright gave") and not heard.contains("Tam Dryfoot held")
}

// Who it was that the incident happened to, in a text that has its story.
fn person_in(text: Str, incident: Incident) -> Text {
  (before, some(after)) = lore.of_incident(incident).story.cut('%') else panic("it names someone")
  (start, some(_)) = text.cut_text(after) else panic("the story is told")
  start.strip_prefix(before) else panic("the text begins with the story")
}

// Returns how many incidents weren't the first of their year.
fn check_people_of_each_year(seed: Int) -> Int {
  var player = Player(seed), later_incidents = 0
  for craft in Craft.all { _ = player.say("teach {craft.name}; done; sleep") }
  _ = player.say("sleep 2")

  heard = player.hear_entries()
  var people = Set<(Int, Text)>(), incident_years = Set<Int>()
  for at, entry in player.village().chronicle {
    name = match entry.event {
      :befell(incident, _) => person_in(heard[at], incident)
      :reformed(_) => Text(heard[at].cut_text(" preached").0)
      else => continue
    }

    expect not people.has((entry.year, name))
    people.add((entry.year, name))
    if entry.event is :reformed(_) { continue }

    is_first = not incident_years.has(entry.year)
    expect (name == person(seed, entry.year, :in_first_incident)) == is_first
    incident_years.add(entry.year)
    if not is_first { later_incidents += 1 }
  }

  // The trace and the keeper tell each story just as the chronicle does.
  for custom_index, custom in copy player.village().customs {
    _ = player.say("watch {custom.craft.name}")
    for place, index in player.listed_steps(custom_index) {
      :incident(at) = custom.steps[index].origin else continue
      story = heard[at].cut_text(" It left its mark").0
      expect player.say("trace {place + 1}").contains(story)
      is_remembered =
        custom.steps[index].belief == :memory and custom.steps[index].act.is_performed()
      expect player.say("ask {place + 1}").contains(story) == is_remembered
    }
  }

  later_incidents
}

test "no two people of one year share a name, and each has one name" (seed: Int) {
  _ = check_people_of_each_year(seed)
}

test "years with several incidents are common enough for that to be tried" {
  var later_incidents = 0
  for seed in 0..20 { later_incidents += check_people_of_each_year(seed) }
  expect later_incidents >= 20
}

test "a year's later incident befalls the person that it always has" {
  var player = Player(18)
  expect player.say("teach channel; done; sleep; teach fish; done; sleep; chronicle")
    .contains("111 A boat was lost with all hands, and Hob Eelwright gave the crew's share")
}
