// The chronicle is the true record.
import random
import system { FakeDisk }
import ./customs { Custom }
import ./helpers { Player, taught }
import ./moves { Move, Order }
import ./village { Village }

// A generated line may be a `save`.
with Fs, Disk, FileInfo, FileControl = FakeDisk.new()

// Works out from the chronicle alone what can be had and which customs work, and compares that
// with the village.
pub fn check_against_chronicle(village: Village) {
  var scarce = Set<Material>(), working = Map<Craft, Bool>()
  var last_befell = Map<Incident, Int>(), chances = Set<(Int, Craft)>(), lesson_years = Set<Int>()
  for entry in village.chronicle {
    match entry.event {
      :taught(lesson) => {
        expect not lesson_years.has(entry.year) and not chances.has((entry.year, lesson.craft))
        lesson_years.add(entry.year)
        chances.add((entry.year, lesson.craft))
        working[lesson.craft] = Custom(lesson, entry.year, 0).works()
      }
      :tended(craft) => {
        expect not chances.has((entry.year, craft))
        chances.add((entry.year, craft))
      }
      :befell(incident, _) => {
        expect entry.year - (last_befell.get(incident) else -1000) > 300
        last_befell[incident] = entry.year
      }
      :shortage(material) | :used_up(material, _) => {
        expect material.is_precious and not scarce.has(material)
        scarce.add(material)
      }
      :plenty(material) => expect scarce.swap_remove(material)
      :stopped_working(craft) | :started_working(craft) => {
        works = entry.event is :started_working(_)
        expect working.get(craft) == not works
        working[craft] = works
      }
      :reformed(_) => {}
    }
  }

  expect village.chronicle.map(entry => entry.year).is_sorted()
  expect village.chronicle.all(entry => entry.year <= village.year)
  expect Material.all.all(material => village.supplies.has(material) != scarce.has(material))
  for custom in village.customs {
    expect working.get(custom.craft) == custom.works()
    expect chances.has((custom.tended_in, custom.craft))
    expect custom.steps.count(step => step.is_told_as(:song)) <= 1
    expect custom.steps.count(step => step.is_told_as(:warning)) <= 1
  }
}

test "the chronicle agrees with the village, however it's played" (seed: Int, moves: List<Move>) {
  set_time_limit(120s)
  var player = Player(seed)
  _ = player.say("teach fish; done; sleep; teach beacon; done; sleep")
  for move in moves {
    for line in move.typed() { _ = player.enter(line) }
    check_against_chronicle(player.village())
  }
}

test "the chronicle agrees with a village that has every custom, and is tended on each visit" {
  seed = each(0..10)
  var player = Player(seed), rng = random.new(seed)
  for craft in Craft.all { _ = player.say("teach {craft.name}; done; sleep") }
  for _ in 0..10 {
    for craft in Craft.all {
      _ = player.say("watch {craft.name}")
      for _ in 0..2 {
        _ = player.say(Order.all[rng.below(5)].typed(rng.between(1, 9)))
      }
    }

    check_against_chronicle(player.village())
    _ = player.say("sleep")
  }

  expect player.village().chronicle.any(entry => entry.event is :plenty(_))
}

test "the chronicle is in order, and explains each substitute and each failure" (
  seed: Int,
  craft: Craft,
) {
  village = taught(craft, seed, centuries: 5)
  expect village.chronicle.map(entry => entry.year).is_sorted()

  for step in village.customs[0].steps {
    for dated in step.history {
      :replaced(missing, _) = dated.change else continue
      expect village.chronicle.any(entry => {
        entry.year <= dated.year
          and (entry.event == :shortage(missing) or entry.event == :used_up(missing, craft))
      })
    }
  }

  failures = village.chronicle.count(entry => entry.event == :stopped_working(craft))
  recoveries = village.chronicle.count(entry => entry.event == :started_working(craft))
  expect failures - recoveries == if village.customs[0].works() { 0 } else { 1 }
}
