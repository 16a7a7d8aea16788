import random
import ./acts { Act }
import ./chronicle { check_against_chronicle }
import ./customs { Custom }
import ./helpers { Player, taught, text_of }
import ./moves { Order }
import ./steps { Manner, Reason }

test "a trace reads out a step's whole history, in order" (seed: Int, craft: Craft) {
  village = taught(craft, seed, centuries: 5)
  for step in village.customs[0].steps {
    var page = Page()
    trace_descent(edit page, village, step)
    history = step.history
      .map(dated => " {dated.year} {told_change(step.act.action, dated.change)}")
      .join("")
    expect text_of(page).ends_with(history)
    expect step.history.map(dated => dated.year).is_sorted()
    expect step.history.all(dated => village.chronicle[step.origin.entry()].year < dated.year < 500)
  }
}

test "the chronicler reads every entry from the year that's asked for" (seed: Int, craft: Craft) {
  village = taught(craft, seed, centuries: 3)
  since = each(0, 200)
  var page = Page()
  read_out(edit page, village, since)
  var lines = List<Text>()
  for at, entry in village.chronicle {
    if entry.year >= since {
      lines.push("{entry.year} {told(seed, village.chronicle, at)}")
    }
  }

  expected = if lines.is_empty() {
    "Nothing happened that anyone thought worth the ink."
  } else {
    lines.join(" ")
  }

  expect text_of(page).ends_with("and reads: {expected}")
}

test "each change is told as what it was" {
  song = Reason { manner: :song, words: "hey ho" }
  tellings: List<(Change, Text)> = [
    (:forgot(Reason { ..song, manner: :explanation }), "who knew the reason died"),
    (:forgot(song), "song went out of fashion"),
    (:forgot(Reason { ..song, manner: :warning }), "afraid of"),
    (:forgot_incident, "how it began"),
    (:made_myth, "made up a reason"),
    (:made_legend(:comet), "muddled"),
    (:grew(:plain), "more seriously"),
    (:grew(:grand), "grander"),
    (:grew(:lavish), "no expense"),
    (:withered(:plain), "more simply"),
    (:withered(:skimped), "hurried"),
    (:withered(:gesture), "a gesture"),
    (:withered(:lost), "left out"),
    (:replaced(:salt, :kelp_ash), "of sea salt they took kelp ash, which served as well"),
    (:replaced(:salt, :chalk), "of sea salt they took chalk, which looked much the same"),
    (:replaced(:pearl, :chalk), "they took chalk, which looked much the same"),
    (:replaced(:pearl, :kelp_ash), "they took kelp ash, knowing what was needed"),
    (:put_right, "put it right"),
    (:took_up(:flint), "used flint blades"),
    (:given_up, "gave it up"),
    (:banned, "banned"),
    (:remedied(:tell(song)), "\"Hey ho.\""),
    (:remedied(:repair), "how it should be done"),
    (:remedied(:drop), "to stop"),
  ]
  (change, words) = each(tellings)
  expect told_change(:salt, change).contains(words)
}

// What a trace of the step says, if this is its whole history.
fn traced(village: Village, take step: Step, change: Change) -> Text {
  step.record(5, change)
  var page = Page()
  trace_descent(edit page, village, step)
  text_of(page)
}

test "a substitute is said to have served as well just if both materials did the job" {
  village = taught(each(Craft.all), 1)
  for step in village.customs[0].steps.filter(step => step.act.material is not none) {
    for missing in Material.all {
      for substitute in Material.all {
        did_the_job =
          [missing, substitute].all(material => Act { ..step.act, material }.takes_effect())
        expect traced(village, step, :replaced(missing, substitute)).contains("served as well")
          == did_the_job
      }
    }
  }
}

test "a trace says how a reason was given" {
  village = taught(:fish, 1)
  manner = each(Manner.all)
  reason = Reason { manner, words: "Tam will know" }
  text = traced(village, village.customs[0].steps[0], :remedied(:tell(reason)))
  expect text.contains("Tam will know")
  expect text.contains("song") == (manner == :song)
  expect text.contains("or else") == (manner == :warning)
}

test "each event is told as what it was" {
  tellings: List<(chronicle.Event, Text)> = [
    (:tended(:well), "had words with the keepers about cleaning the well"),
    (
      :befell(:comet, :well),
      "until it went away. It left its mark on the custom of cleaning the well",
    ),
    (:reformed(:grain), "rites of saving seed grain banned"),
    (:shortage(:salt), "there was no more sea salt"),
    (:used_up(:iron, :fish), "salting fish used up the last of the iron knives"),
    (:plenty(:salt), "Sea salt could be had again"),
    (:stopped_working(:fish), "salting fish ceased to do any good"),
    (:started_working(:fish), "salting fish began to do good"),
  ]
  (event, words) = each(tellings)
  expect told(1, [Entry { year: 5, event }], 0).contains(words)
}

test "the chronicle goes back to the last visit, or to the beginning" {
  var player = Player(1)
  expect player.say("chronicle").contains("Nothing happened")
  expect player.say("teach fish; done; sleep; chronicle")
    .contains("0 The Islander gave a lesson in salting fish.")
  expect not player.say("sleep; chronicle").contains("gave a lesson")
  expect player.say("chronicle all").contains("gave a lesson")
}

test "every step that's shown can be traced to the lesson or to an incident" (seed: Int) {
  var player = Player(seed)
  _ = player.say("teach fish; add hop; done; sleep; sleep; sleep; sleep; watch fish")
  whole = player.say("chronicle all")
  custom = player.village().customs[0]
  for place, index in player.listed_steps(0) {
    traced = player.say("trace {place + 1}")
    if player.village().incident_behind(custom.steps[index]) is some((incident, year)) {
      story = lore.of_incident(incident).story
      line = "{year} {story.replace("%", names.person(seed, year, :in_first_incident))}"
      expect traced.contains(line) and whole.contains(line)
    } else {
      first_word = ["ring", "gut", "rinse", "rub", "turn", "hop"][index]
      expect traced.contains("0 The Islander taught: {first_word}")
    }
  }
}

test "a trace says which material a repair brought in" {
  var player = Player(2)
  _ = player.say("teach fish; sing 3 out with the red; warn 5; done; sleep; watch fish; repair 4")
  expect player.say("watch fish").contains("4. They rub the fish with kelp ash.")
  expect player.say("trace 4").ends_with(
    "100 The Islander showed them how it should be done. 100 From then on they used kelp ash."
  )
}

test "a trace doesn't say that a useless substitute served" {
  var replaced = 0
  for seed in 0..40 {
    var player = Player(seed)
    _ = player.say("teach fish; use 4 oak; warn 4; done; sleep; watch fish")
    for number in 4..=8 {
      traced = player.say("trace {number}")
      if not traced.contains("taught: rub the fish") { continue }
      if traced.contains("they took alder poles") { replaced += 1 }
      expect not traced.contains("served as well")
    }
  }

  expect replaced > 0
}

test "a trace doesn't turn a warning into a prophecy" {
  var player = Player(1)
  _ = player.say("teach channel; done; sleep; watch channel; warn 3 the mud will rise")
  expect player.say("trace 3").ends_with("or else the mud will rise.")
}

test "a custom that has never worked doesn't begin to do good again" {
  var player = Player(8)
  expect player.say("teach fish; drop 4; done; sleep; chronicle")
    .contains("76 The custom of salting fish began to do good.")
}

test "a custom that's taught afresh has no past to do good again from" {
  var player = Player(34)
  _ = player.say("teach fish; done; sleep; watch fish; repair 4; sleep")
  heard = player.say("teach fish; use 4 pearl; done; sleep; watch fish; repair 4; chronicle all")
  expect heard.contains("100 The custom of salting fish began to do good again.")
  expect heard.ends_with("300 The custom of salting fish began to do good.")
}

test "the chronicle says again just of a custom that has worked since its lesson" (seed: Int) {
  var player = Player(seed), rng = random.new(seed)
  for _ in 0..12 {
    // Lessons come afresh, and often lack a step that an incident may supply, or a fit material.
    craft = Craft.all[rng.below(3)]
    revision = [Order.explain, :drop, :use_pearl][rng.below(3)].typed(rng.between(1, 5))
    _ = player.say("teach {craft.name}; {revision}; done; sleep")
    for tended in Craft.all[..3] {
      order = [Order.repair, :repair, :drop][rng.below(3)].typed(rng.between(1, 7))
      _ = player.say("watch {tended.name}; {order}")
    }
  }

  check_against_chronicle(player.village())
  heard = player.hear_entries()
  var has_worked = Map<Craft, Bool>()
  for at, entry in player.village().chronicle {
    match entry.event {
      :taught(lesson) => has_worked[lesson.craft] = Custom(lesson, entry.year, at).works()
      :started_working(craft) => {
        ending = if has_worked.get(craft) == true { "do good again." } else { "do good." }
        expect heard[at].ends_with(ending)
        has_worked[craft] = true
      }
      else => {}
    }
  }

  // It's told the same when the lesson was before the last visit.
  latest = player.say("sleep; chronicle")
  (_, some(entries)) = latest.cut_text("and reads:") else panic("the chronicler reads")
  expect player.say("chronicle all").ends_with(entries) or entries.contains("Nothing happened")
}
