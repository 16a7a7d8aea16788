import ./acts { Act }
import ./helpers { taught, text_of }
import ./steps { Manner, Reason }

test "a trace reads out a step's whole history, in order" (seed: Int, craft: Craft) {
  village = taught(craft, seed, centuries: 5)
  for step in village.customs[0].steps {
    var page = Page()
    trace_descent(edit page, village, step)
    history = step.history
      .map(dated => " {dated.year} {told_change(step.act.action, dated.change)}")
      .join("")
    expect text_of(page).ends_with(history)
    expect step.history.map(dated => dated.year).is_sorted()
    expect step.history.all(dated => village.chronicle[step.origin.entry()].year < dated.year < 500)
  }
}

test "the chronicler reads every entry from the year that's asked for" (seed: Int, craft: Craft) {
  village = taught(craft, seed, centuries: 3)
  since = each(0, 200)
  var page = Page()
  read_out(edit page, village, since)
  var lines = List<Text>()
  for at, entry in village.chronicle {
    if entry.year >= since {
      lines.push("{entry.year} {told(seed, village.chronicle, at)}")
    }
  }

  expected = if lines.is_empty() {
    "Nothing happened that anyone thought worth the ink."
  } else {
    lines.join(" ")
  }

  expect text_of(page).ends_with("and reads: {expected}")
}

test "each change is told as what it was" {
  song = Reason { manner: :song, words: "hey ho" }
  tellings: List<(Change, Text)> = [
    (:forgot(Reason { ..song, manner: :explanation }), "who knew the reason died"),
    (:forgot(song), "song went out of fashion"),
    (:forgot(Reason { ..song, manner: :warning }), "afraid of"),
    (:forgot_incident, "how it began"),
    (:made_myth, "made up a reason"),
    (:made_legend(:comet), "muddled"),
    (:grew(:plain), "more seriously"),
    (:grew(:grand), "grander"),
    (:grew(:lavish), "no expense"),
    (:withered(:plain), "more simply"),
    (:withered(:skimped), "hurried"),
    (:withered(:gesture), "a gesture"),
    (:withered(:lost), "left out"),
    (:replaced(:salt, :kelp_ash), "of sea salt they took kelp ash, which served as well"),
    (:replaced(:salt, :chalk), "of sea salt they took chalk, which looked much the same"),
    (:replaced(:pearl, :chalk), "they took chalk, which looked much the same"),
    (:replaced(:pearl, :kelp_ash), "they took kelp ash, knowing what was needed"),
    (:put_right, "put it right"),
    (:took_up(:flint), "used flint blades"),
    (:given_up, "gave it up"),
    (:banned, "banned"),
    (:remedied(:tell(song)), "\"Hey ho.\""),
    (:remedied(:repair), "how it should be done"),
    (:remedied(:drop), "to stop"),
  ]
  (change, words) = each(tellings)
  expect told_change(:salt, change).contains(words)
}

// What a trace of the step says, if this is its whole history.
fn traced(village: Village, take step: Step, change: Change) -> Text {
  step.record(5, change)
  var page = Page()
  trace_descent(edit page, village, step)
  text_of(page)
}

test "a substitute is said to have served as well just if both materials did the job" {
  village = taught(each(Craft.all), 1)
  for step in village.customs[0].steps.filter(step => step.act.material is not none) {
    for missing in Material.all {
      for substitute in Material.all {
        did_the_job =
          [missing, substitute].all(material => Act { ..step.act, material }.takes_effect())
        expect traced(village, step, :replaced(missing, substitute)).contains("served as well")
          == did_the_job
      }
    }
  }
}

test "a trace says how a reason was given" {
  village = taught(:fish, 1)
  manner = each(Manner.all)
  reason = Reason { manner, words: "Tam will know" }
  text = traced(village, village.customs[0].steps[0], :remedied(:tell(reason)))
  expect text.contains("Tam will know")
  expect text.contains("song") == (manner == :song)
  expect text.contains("or else") == (manner == :warning)
}

test "each event is told as what it was" {
  tellings: List<(chronicle.Event, Text)> = [
    (:tended(:well), "had words with the keepers about cleaning the well"),
    (
      :befell(:comet, :well),
      "until it went away. It left its mark on the custom of cleaning the well",
    ),
    (:reformed(:grain), "rites of saving seed grain banned"),
    (:shortage(:salt), "there was no more sea salt"),
    (:used_up(:iron, :fish), "salting fish used up the last of the iron knives"),
    (:plenty(:salt), "Sea salt could be had again"),
    (:stopped_working(:fish), "salting fish ceased to do any good"),
    (:started_working(:fish), "salting fish began to do good"),
  ]
  (event, words) = each(tellings)
  expect told(1, [Entry { year: 5, event }], 0).contains(words)
}
