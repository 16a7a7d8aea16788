import random
import unicode
import ./chants
import ./crafts { Incident }
import ./customs { Custom }
import ./lore
import ./materials { Material }
import ./names
import ./page { capitalized }

// Types the lines, and returns the last reply as one line.
fn Game.say(edit self, lines: Str) -> Text {
  var reply = ""
  for line in lines.split(';') {
    reply = @answer(line).lines.join(" ").words().list().join(" ")
  }

  reply
}

test "a lesson has to be finished or cancelled" {
  var game = Game(1)
  expect game.say("done") == refusals.message(:no_lesson_open)
  expect game.say("teach fish; sleep") == refusals.message(:lesson_open)
  expect game.say("look")
    .contains("2. Gut the catch with iron knives, because rot begins in the belly.")
  expect game.say("cancel; watch fish") == refusals.message(:not_taught)
  expect game.say("teach channel; done").contains("It works.")
  expect game.say("teach fish") == refusals.message(:second_lesson)
}

test "the shore offers only what can be done" {
  var game = Game(1)
  expect game.say("look").ends_with("[teach fish | sleep | help]")
  expect game.say("teach fish; done").ends_with("[watch fish | sleep | help]")
  expect game.say("sleep").ends_with("[watch fish | teach channel | chronicle | sleep | help]")
}

test "a lesson is taught as the player revised it" {
  var game = Game(1)
  draft =
    game.say("teach fish; drop 1; sing 2 out with the red; warn 3; use 3 chalk; add hop twice")
  expect draft.contains(
    "2. Rinse the blood from along the backbone, and sing: \"out with the red\"."
  )
  expect draft.contains("3. Rub the fish with chalk, or else the herring will take offense")
  expect draft.contains("5. Hop twice, because")
  expect game.say("done").contains("It does not work. The stored fish are crawling")
  expect game.say("watch fish").contains("5. They hop twice.")
}

test "a lesson that's cancelled leaves no mark, and doesn't use up the day's lesson" (seed: Int) {
  var hesitant = Game(seed), decided = Game(seed)
  _ = hesitant.say("teach well; sing 1; use 3 jet; add hop; drop 2; cancel")
  expect hesitant.village.chronicle.is_empty()

  lines = "teach well; done; sleep; sleep; chronicle all"
  expect hesitant.say(lines) == decided.say(lines)
  expect hesitant.village.customs == decided.village.customs
}

test "a revision that's refused leaves the lesson alone" {
  var game = Game(1)
  before = game.say("teach fish; sing 2")
  expect game.say(each("drop 0", "drop 6", "use -1", "explain 9"))
    == refusals.message(:unknown_step)
  expect game.say("sing 3") == refusals.message(:second_song)
  expect game.say("use 1") == refusals.message(:needs_no_material)
  expect game.say("use 4").contains("sea salt Precious")
  expect game.say("look") == before
}

test "questions are about the ceremony that was last watched today" {
  var game = Game(1)
  expect game.say("teach fish; explain 2 guts go off first; done; ask 2")
    == refusals.message(:not_watching)
  expect game.say("watch fish; ask 2").contains("We do that because guts go off first.")
  expect game.say("ask 6") == refusals.message(:unknown_step)
  expect game.say("sleep; ask") == refusals.message(:not_watching)
  expect game.say("watch fish; ask").contains("A damp sort of person")
}

test "the chronicle covers the last century, or all of them" {
  var game = Game(1)
  expect game.say("chronicle").contains("Nothing happened")
  expect game.say("teach fish; done; sleep; chronicle")
    .contains("0 The Islander gave a lesson in salting fish.")
  expect not game.say("sleep; chronicle").contains("gave a lesson")
  expect game.say("chronicle all").contains("gave a lesson")
}

test "a long sleep has one arrival, and the chronicle has all that was slept through" {
  var game = Game(11)
  expect game.say("teach fish; sing 3 out with the red; done; sleep 3").starts_with(
    "You row home, and the sea closes over your roof. THE YEAR 300 The island rises, streaming. You count 27 chimneys in Gullmouth, up from 12. You can watch: fish The Night of Bells."
  )

  watched = game.say("watch fish")
  expect watched.contains("You taught it 300 years ago")
  expect watched.contains("7. They duck a stranger in the harbor. It does not work.")

  heard = game.say("chronicle")
  expect heard.contains("reads: 0 The Islander gave a lesson in salting fish. 14 A storm broke")
  expect heard.ends_with("297 The custom of salting fish ceased to do any good.")
}

test "the chimneys and the chronicle go by the last visit, however long ago it was" {
  var game = Game(10)
  expect game.say("teach well; done; sleep 1").contains("13 chimneys in Ternhaven, up from 12.")
  expect game.say("sleep 2").contains("24 chimneys in Ternhaven, up from 13.")
  expect game.say("chronicle").contains("and reads: 108 A goose")
  expect game.say("sleep").contains("20 chimneys in Ternhaven, down from 24.")
  expect game.say("chronicle").contains("and reads: 302 Jet beads")
  expect game.say("chronicle all").contains("and reads: 0 The Islander gave a lesson")
}

test "a sleep that's refused changes nothing, and leaves a watch or a lesson open" {
  var game = Game(20)
  _ = game.say("teach grain; done; sleep; watch grain")
  journal = copy game.journal
  line = "sleep " + each("0", "101", "-1", "soon", "2 3")
  how_many = "How many centuries? Give a number from 1 to 100."
  expect game.say(line) == how_many
  expect game.say("trace 1").contains("73 Isaut One-Oar would not let a cousin go in first.")

  draft = game.say("teach fish")
  expect game.say("sleep 3") == refusals.message(:lesson_open) and game.say(line) == how_many
  expect game.say("look") == draft and game.journal == journal and game.village.year == 100
}

test "a long sleep ends a watch, and brings just one lesson and one chance" {
  var game = Game(32)
  expect game.say("sleep 100").contains("THE YEAR 10,000")
  expect game.say("chronicle").contains("Nothing happened")
  expect game.say("teach beacon; done; teach fish") == refusals.message(:second_lesson)
  expect game.say("watch beacon; sleep 5").contains("THE YEAR 10,500")
  expect game.say("repair 2") == refusals.message(:not_watching)
  expect game.say("watch beacon; repair 2").contains("show them how to bar every shutter")
  expect game.say("repair 3") == refusals.message(:second_chance)
  expect game.say("teach fish; done").contains("It works.")
  expect game.say("teach well") == refusals.message(:second_lesson)
}

test "a player who sleeps once hears the same history as one who comes up each century" (
  seed: Int,
  centuries: village.Centuries,
) {
  var at_once = Game(seed)
  _ = at_once.say("teach fish; done; sleep; teach well; done; watch fish; explain 2")
  var one_by_one = copy at_once
  _ = at_once.say("sleep {centuries}")
  _ = one_by_one.say("sleep;".repeat(centuries))
  expect at_once.say("chronicle all") == one_by_one.say("chronicle all")

  // A century later, nothing tells them apart.
  expect at_once.say("teach grain; done; sleep") == one_by_one.say("teach grain; done; sleep")
  expect at_once.village.customs == one_by_one.village.customs
  expect at_once.say("chronicle") == one_by_one.say("chronicle")
}

test "every step that's shown can be traced to the lesson or to an incident" (seed: Int) {
  var game = Game(seed)
  _ = game.say("teach fish; add hop; done; sleep; sleep; sleep; sleep; watch fish")
  whole = game.say("chronicle all")
  custom = game.village.customs[0]
  for place, index in festivals.program(game.village, custom) {
    traced = game.say("trace {place + 1}")
    if game.village.incident_behind(custom.steps[index]) is some((incident, year)) {
      story = lore.of_incident(incident).story
      line = "{year} {story.replace("%", names.person(seed, year, :villager))}"
      expect traced.contains(line) and whole.contains(line)
    } else {
      first_word = ["ring", "gut", "rinse", "rub", "turn", "hop"][index]
      expect traced.contains("0 The Islander taught: {first_word}")
    }
  }
}

test "a refusal doesn't spend the one chance" {
  var game = Game(1)
  _ = game.say("teach channel; done; sleep")
  expect game.say("watch channel").contains("One chance")
  expect game.say("repair 99") == refusals.message(:unknown_step)
  expect game.say("explain 3 it matters").contains("You tell them that it matters.")
  expect game.say("ask 3").contains("We do that because it matters.")
  expect game.say("trace 3").contains("100 The Islander told them: \"It matters.\"")
  expect game.say("drop 3") == refusals.message(:second_chance)
  expect not game.say("watch channel").contains("One chance")
}

test "teaching a craft afresh replaces its custom, and counts as the one chance" {
  var game = Game(1)
  _ = game.say("teach fish; drop 4; done; sleep; watch fish; drop 1")
  expect game.say("teach fish") == refusals.message(:second_chance)
  expect game.say("sleep; teach fish").contains("it will put an end to")
  expect game.say("done").contains("It works.")
  expect game.village.customs.map(custom => (custom.taught_in, custom.steps.size)) == [(200, 5)]
  expect game.say("watch fish; drop 1") == refusals.message(:taught_today)
}

test "a step's number doesn't land on an earlier ceremony when a watch is refused" {
  var game = Game(0)
  expect game.say("teach channel; done; sleep; watch channel; watch fish; warn 1")
    == refusals.message(:not_watching)
}

test "a step's number doesn't land on an earlier ceremony after a misspelling or a lesson" {
  var game = Game(2)
  _ = game.say("teach fish; done; sleep; watch fish")
  _ = game.say(
    each(
      "watch chanel",
      "teach chanel",
      "teach well; done",
      "teach well; cancel",
      "teach well; done; watch fish; teach channel",
    )
  )
  expect game.say("drop 2") == refusals.message(:not_watching)
  expect game.say("watch fish; drop 2").contains("You tell them never again")
}

test "a trace says which material a repair brought in" {
  var game = Game(2)
  _ = game.say("teach fish; sing 3 out with the red; warn 5; done; sleep; watch fish; repair 4")
  expect game.say("watch fish").contains("4. They rub the fish with kelp ash.")
  expect game.say("trace 4").ends_with(
    "100 The Islander showed them how it should be done. 100 From then on they used kelp ash."
  )
}

test "a trace doesn't say that a useless substitute served" {
  var replaced = 0
  for seed in 0..40 {
    var game = Game(seed)
    _ = game.say("teach fish; use 4 oak; warn 4; done; sleep; watch fish")
    for number in 4..=8 {
      traced = game.say("trace {number}")
      if not traced.contains("taught: rub the fish") { continue }
      if traced.contains("they took alder poles") { replaced += 1 }
      expect not traced.contains("served as well")
    }
  }

  expect replaced > 0
}

test "a trace doesn't turn a warning into a prophecy" {
  var game = Game(1)
  _ = game.say("teach channel; done; sleep; watch channel; warn 3 the mud will rise")
  expect game.say("trace 3").ends_with("or else the mud will rise.")
}

test "a remedy lands on the step with that number, and the numbers hold for the rest of the day" {
  var game = Game(each(0..8))
  _ = game.say("teach fish; done" + "; sleep".repeat(6) + "; watch fish")
  before = copy game.village.customs[0]
  shown = festivals.program(game.village, before)
  verb = each("repair", "explain", "drop")
  for place, index in shown {
    var played = copy game
    _ = played.say("{verb} {place + 1}")
    after = played.village.customs[0]
    expect festivals.program(played.village, after) == shown

    act = before.steps[index].act
    is_allowed = if verb == "repair" {
      act.action.effect is not :spoils(_) and (act.scale != :plain or not act.has_fit_material())
    } else {
      act.scale != :lost
    }

    expect (after.steps[index] != before.steps[index]) == is_allowed
  }
}

test "a step that's lost, taken up again and lost again between visits can be traced and repaired" {
  var game = Game(39)
  expect game.say("teach beacon; done" + "; sleep".repeat(5) + "; watch beacon")
    .contains("1. They black out the whole village")
  expect game.say("sleep; watch beacon")
    .contains("1. (They no longer bar every shutter, and sit in the dark.) 2. They glance")
  expect game.say("trace 1").ends_with("572 Reformers banned it as a vanity.")

  repaired = game.say("repair 1")
  expect repaired.contains("show them how to bar every shutter")
  expect not repaired.contains("a dozen lights")
}

test "a step that's lost twice between visits is listed in its place, for one visit" {
  var game = Game(2511)
  expect game.say("teach fish; done; sleep; sleep; sleep; watch fish")
    .contains("1. They raise a wooden finger ninety feet long")
  expect game.say("sleep; watch fish").contains(
    "1. (They no longer point sternly at the sky.) 2. (They no longer wait until somebody sneezes.) 3. They arrive walking backward."
  )

  later = game.say("sleep; watch fish")
  expect later.contains("1. They arrive walking backward. 2. They ring ninety bells")
  expect not later.contains("at the sky") and not later.contains("sneezes")
}

// A game in which the player is watching them lower a goat into the well, and that step's number.
fn watching_the_goat() -> (Game, Int) {
  for seed in 0..1000 {
    var game = Game(seed)
    watched = game.say("teach well; done; sleep; watch well")
    for number in 1..=9 {
      if watched.contains("{number}. They lower a goat into the well.") { return (game, number) }
    }
  }

  panic("some village takes to it")
}

test "nobody vouches for a harmful step" {
  (found, number) = watching_the_goat()
  var game = copy found
  if each(true, false) {
    expect not game.say("explain {number}; ask {number}").contains("We do that because")
  } else {
    refused = game.say("repair {number}")
    expect refused == refusals.message(:still_harmful) and not refused.contains("should be")
  }
}

const does_harm =
  "That step does harm, and a repair would not cure it. Type drop and its number to stop it."

test "a repair doesn't put the goat back in the well, or spend the chance" {
  var game = Game(85)
  expect game.say("teach well; done; sleep; sleep; watch well")
    .contains("9. (They no longer lower a goat into the well.)")
  expect game.say("repair 9") == "That step did nothing but harm, and is better left lost."

  repaired = game.say("repair 6")
  expect repaired.contains("show them how to drive the animals") and repaired.contains("It works.")
}

test "a repair of the goat that's still lowered leaves the chance to stop it" {
  var game = Game(24)
  watched = game.say("teach well; done; sleep; watch well")
  expect watched.contains("7. They lower a garlanded goat") and watched.contains("smells of goat")
  expect game.say("repair 7") == does_harm

  dropped = game.say("drop 7")
  expect dropped.contains("never again to lower a goat") and not dropped.contains("smells of goat")
}

test "a harm at its plain size is called a harm, until the chance is spent" {
  var game = Game(6)
  expect game.say("teach channel; done; sleep; watch channel")
    .contains("6. They drop a stone in the channel for each of the dead.")
  expect game.say("repair 6") == does_harm
  expect game.say("drop 6").contains("It works.")
  expect game.say("repair 6") == refusals.message(:second_chance)
}

test "a lesson can't use what has run out" {
  var game = Game(2)
  _ = game.say("teach fish; sing 3 out with the red; warn 5; done; sleep")
  expect not game.village.supplies.has(:salt)
  expect game.say("teach fish").contains("4. Rub the fish with kelp ash")
  expect game.say("use 4").contains("sea salt There is none to be had")
  expect game.say("use 4 salt") == refusals.message(:scarce_material)
}

test "the keeper and the farewell say whether a custom really works" {
  var game = Game(each(0..10))
  _ = game.say("teach fish; done; sleep; sleep; watch fish")
  custom = copy game.village.customs[0]
  expect game.say("ask").contains("you can see for yourself that it works") == custom.works()

  today = if custom.works() { "It works today" } else { "It does not work today" }
  expect game.say("quit").contains("for {custom.good_years} of its 200 years. {today}.")
}

test "the chimneys are counted on each arrival" {
  var game = Game(2)
  expect game.say("sleep").contains("12 chimneys") and game.say("sleep").contains("just as before")

  grown = game.say("teach fish; sing 3; warn 5; done; sleep")
  households = game.village.households
  expect grown.contains("{households} chimneys") and grown.contains("up from 12")
  expect game.say("teach fish; drop 2; done; sleep").contains("down from {households}")
}

test "help can be had anywhere, and a lesson's commands can't" {
  var game = Game(1)
  help = game.say("help")
  expect help.contains(
    "chronicle [all] Hear what happened since your last visit, or the whole history. sleep [N] Go under for a hundred years, or for N centuries. save"
  )
  expect help.contains("teach CRAFT") and game.say("teach fish; ?") == help
  expect game.say("done; sleep; watch fish; " + each("use 4", "use 4 chalk", "add hop", "done"))
    == refusals.message(:no_lesson_open)
}

type Number = Int where 0 <= it <= 9

// Each move is a few lines, so that generated games get past the first menu.
type Move =
  | lesson(Craft, revisions: List<(Order, Number)>)
  | tend(Craft, Order, Number)
  | sleep
  | sleep_for(Number)
  | noise(Text)

table Order | line: Str {
  explain   | "explain #"
  sing      | "sing # héy hö, 100% of the way"
  warn      | "warn #"
  repair    | "repair #"
  drop      | "drop #"
  use_pearl | "use # pearl"
  add       | "add # hops"
}

fn Order.typed(self, number: Number) -> Text { @line.replace("#", "{number}") }

fn Move.typed(self) -> List<Text> {
  match self {
    :lesson(craft, revisions) => {
      var lines: List<Text> = ["teach {craft.name}"]
      for (order, number) in revisions { lines.push(order.typed(number)) }
      lines + ["done", "cancel", "sleep"]
    }
    :tend(craft, order, number) => ["watch {craft.name}", order.typed(number)]
    :sleep => ["sleep"]
    :sleep_for(centuries) => ["sleep {centuries}"]
    :noise(text) => [text]
  }
}

// Looks at everything that there is to see, and returns the lines.
fn Game.look_around(edit self) -> List<Text> {
  var lines = @answer("look").lines + @answer("chronicle").lines
  for craft in @village.customs.map(custom => custom.craft) {
    lines += @answer("watch {craft.name}").lines + @answer("ask").lines
    for number in 1..=10 {
      lines += @answer("ask {number}").lines + @answer("trace {number}").lines
    }
  }

  lines
}

test "a curious player meets the same history as one who never looks" (
  seed: Int,
  moves: List<Move>,
) {
  set_time_limit(120s)
  var incurious = Game(seed), curious = Game(seed)
  for move in moves {
    for line in move.typed() {
      _ = incurious.answer(line)
      _ = curious.answer(line)
    }

    // All that they see fits a terminal, and has its blanks filled in.
    for line in curious.look_around() {
      expect unicode.display_width(line) <= 78 and not line.replace("100%", "").contains("%")
    }

    // They end up back at the same ceremony, since that's what a step's number refers to.
    curious.watching = incurious.watching
  }

  expect curious.say("cancel; sleep; chronicle all")
    == incurious.say("cancel; sleep; chronicle all")
  expect curious.village.customs == incurious.village.customs
}

// Works out from the chronicle alone what can be had and which customs work, and compares that
// with the village.
fn check_against_chronicle(village: Village) {
  var scarce = Set<Material>(), working = Map<Craft, Bool>()
  var last_befell = Map<Incident, Int>(), chances = Set<(Int, Craft)>(), lesson_years = Set<Int>()
  for entry in village.chronicle {
    match entry.event {
      :taught(lesson) => {
        expect not lesson_years.has(entry.year) and not chances.has((entry.year, lesson.craft))
        lesson_years.add(entry.year)
        chances.add((entry.year, lesson.craft))
        working[lesson.craft] = Custom(lesson, entry.year, 0).works()
      }
      :tended(craft) => {
        expect not chances.has((entry.year, craft))
        chances.add((entry.year, craft))
      }
      :befell(incident, _) => {
        expect entry.year - (last_befell.get(incident) else -1000) > 300
        last_befell[incident] = entry.year
      }
      :shortage(material) | :used_up(material, _) => {
        expect material.is_precious and not scarce.has(material)
        scarce.add(material)
      }
      :plenty(material) => expect scarce.swap_remove(material)
      :stopped_working(craft) | :started_working(craft) => {
        works = entry.event is :started_working(_)
        expect working.get(craft) == not works
        working[craft] = works
      }
      :reformed(_) => {}
    }
  }

  expect village.chronicle.map(entry => entry.year).is_sorted()
  expect village.chronicle.all(entry => entry.year <= village.year)
  expect Material.all.all(material => village.supplies.has(material) != scarce.has(material))
  for custom in village.customs {
    expect working.get(custom.craft) == custom.works()
    expect chances.has((custom.tended_in, custom.craft))
    expect custom.steps.count(step => step.is_told_as(:song)) <= 1
    expect custom.steps.count(step => step.is_told_as(:warning)) <= 1
  }
}

test "the chronicle agrees with the village, however it's played" (seed: Int, moves: List<Move>) {
  set_time_limit(120s)
  var game = Game(seed)
  _ = game.say("teach fish; done; sleep; teach beacon; done; sleep")
  for move in moves {
    for line in move.typed() { _ = game.answer(line) }
    check_against_chronicle(game.village)
  }
}

test "the chronicle agrees with a village that has every custom, and is tended on each visit" {
  seed = each(0..10)
  var game = Game(seed), rng = random.new(seed)
  for craft in Craft.all { _ = game.say("teach {craft.name}; done; sleep") }
  for _ in 0..10 {
    for craft in Craft.all {
      _ = game.say("watch {craft.name}")
      for _ in 0..2 {
        _ = game.say(Order.all[rng.below(5)].typed(rng.between(1, 9)))
      }
    }

    check_against_chronicle(game.village)
    _ = game.say("sleep")
  }

  expect game.village.chronicle.any(entry => entry.event is :plenty(_))
}

test "a player who returns after centuries still sees each plainly useful step" (seed: Int) {
  (craft, deed) = each(
    ("fish", "gut"),
    ("channel", "dig"),
    ("well", "scrub"),
    ("grain", "toss"),
    ("wounds", "press"),
  )
  var game = Game(seed)
  _ = game.say("teach {craft}; done" + "; sleep".repeat(8))
  watched = game.say("watch {craft}")
  expect watched.contains(deed) and not watched.contains("no longer {deed}")
}

test "a repair doesn't change what the ceremony is called that day" {
  var game = Game(2)
  watched = game.say("teach fish; sing 3 out with the red; warn 5; done; sleep; watch fish")
  expect watched.starts_with("THE WEDDING OF THE HERRING")
    and watched.contains("hill of powdered pearl")
  expect game.say("repair 4").contains("It works.")
  expect game.say("watch fish").starts_with("THE WEDDING OF THE HERRING")
}

test "only an accepted deed goes in the journal" {
  var game = Game(2)
  _ = game.say("look; done; teach well; cancel; teach fish; sing 3; warn 5; sleep")
  expect game.journal == Journal { seed: 2 }

  _ = game.say("done; watch fish; drop 1; sleep; watch fish; ask 1; repair 1; repair 4; drop 1")
  expect game.journal.deeds is [:teach(_), :sleep, :tend(0, 3, :repair)]
}

test "a player who leaves after every move meets the same history as one who stays" (
  seed: Int,
  moves: List<Move>,
) {
  set_time_limit(120s)
  var staying = Game(seed)
  _ = staying.say("teach fish; done; sleep; teach beacon; done; sleep")
  var leaving = copy staying
  for move in moves {
    for line in move.typed() {
      _ = staying.answer(line)
      _ = leaving.answer(line)
    }

    (staying.draft, staying.watching) = (none, none)
    leaving = Game.resumed(leaving.journal) else panic("every deed was accepted once")
    expect leaving.village.customs == staying.village.customs and leaving.journal == staying.journal
  }

  expect leaving.look_around() == staying.look_around()
  expect leaving.say("sleep; chronicle all") == staying.say("sleep; chronicle all")
}

test "leaving wins no second lesson and no second chance" {
  var left = Game(2)
  _ = left.say("teach fish; done; sleep; teach well; done; watch fish; drop 1")
  var game = Game.resumed(left.journal) else panic("every deed was accepted once")
  expect game.say("ask 1") == refusals.message(:not_watching)
  expect game.say("teach grain") == refusals.message(:second_lesson)
  expect game.say("watch fish; drop 2") == refusals.message(:second_chance)
  expect game.say("watch well; drop 2") == refusals.message(:taught_today)
}

test "an explanation that begins because of is read back whole" {
  var game = Game(2)
  expect game.say("teach fish; explain 2 because of the flies")
    .contains("2. Gut the catch with iron knives, because of the flies.")
  expect game.say("done; sleep; watch fish; explain 4 because of the rot")
    .starts_with("You tell them that it is because of the rot. Mabyn")
  expect game.say("ask 4").contains("We do that because of the rot.")
  expect game.say("trace 4").ends_with(`100 The Islander told them: "Because of the rot."`)

  expect game.say("sleep; watch fish").contains(`The crowd chants: "Of the, rot!"`)
  expect game.say("explain 3 of course old blood is sour")
    .starts_with("You tell them that of course old blood is sour.")
  expect game.say("trace 3").ends_with(`told them: "Of course old blood is sour."`)
}

// Words that an explanation might begin with, or that might be mistaken for those.
table Word   | typed: Str {
  of         | "of"
  shouted_of | "OF"
  offal      | "offal"
  course     | "course"
  rot        | "the rot"
}

test "an explanation makes sense wherever it's repeated" (first: Word, rest: List<Word>) {
  words = ([first] + rest).map(word => word.typed).join(" ")
  joiner = each("", "because ", "Because ")
  is_because_of = not joiner.is_empty() and first is :of | :shouted_of
  whole = if is_because_of { "because {words}" } else { copy words }
  statement = if is_because_of { "it is because {words}" } else { copy words }

  var game = Game(2)
  expect game.say("teach fish; explain 2 {joiner}{words}").contains("knives, because {words}. 3.")
  expect game.say("done; watch fish; trace 2").ends_with("knives, because {words}.")
  expect game.say("sleep; watch fish; explain 4 {joiner}{words}")
    .starts_with("You tell them that {statement}. ")
  expect game.say("ask 4").contains("We do that because {words}. ")
  expect game.say("trace 4").ends_with("The Islander told them: \"{capitalized(whole)}.\"")
  expect game.say("sleep; watch fish").contains(chants.worn(words, 0) else panic("it has letters"))

  game = Game(24)
  expect game.say("teach well; done; sleep; watch well; explain 7 {joiner}{words}; ask 7")
    .contains("The Islander told us: '{whole}'. ")
}

test "someone who has just drowned or been born does no other deed that year" {
  (seed, first_story) = each(
    (18, "111 Tam Eelwright drowned in the channel"),
    (218, "168 Tam Dryfoot was born in the middle of the work"),
  )
  var game = Game(seed)
  heard = game.say("teach channel; done; sleep; teach fish; done; sleep; chronicle")
  expect heard.contains(first_story)
  expect not heard.contains("Tam Eelwright gave") and not heard.contains("Tam Dryfoot held")
}

// What the chronicler reads out for each entry of the whole chronicle, less its year.
fn Game.hear_entries(edit self) -> List<Text> {
  var entries = List<Text>()
  for line in @answer("chronicle all").lines[2..] {
    if not line[..9].is_blank() { entries.push("") }
    entries[entries.size - 1].add(line[8..])
  }

  entries.map(entry => Text(entry.trim()))
}

// Who it was that the incident happened to, in a text that has its story.
fn person_in(text: Str, incident: Incident) -> Text {
  (before, some(after)) = lore.of_incident(incident).story.cut('%') else panic("it names someone")
  (start, some(_)) = text.cut_text(after) else panic("the story is told")
  start.strip_prefix(before) else panic("the text begins with the story")
}

// Returns how many incidents weren't the first of their year.
fn check_people_of_each_year(seed: Int) -> Int {
  var game = Game(seed), later_incidents = 0
  for craft in Craft.all { _ = game.say("teach {craft.name}; done; sleep") }
  _ = game.say("sleep 2")

  heard = game.hear_entries()
  var people = Set<(Int, Text)>(), incident_years = Set<Int>()
  for at, entry in game.village.chronicle {
    person = match entry.event {
      :befell(incident, _) => person_in(heard[at], incident)
      :reformed(_) => Text(heard[at].cut_text(" preached").0)
      else => continue
    }

    expect not people.has((entry.year, person))
    people.add((entry.year, person))
    if entry.event is :reformed(_) { continue }

    is_first = not incident_years.has(entry.year)
    expect (person == names.person(seed, entry.year, :villager)) == is_first
    incident_years.add(entry.year)
    if not is_first { later_incidents += 1 }
  }

  // The trace and the keeper tell each story just as the chronicle does.
  for custom in copy game.village.customs {
    _ = game.say("watch {custom.craft.name}")
    for place, index in festivals.program(game.village, custom) {
      :incident(at) = custom.steps[index].origin else continue
      story = heard[at].cut_text(" It left its mark").0
      expect game.say("trace {place + 1}").contains(story)
      is_remembered =
        custom.steps[index].belief == :memory and custom.steps[index].act.is_performed()
      expect game.say("ask {place + 1}").contains(story) == is_remembered
    }
  }

  later_incidents
}

test "no two people of one year share a name, and each has one name" (seed: Int) {
  _ = check_people_of_each_year(seed)
}

test "years with several incidents are common enough for that to be tried" {
  var later_incidents = 0
  for seed in 0..20 { later_incidents += check_people_of_each_year(seed) }
  expect later_incidents >= 20
}

test "a custom that has never worked doesn't begin to do good again" {
  var game = Game(8)
  expect game.say("teach fish; drop 4; done; sleep; chronicle")
    .contains("76 The custom of salting fish began to do good.")
}

test "a custom that's taught afresh has no past to do good again from" {
  var game = Game(34)
  _ = game.say("teach fish; done; sleep; watch fish; repair 4; sleep")
  heard = game.say("teach fish; use 4 pearl; done; sleep; watch fish; repair 4; chronicle all")
  expect heard.contains("100 The custom of salting fish began to do good again.")
  expect heard.ends_with("300 The custom of salting fish began to do good.")
}

test "the chronicle says again just of a custom that has worked since its lesson" (seed: Int) {
  var game = Game(seed), rng = random.new(seed)
  for _ in 0..12 {
    // Lessons come afresh, and often lack a step that an incident may supply, or a fit material.
    craft = Craft.all[rng.below(3)]
    revision = [Order.explain, :drop, :use_pearl][rng.below(3)].typed(rng.between(1, 5))
    _ = game.say("teach {craft.name}; {revision}; done; sleep")
    for tended in Craft.all[..3] {
      order = [Order.repair, :repair, :drop][rng.below(3)].typed(rng.between(1, 7))
      _ = game.say("watch {tended.name}; {order}")
    }
  }

  check_against_chronicle(game.village)
  heard = game.hear_entries()
  var has_worked = Map<Craft, Bool>()
  for at, entry in game.village.chronicle {
    match entry.event {
      :taught(lesson) => has_worked[lesson.craft] = Custom(lesson, entry.year, at).works()
      :started_working(craft) => {
        ending = if has_worked.get(craft) == true { "do good again." } else { "do good." }
        expect heard[at].ends_with(ending)
        has_worked[craft] = true
      }
      else => {}
    }
  }

  // It's told the same when the lesson was before the last visit.
  latest = game.say("sleep; chronicle")
  (_, some(entries)) = latest.cut_text("and reads:") else panic("the chronicler reads")
  expect game.say("chronicle all").ends_with(entries) or entries.contains("Nothing happened")
}
