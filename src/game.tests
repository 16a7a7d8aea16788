import random
import system { FakeDisk }
import unicode
import ./chants
import ./crafts { Incident }
import ./customs { Custom }
import ./helpers { Player }
import ./lore
import ./materials { Material }
import ./names
import ./page { capitalized }

// A generated line may be a `save`.
with Fs, Disk, FileInfo, FileControl = FakeDisk.new()

test "a lesson has to be finished or cancelled" {
  var player = Player(1)
  expect player.say("done") == refusals.message(:no_lesson_open)
  expect player.say("teach fish; sleep") == refusals.message(:lesson_open)
  expect player.say("look")
    .contains("2. Gut the catch with iron knives, because rot begins in the belly.")
  expect player.say("cancel; watch fish") == refusals.message(:not_taught)
  expect player.say("teach channel; done").contains("It works.")
  expect player.say("teach fish") == refusals.message(:second_lesson)
}

test "the shore offers only what can be done" {
  var player = Player(1)
  expect player.say("look").ends_with("[teach fish | sleep | help]")
  expect player.say("teach fish; done").ends_with("[watch fish | sleep | help]")
  expect player.say("sleep").ends_with("[watch fish | teach channel | chronicle | sleep | help]")
}

test "a lesson is taught as the player revised it" {
  var player = Player(1)
  draft =
    player.say("teach fish; drop 1; sing 2 out with the red; warn 3; use 3 chalk; add hop twice")
  expect draft.contains(
    "2. Rinse the blood from along the backbone, and sing: \"out with the red\"."
  )
  expect draft.contains("3. Rub the fish with chalk, or else the herring will take offense")
  expect draft.contains("5. Hop twice, because")
  expect player.say("done").contains("It does not work. The stored fish are crawling")
  expect player.say("watch fish").contains("5. They hop twice.")
}

test "a lesson that's cancelled leaves no mark, and doesn't use up the day's lesson" (seed: Int) {
  var hesitant = Player(seed), decided = Player(seed)
  _ = hesitant.say("teach well; sing 1; use 3 jet; add hop; drop 2; cancel")
  expect hesitant.village().chronicle.is_empty()

  lines = "teach well; done; sleep; sleep; chronicle all"
  expect hesitant.say(lines) == decided.say(lines)
  expect hesitant.village().customs == decided.village().customs
}

test "a revision that's refused leaves the lesson alone" {
  var player = Player(1)
  before = player.say("teach fish; sing 2")
  expect player.say(each("drop 0", "drop 6", "use -1", "explain 9"))
    == refusals.message(:unknown_step)
  expect player.say("sing 3") == refusals.message(:second_song)
  expect player.say("use 1") == refusals.message(:needs_no_material)
  expect player.say("use 4").contains("sea salt Precious")
  expect player.say("look") == before
}

test "questions are about the ceremony that was last watched today" {
  var player = Player(1)
  expect player.say("teach fish; explain 2 guts go off first; done; ask 2")
    == refusals.message(:not_watching)
  expect player.say("watch fish; ask 2").contains("We do that because guts go off first.")
  expect player.say("ask 6") == refusals.message(:unknown_step)
  expect player.say("sleep; ask") == refusals.message(:not_watching)
  expect player.say("watch fish; ask").contains("A damp sort of person")
}

test "the chronicle goes back to the last visit, or to the beginning" {
  var player = Player(1)
  expect player.say("chronicle").contains("Nothing happened")
  expect player.say("teach fish; done; sleep; chronicle")
    .contains("0 The Islander gave a lesson in salting fish.")
  expect not player.say("sleep; chronicle").contains("gave a lesson")
  expect player.say("chronicle all").contains("gave a lesson")
}

test "a long sleep has one arrival, and the chronicle has all that was slept through" {
  var player = Player(11)
  expect player.say("teach fish; sing 3 out with the red; done; sleep 3").starts_with(
    "You row home, and the sea closes over your roof. THE YEAR 300 The island rises, streaming. You count 27 chimneys in Gullmouth, up from 12. You can watch: fish The Night of Bells."
  )

  watched = player.say("watch fish")
  expect watched.contains("You taught it 300 years ago")
  expect watched.contains("7. They duck a stranger in the harbor. It does not work.")

  heard = player.say("chronicle")
  expect heard.contains("reads: 0 The Islander gave a lesson in salting fish. 14 A storm broke")
  expect heard.ends_with("297 The custom of salting fish ceased to do any good.")
}

test "the chimneys and the chronicle go by the last visit, however long ago it was" {
  var player = Player(10)
  expect player.say("teach well; done; sleep 1").contains("13 chimneys in Ternhaven, up from 12.")
  expect player.say("sleep 2").contains("24 chimneys in Ternhaven, up from 13.")
  expect player.say("chronicle").contains("and reads: 108 A goose")
  expect player.say("sleep").contains("20 chimneys in Ternhaven, down from 24.")
  expect player.say("chronicle").contains("and reads: 302 Jet beads")
  expect player.say("chronicle all").contains("and reads: 0 The Islander gave a lesson")
}

test "a sleep that's refused changes nothing, and leaves a watch or a lesson open" {
  var player = Player(20)
  _ = player.say("teach grain; done; sleep; watch grain")
  journal = copy player.journal()
  line = "sleep " + each("0", "101", "-1", "soon", "2 3")
  how_many = "How many centuries? Give a number from 1 to 100."
  expect player.say(line) == how_many
  expect player.say("trace 1").contains("73 Isaut One-Oar would not let a cousin go in first.")

  draft = player.say("teach fish")
  expect player.say("sleep 3") == refusals.message(:lesson_open) and player.say(line) == how_many
  expect player.say("look") == draft
    and player.journal() == journal
    and player.village().year == 100
}

test "a long sleep ends a watch, and brings just one lesson and one chance" {
  var player = Player(32)
  expect player.say("sleep 100").contains("THE YEAR 10,000")
  expect player.say("chronicle").contains("Nothing happened")
  expect player.say("teach beacon; done; teach fish") == refusals.message(:second_lesson)
  expect player.say("watch beacon; sleep 5").contains("THE YEAR 10,500")
  expect player.say("repair 2") == refusals.message(:not_watching)
  expect player.say("watch beacon; repair 2").contains("show them how to bar every shutter")
  expect player.say("repair 3") == refusals.message(:second_chance)
  expect player.say("teach fish; done").contains("It works.")
  expect player.say("teach well") == refusals.message(:second_lesson)
}

test "a player who sleeps once hears the same history as one who comes up each century" (
  seed: Int,
  centuries: village.Centuries,
) {
  var at_once = Player(seed)
  _ = at_once.say("teach fish; done; sleep; teach well; done; watch fish; explain 2")
  var one_by_one = copy at_once
  _ = at_once.say("sleep {centuries}")
  _ = one_by_one.say("sleep;".repeat(centuries))
  expect at_once.say("chronicle all") == one_by_one.say("chronicle all")

  // A century later, nothing tells them apart.
  expect at_once.say("teach grain; done; sleep") == one_by_one.say("teach grain; done; sleep")
  expect at_once.village().customs == one_by_one.village().customs
  expect at_once.say("chronicle") == one_by_one.say("chronicle")
}

test "every step that's shown can be traced to the lesson or to an incident" (seed: Int) {
  var player = Player(seed)
  _ = player.say("teach fish; add hop; done; sleep; sleep; sleep; sleep; watch fish")
  whole = player.say("chronicle all")
  custom = player.village().customs[0]
  for place, index in festivals.program(player.village(), custom) {
    traced = player.say("trace {place + 1}")
    if player.village().incident_behind(custom.steps[index]) is some((incident, year)) {
      story = lore.of_incident(incident).story
      line = "{year} {story.replace("%", names.person(seed, year, :villager))}"
      expect traced.contains(line) and whole.contains(line)
    } else {
      first_word = ["ring", "gut", "rinse", "rub", "turn", "hop"][index]
      expect traced.contains("0 The Islander taught: {first_word}")
    }
  }
}

test "a refusal doesn't spend the one chance" {
  var player = Player(1)
  _ = player.say("teach channel; done; sleep")
  expect player.say("watch channel").contains("One chance")
  expect player.say("repair 99") == refusals.message(:unknown_step)
  expect player.say("explain 3 it matters").contains("You tell them that it matters.")
  expect player.say("ask 3").contains("We do that because it matters.")
  expect player.say("trace 3").contains("100 The Islander told them: \"It matters.\"")
  expect player.say("drop 3") == refusals.message(:second_chance)
  expect not player.say("watch channel").contains("One chance")
}

test "teaching a craft afresh replaces its custom, and counts as the one chance" {
  var player = Player(1)
  _ = player.say("teach fish; drop 4; done; sleep; watch fish; drop 1")
  expect player.say("teach fish") == refusals.message(:second_chance)
  expect player.say("sleep; teach fish").contains("it will put an end to")
  expect player.say("done").contains("It works.")
  expect player.village().customs.map(custom => (custom.taught_in, custom.steps.size)) == [(200, 5)]
  expect player.say("watch fish; drop 1") == refusals.message(:taught_today)
}

test "a step's number doesn't land on an earlier ceremony when a watch is refused" {
  var player = Player(0)
  expect player.say("teach channel; done; sleep; watch channel; watch fish; warn 1")
    == refusals.message(:not_watching)
}

test "a step's number doesn't land on an earlier ceremony after a misspelling or a lesson" {
  var player = Player(2)
  _ = player.say("teach fish; done; sleep; watch fish")
  _ = player.say(
    each(
      "watch chanel",
      "teach chanel",
      "teach well; done",
      "teach well; cancel",
      "teach well; done; watch fish; teach channel",
    )
  )
  expect player.say("drop 2") == refusals.message(:not_watching)
  expect player.say("watch fish; drop 2").contains("You tell them never again")
}

test "a trace says which material a repair brought in" {
  var player = Player(2)
  _ = player.say("teach fish; sing 3 out with the red; warn 5; done; sleep; watch fish; repair 4")
  expect player.say("watch fish").contains("4. They rub the fish with kelp ash.")
  expect player.say("trace 4").ends_with(
    "100 The Islander showed them how it should be done. 100 From then on they used kelp ash."
  )
}

test "a trace doesn't say that a useless substitute served" {
  var replaced = 0
  for seed in 0..40 {
    var player = Player(seed)
    _ = player.say("teach fish; use 4 oak; warn 4; done; sleep; watch fish")
    for number in 4..=8 {
      traced = player.say("trace {number}")
      if not traced.contains("taught: rub the fish") { continue }
      if traced.contains("they took alder poles") { replaced += 1 }
      expect not traced.contains("served as well")
    }
  }

  expect replaced > 0
}

test "a trace doesn't turn a warning into a prophecy" {
  var player = Player(1)
  _ = player.say("teach channel; done; sleep; watch channel; warn 3 the mud will rise")
  expect player.say("trace 3").ends_with("or else the mud will rise.")
}

test "a remedy lands on the step with that number, and the numbers hold for the rest of the day" {
  var player = Player(each(0..8))
  _ = player.say("teach fish; done" + "; sleep".repeat(6) + "; watch fish")
  before = copy player.village().customs[0]
  shown = festivals.program(player.village(), before)
  verb = each("repair", "explain", "drop")
  for place, index in shown {
    var played = copy player
    _ = played.say("{verb} {place + 1}")
    after = played.village().customs[0]
    expect festivals.program(played.village(), after) == shown

    act = before.steps[index].act
    is_allowed = if verb == "repair" {
      act.action.effect is not :spoils(_) and (act.scale != :plain or not act.has_fit_material())
    } else {
      act.scale != :lost
    }

    expect (after.steps[index] != before.steps[index]) == is_allowed
  }
}

test "a step that's lost, taken up again and lost again between visits can be traced and repaired" {
  var player = Player(39)
  expect player.say("teach beacon; done" + "; sleep".repeat(5) + "; watch beacon")
    .contains("1. They black out the whole village")
  expect player.say("sleep; watch beacon")
    .contains("1. (They no longer bar every shutter, and sit in the dark.) 2. They glance")
  expect player.say("trace 1").ends_with("572 Reformers banned it as a vanity.")

  repaired = player.say("repair 1")
  expect repaired.contains("show them how to bar every shutter")
  expect not repaired.contains("a dozen lights")
}

test "a step that's lost twice between visits is listed in its place, for one visit" {
  var player = Player(2511)
  expect player.say("teach fish; done; sleep; sleep; sleep; watch fish")
    .contains("1. They raise a wooden finger ninety feet long")
  expect player.say("sleep; watch fish").contains(
    "1. (They no longer point sternly at the sky.) 2. (They no longer wait until somebody sneezes.) 3. They arrive walking backward."
  )

  later = player.say("sleep; watch fish")
  expect later.contains("1. They arrive walking backward. 2. They ring ninety bells")
  expect not later.contains("at the sky") and not later.contains("sneezes")
}

// A game in which the player is watching them lower a goat into the well, and that step's number.
fn watching_the_goat() -> (Player, Int) {
  for seed in 0..1000 {
    var player = Player(seed)
    watched = player.say("teach well; done; sleep; watch well")
    for number in 1..=9 {
      if watched.contains("{number}. They lower a goat into the well.") { return (player, number) }
    }
  }

  panic("some village takes to it")
}

test "nobody vouches for a harmful step" {
  (found, number) = watching_the_goat()
  var player = copy found
  if each(true, false) {
    expect not player.say("explain {number}; ask {number}").contains("We do that because")
  } else {
    refused = player.say("repair {number}")
    expect refused == refusals.message(:still_harmful) and not refused.contains("should be")
  }
}

const does_harm =
  "That step does harm, and a repair would not cure it. Type drop and its number to stop it."

test "a repair doesn't put the goat back in the well, or spend the chance" {
  var player = Player(85)
  expect player.say("teach well; done; sleep; sleep; watch well")
    .contains("9. (They no longer lower a goat into the well.)")
  expect player.say("repair 9") == "That step did nothing but harm, and is better left lost."

  repaired = player.say("repair 6")
  expect repaired.contains("show them how to drive the animals") and repaired.contains("It works.")
}

test "a repair of the goat that's still lowered leaves the chance to stop it" {
  var player = Player(24)
  watched = player.say("teach well; done; sleep; watch well")
  expect watched.contains("7. They lower a garlanded goat") and watched.contains("smells of goat")
  expect player.say("repair 7") == does_harm

  dropped = player.say("drop 7")
  expect dropped.contains("never again to lower a goat") and not dropped.contains("smells of goat")
}

test "a harm at its plain size is called a harm, until the chance is spent" {
  var player = Player(6)
  expect player.say("teach channel; done; sleep; watch channel")
    .contains("6. They drop a stone in the channel for each of the dead.")
  expect player.say("repair 6") == does_harm
  expect player.say("drop 6").contains("It works.")
  expect player.say("repair 6") == refusals.message(:second_chance)
}

test "a lesson can't use what has run out" {
  var player = Player(2)
  _ = player.say("teach fish; sing 3 out with the red; warn 5; done; sleep")
  expect not player.village().supplies.has(:salt)
  expect player.say("teach fish").contains("4. Rub the fish with kelp ash")
  expect player.say("use 4").contains("sea salt There is none to be had")
  expect player.say("use 4 salt") == refusals.message(:scarce_material)
}

test "the keeper and the farewell say whether a custom really works" {
  var player = Player(each(0..10))
  _ = player.say("teach fish; done; sleep; sleep; watch fish")
  custom = copy player.village().customs[0]
  expect player.say("ask").contains("you can see for yourself that it works") == custom.works()

  today = if custom.works() { "It works today" } else { "It does not work today" }
  expect player.say("quit").contains("for {custom.good_years} of its 200 years. {today}.")
}

test "the chimneys are counted on each arrival" {
  var player = Player(2)
  expect player.say("sleep").contains("12 chimneys")
    and player.say("sleep").contains("just as before")

  grown = player.say("teach fish; sing 3; warn 5; done; sleep")
  households = player.village().households
  expect grown.contains("{households} chimneys") and grown.contains("up from 12")
  expect player.say("teach fish; drop 2; done; sleep").contains("down from {households}")
}

test "help can be had anywhere, and a lesson's commands can't" {
  var player = Player(1)
  help = player.say("help")
  expect help.contains(
    "chronicle [all] Hear what happened since your last visit, or the whole history. sleep [N] Go under for a hundred years, or for N centuries. save"
  )
  expect help.contains("teach CRAFT") and player.say("teach fish; ?") == help
  expect player.say("done; sleep; watch fish; " + each("use 4", "use 4 chalk", "add hop", "done"))
    == refusals.message(:no_lesson_open)
}

type Number = Int where 0 <= it <= 9

// Each move is a few lines, so that generated games get past the first menu.
type Move =
  | lesson(Craft, revisions: List<(Order, Number)>)
  | tend(Craft, Order, Number)
  | sleep
  | sleep_for(Number)
  | noise(Text)

table Order | line: Str {
  explain   | "explain #"
  sing      | "sing # héy hö, 100% of the way"
  warn      | "warn #"
  repair    | "repair #"
  drop      | "drop #"
  use_pearl | "use # pearl"
  add       | "add # hops"
}

fn Order.typed(self, number: Number) -> Text { @line.replace("#", "{number}") }

fn Move.typed(self) -> List<Text> {
  match self {
    :lesson(craft, revisions) => {
      var lines: List<Text> = ["teach {craft.name}"]
      for (order, number) in revisions { lines.push(order.typed(number)) }
      lines + ["done", "cancel", "sleep"]
    }
    :tend(craft, order, number) => ["watch {craft.name}", order.typed(number)]
    :sleep => ["sleep"]
    :sleep_for(centuries) => ["sleep {centuries}"]
    :noise(text) => [text]
  }
}

// Looks at everything that there is to see, and returns the lines.
fn look_around(edit player: Player) -> List<Text> {
  var lines = player.enter("look").lines + player.enter("chronicle").lines
  for craft in player.village().customs.map(custom => custom.craft) {
    lines += player.enter("watch {craft.name}").lines + player.enter("ask").lines
    for number in 1..=10 {
      lines += player.enter("ask {number}").lines + player.enter("trace {number}").lines
    }
  }

  lines
}

test "a curious player meets the same history as one who never looks" (
  seed: Int,
  moves: List<Move>,
) {
  set_time_limit(120s)
  var incurious = Player(seed), curious = Player(seed)
  for move in moves {
    for line in move.typed() {
      _ = incurious.enter(line)
      _ = curious.enter(line)
    }

    // All that they see fits a terminal, and has its blanks filled in.
    for line in look_around(edit curious) {
      expect unicode.display_width(line) <= 78 and not line.replace("100%", "").contains("%")
    }

    // They end up back at the same ceremony, since that's what a step's number refers to.
    _ = curious.say("watch {incurious.sitting.game.watching?.name else "nothing"}")
  }

  expect curious.say("cancel; sleep; chronicle all")
    == incurious.say("cancel; sleep; chronicle all")
  expect curious.village().customs == incurious.village().customs
}

// Works out from the chronicle alone what can be had and which customs work, and compares that
// with the village.
fn check_against_chronicle(village: Village) {
  var scarce = Set<Material>(), working = Map<Craft, Bool>()
  var last_befell = Map<Incident, Int>(), chances = Set<(Int, Craft)>(), lesson_years = Set<Int>()
  for entry in village.chronicle {
    match entry.event {
      :taught(lesson) => {
        expect not lesson_years.has(entry.year) and not chances.has((entry.year, lesson.craft))
        lesson_years.add(entry.year)
        chances.add((entry.year, lesson.craft))
        working[lesson.craft] = Custom(lesson, entry.year, 0).works()
      }
      :tended(craft) => {
        expect not chances.has((entry.year, craft))
        chances.add((entry.year, craft))
      }
      :befell(incident, _) => {
        expect entry.year - (last_befell.get(incident) else -1000) > 300
        last_befell[incident] = entry.year
      }
      :shortage(material) | :used_up(material, _) => {
        expect material.is_precious and not scarce.has(material)
        scarce.add(material)
      }
      :plenty(material) => expect scarce.swap_remove(material)
      :stopped_working(craft) | :started_working(craft) => {
        works = entry.event is :started_working(_)
        expect working.get(craft) == not works
        working[craft] = works
      }
      :reformed(_) => {}
    }
  }

  expect village.chronicle.map(entry => entry.year).is_sorted()
  expect village.chronicle.all(entry => entry.year <= village.year)
  expect Material.all.all(material => village.supplies.has(material) != scarce.has(material))
  for custom in village.customs {
    expect working.get(custom.craft) == custom.works()
    expect chances.has((custom.tended_in, custom.craft))
    expect custom.steps.count(step => step.is_told_as(:song)) <= 1
    expect custom.steps.count(step => step.is_told_as(:warning)) <= 1
  }
}

test "the chronicle agrees with the village, however it's played" (seed: Int, moves: List<Move>) {
  set_time_limit(120s)
  var player = Player(seed)
  _ = player.say("teach fish; done; sleep; teach beacon; done; sleep")
  for move in moves {
    for line in move.typed() { _ = player.enter(line) }
    check_against_chronicle(player.village())
  }
}

test "the chronicle agrees with a village that has every custom, and is tended on each visit" {
  seed = each(0..10)
  var player = Player(seed), rng = random.new(seed)
  for craft in Craft.all { _ = player.say("teach {craft.name}; done; sleep") }
  for _ in 0..10 {
    for craft in Craft.all {
      _ = player.say("watch {craft.name}")
      for _ in 0..2 {
        _ = player.say(Order.all[rng.below(5)].typed(rng.between(1, 9)))
      }
    }

    check_against_chronicle(player.village())
    _ = player.say("sleep")
  }

  expect player.village().chronicle.any(entry => entry.event is :plenty(_))
}

test "a player who returns after centuries still sees each plainly useful step" (seed: Int) {
  (craft, deed) = each(
    ("fish", "gut"),
    ("channel", "dig"),
    ("well", "scrub"),
    ("grain", "toss"),
    ("wounds", "press"),
  )
  var player = Player(seed)
  _ = player.say("teach {craft}; done" + "; sleep".repeat(8))
  watched = player.say("watch {craft}")
  expect watched.contains(deed) and not watched.contains("no longer {deed}")
}

test "a repair doesn't change what the ceremony is called that day" {
  var player = Player(2)
  watched = player.say("teach fish; sing 3 out with the red; warn 5; done; sleep; watch fish")
  expect watched.starts_with("THE WEDDING OF THE HERRING")
    and watched.contains("hill of powdered pearl")
  expect player.say("repair 4").contains("It works.")
  expect player.say("watch fish").starts_with("THE WEDDING OF THE HERRING")
}

test "only an accepted deed goes in the journal" {
  var player = Player(2)
  _ = player.say("look; done; teach well; cancel; teach fish; sing 3; warn 5; sleep")
  expect player.journal() == Journal { seed: 2 }

  _ = player.say("done; watch fish; drop 1; sleep; watch fish; ask 1; repair 1; repair 4; drop 1")
  expect player.journal().deeds is [:teach(_), :sleep, :tend(0, 3, :repair)]
}

test "a player who leaves after every move meets the same history as one who stays" (
  seed: Int,
  moves: List<Move>,
) {
  set_time_limit(120s)
  var staying = Player(seed)
  _ = staying.say("teach fish; done; sleep; teach beacon; done; sleep")
  var leaving = copy staying
  for move in moves {
    for line in move.typed() {
      _ = staying.enter(line)
      _ = leaving.enter(line)
    }

    _ = staying.say("cancel; watch nothing")  // Leaving ends a lesson or a watch, and so does this.
    leaving = Player.returning_to(leaving.journal())
    expect leaving.village().customs == staying.village().customs
      and leaving.journal() == staying.journal()
  }

  expect look_around(edit leaving) == look_around(edit staying)
  expect leaving.say("sleep; chronicle all") == staying.say("sleep; chronicle all")
}

test "leaving wins no second lesson and no second chance" {
  var left = Player(2)
  _ = left.say("teach fish; done; sleep; teach well; done; watch fish; drop 1")
  var player = Player.returning_to(left.journal())
  expect player.say("ask 1") == refusals.message(:not_watching)
  expect player.say("teach grain") == refusals.message(:second_lesson)
  expect player.say("watch fish; drop 2") == refusals.message(:second_chance)
  expect player.say("watch well; drop 2") == refusals.message(:taught_today)
}

test "an explanation that begins because of is read back whole" {
  var player = Player(2)
  expect player.say("teach fish; explain 2 because of the flies")
    .contains("2. Gut the catch with iron knives, because of the flies.")
  expect player.say("done; sleep; watch fish; explain 4 because of the rot")
    .starts_with("You tell them that it is because of the rot. Mabyn")
  expect player.say("ask 4").contains("We do that because of the rot.")
  expect player.say("trace 4").ends_with(`100 The Islander told them: "Because of the rot."`)

  expect player.say("sleep; watch fish").contains(`The crowd chants: "Of the, rot!"`)
  expect player.say("explain 3 of course old blood is sour")
    .starts_with("You tell them that of course old blood is sour.")
  expect player.say("trace 3").ends_with(`told them: "Of course old blood is sour."`)
}

// Words that an explanation might begin with, or that might be mistaken for those.
table Word   | typed: Str {
  of         | "of"
  shouted_of | "OF"
  offal      | "offal"
  course     | "course"
  rot        | "the rot"
}

test "an explanation makes sense wherever it's repeated" (first: Word, rest: List<Word>) {
  words = ([first] + rest).map(word => word.typed).join(" ")
  joiner = each("", "because ", "Because ")
  is_because_of = not joiner.is_empty() and first is :of | :shouted_of
  whole = if is_because_of { "because {words}" } else { copy words }
  statement = if is_because_of { "it is because {words}" } else { copy words }

  var player = Player(2)
  expect player.say("teach fish; explain 2 {joiner}{words}").contains("knives, because {words}. 3.")
  expect player.say("done; watch fish; trace 2").ends_with("knives, because {words}.")
  expect player.say("sleep; watch fish; explain 4 {joiner}{words}")
    .starts_with("You tell them that {statement}. ")
  expect player.say("ask 4").contains("We do that because {words}. ")
  expect player.say("trace 4").ends_with("The Islander told them: \"{capitalized(whole)}.\"")
  expect player.say("sleep; watch fish")
    .contains(chants.worn(words, 0) else panic("it has letters"))

  player = Player(24)
  expect player.say("teach well; done; sleep; watch well; explain 7 {joiner}{words}; ask 7")
    .contains("The Islander told us: '{whole}'. ")
}

test "someone who has just drowned or been born does no other deed that year" {
  (seed, first_story) = each(
    (18, "111 Tam Eelwright drowned in the channel"),
    (218, "168 Tam Dryfoot was born in the middle of the work"),
  )
  var player = Player(seed)
  heard = player.say("teach channel; done; sleep; teach fish; done; sleep; chronicle")
  expect heard.contains(first_story)
  expect not heard.contains("Tam Eelwright gave") and not heard.contains("Tam Dryfoot held")
}

// What the chronicler reads out for each entry of the whole chronicle, less its year.
fn hear_entries(edit player: Player) -> List<Text> {
  var entries = List<Text>()
  for line in player.enter("chronicle all").lines[2..] {
    if not line[..9].is_blank() { entries.push("") }
    entries[entries.size - 1].add(line[8..])
  }

  entries.map(entry => Text(entry.trim()))
}

// Who it was that the incident happened to, in a text that has its story.
fn person_in(text: Str, incident: Incident) -> Text {
  (before, some(after)) = lore.of_incident(incident).story.cut('%') else panic("it names someone")
  (start, some(_)) = text.cut_text(after) else panic("the story is told")
  start.strip_prefix(before) else panic("the text begins with the story")
}

// Returns how many incidents weren't the first of their year.
fn check_people_of_each_year(seed: Int) -> Int {
  var player = Player(seed), later_incidents = 0
  for craft in Craft.all { _ = player.say("teach {craft.name}; done; sleep") }
  _ = player.say("sleep 2")

  heard = hear_entries(edit player)
  var people = Set<(Int, Text)>(), incident_years = Set<Int>()
  for at, entry in player.village().chronicle {
    person = match entry.event {
      :befell(incident, _) => person_in(heard[at], incident)
      :reformed(_) => Text(heard[at].cut_text(" preached").0)
      else => continue
    }

    expect not people.has((entry.year, person))
    people.add((entry.year, person))
    if entry.event is :reformed(_) { continue }

    is_first = not incident_years.has(entry.year)
    expect (person == names.person(seed, entry.year, :villager)) == is_first
    incident_years.add(entry.year)
    if not is_first { later_incidents += 1 }
  }

  // The trace and the keeper tell each story just as the chronicle does.
  for custom in copy player.village().customs {
    _ = player.say("watch {custom.craft.name}")
    for place, index in festivals.program(player.village(), custom) {
      :incident(at) = custom.steps[index].origin else continue
      story = heard[at].cut_text(" It left its mark").0
      expect player.say("trace {place + 1}").contains(story)
      is_remembered =
        custom.steps[index].belief == :memory and custom.steps[index].act.is_performed()
      expect player.say("ask {place + 1}").contains(story) == is_remembered
    }
  }

  later_incidents
}

test "no two people of one year share a name, and each has one name" (seed: Int) {
  _ = check_people_of_each_year(seed)
}

test "years with several incidents are common enough for that to be tried" {
  var later_incidents = 0
  for seed in 0..20 { later_incidents += check_people_of_each_year(seed) }
  expect later_incidents >= 20
}

test "a custom that has never worked doesn't begin to do good again" {
  var player = Player(8)
  expect player.say("teach fish; drop 4; done; sleep; chronicle")
    .contains("76 The custom of salting fish began to do good.")
}

test "a custom that's taught afresh has no past to do good again from" {
  var player = Player(34)
  _ = player.say("teach fish; done; sleep; watch fish; repair 4; sleep")
  heard = player.say("teach fish; use 4 pearl; done; sleep; watch fish; repair 4; chronicle all")
  expect heard.contains("100 The custom of salting fish began to do good again.")
  expect heard.ends_with("300 The custom of salting fish began to do good.")
}

test "the chronicle says again just of a custom that has worked since its lesson" (seed: Int) {
  var player = Player(seed), rng = random.new(seed)
  for _ in 0..12 {
    // Lessons come afresh, and often lack a step that an incident may supply, or a fit material.
    craft = Craft.all[rng.below(3)]
    revision = [Order.explain, :drop, :use_pearl][rng.below(3)].typed(rng.between(1, 5))
    _ = player.say("teach {craft.name}; {revision}; done; sleep")
    for tended in Craft.all[..3] {
      order = [Order.repair, :repair, :drop][rng.below(3)].typed(rng.between(1, 7))
      _ = player.say("watch {tended.name}; {order}")
    }
  }

  check_against_chronicle(player.village())
  heard = hear_entries(edit player)
  var has_worked = Map<Craft, Bool>()
  for at, entry in player.village().chronicle {
    match entry.event {
      :taught(lesson) => has_worked[lesson.craft] = Custom(lesson, entry.year, at).works()
      :started_working(craft) => {
        ending = if has_worked.get(craft) == true { "do good again." } else { "do good." }
        expect heard[at].ends_with(ending)
        has_worked[craft] = true
      }
      else => {}
    }
  }

  // It's told the same when the lesson was before the last visit.
  latest = player.say("sleep; chronicle")
  (_, some(entries)) = latest.cut_text("and reads:") else panic("the chronicler reads")
  expect player.say("chronicle all").ends_with(entries) or entries.contains("Nothing happened")
}
