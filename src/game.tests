import system { FakeDisk }
import unicode
import ./chants
import ./helpers { Player }
import ./moves { Move, look_around }
import ./page { capitalized }

// A generated line may be a `save`.
with Fs, Disk, FileInfo, FileControl = FakeDisk.new()

test "a lesson has to be finished or cancelled" {
  var player = Player(1)
  expect player.say("done") == refusals.message(:no_lesson_open)
  expect player.say("teach fish; sleep") == refusals.message(:lesson_open)
  expect player.say("look")
    .contains("2. Gut the catch with iron knives, because rot begins in the belly.")
  expect player.say("cancel; watch fish") == refusals.message(:not_taught)
  expect player.say("teach channel; done").contains("It works.")
  expect player.say("teach fish") == refusals.message(:second_lesson)
}

test "the shore offers only what can be done" {
  var player = Player(1)
  expect player.say("look").ends_with("[teach fish | sleep | help]")
  expect player.say("teach fish; done").ends_with("[watch fish | sleep | help]")
  expect player.say("sleep").ends_with("[watch fish | teach channel | chronicle | sleep | help]")
}

test "a lesson is taught as the player revised it" {
  var player = Player(1)
  draft =
    player.say("teach fish; drop 1; sing 2 out with the red; warn 3; use 3 chalk; add hop twice")
  expect draft.contains(
    "2. Rinse the blood from along the backbone, and sing: \"out with the red\"."
  )
  expect draft.contains("3. Rub the fish with chalk, or else the herring will take offense")
  expect draft.contains("5. Hop twice, because")
  expect player.say("done").contains("It does not work. The stored fish are crawling")
  expect player.say("watch fish").contains("5. They hop twice.")
}

test "a lesson that's cancelled leaves no mark, and doesn't use up the day's lesson" (seed: Int) {
  var hesitant = Player(seed), decided = Player(seed)
  _ = hesitant.say("teach well; sing 1; use 3 jet; add hop; drop 2; cancel")
  expect hesitant.village().chronicle.is_empty()

  lines = "teach well; done; sleep; sleep; chronicle all"
  expect hesitant.say(lines) == decided.say(lines)
  expect hesitant.village().customs == decided.village().customs
}

test "a revision that's refused leaves the lesson alone" {
  var player = Player(1)
  before = player.say("teach fish; sing 2")
  expect player.say(each("drop 0", "drop 6", "use -1", "explain 9"))
    == refusals.message(:unknown_step)
  expect player.say("sing 3") == refusals.message(:second_song)
  expect player.say("use 1") == refusals.message(:needs_no_material)
  expect player.say("use 4").contains("sea salt Precious")
  expect player.say("look") == before
}

test "questions are about the ceremony that was last watched today" {
  var player = Player(1)
  expect player.say("teach fish; explain 2 guts go off first; done; ask 2")
    == refusals.message(:not_watching)
  expect player.say("watch fish; ask 2").contains("We do that because guts go off first.")
  expect player.say("ask 6") == refusals.message(:unknown_step)
  expect player.say("sleep; ask") == refusals.message(:not_watching)
  expect player.say("watch fish; ask").contains("A damp sort of person")
}

test "a long sleep has one arrival, and the chronicle has all that was slept through" {
  var player = Player(11)
  expect player.say("teach fish; sing 3 out with the red; done; sleep 3").starts_with(
    "You row home, and the sea closes over your roof. THE YEAR 300 The island rises, streaming. You count 27 chimneys in Gullmouth, up from 12. You can watch: fish The Night of Bells."
  )

  watched = player.say("watch fish")
  expect watched.contains("You taught it 300 years ago")
  expect watched.contains("7. They duck a stranger in the harbor. It does not work.")

  heard = player.say("chronicle")
  expect heard.contains("reads: 0 The Islander gave a lesson in salting fish. 14 A storm broke")
  expect heard.ends_with("297 The custom of salting fish ceased to do any good.")
}

test "the chimneys and the chronicle go by the last visit, however long ago it was" {
  var player = Player(10)
  expect player.say("teach well; done; sleep 1").contains("13 chimneys in Ternhaven, up from 12.")
  expect player.say("sleep 2").contains("24 chimneys in Ternhaven, up from 13.")
  expect player.say("chronicle").contains("and reads: 108 A goose")
  expect player.say("sleep").contains("20 chimneys in Ternhaven, down from 24.")
  expect player.say("chronicle").contains("and reads: 302 Jet beads")
  expect player.say("chronicle all").contains("and reads: 0 The Islander gave a lesson")
}

test "a sleep that's refused changes nothing, and leaves a watch or a lesson open" {
  var player = Player(20)
  _ = player.say("teach grain; done; sleep; watch grain")
  journal = copy player.journal()
  line = "sleep " + each("0", "101", "-1", "soon", "2 3")
  how_many = "How many centuries? Give a number from 1 to 100."
  expect player.say(line) == how_many
  expect player.say("trace 1").contains("73 Isaut One-Oar would not let a cousin go in first.")

  draft = player.say("teach fish")
  expect player.say("sleep 3") == refusals.message(:lesson_open) and player.say(line) == how_many
  expect player.say("look") == draft
    and player.journal() == journal
    and player.village().year == 100
}

test "a long sleep ends a watch, and brings just one lesson and one chance" {
  var player = Player(32)
  expect player.say("sleep 100").contains("THE YEAR 10,000")
  expect player.say("chronicle").contains("Nothing happened")
  expect player.say("teach beacon; done; teach fish") == refusals.message(:second_lesson)
  expect player.say("watch beacon; sleep 5").contains("THE YEAR 10,500")
  expect player.say("repair 2") == refusals.message(:not_watching)
  expect player.say("watch beacon; repair 2").contains("show them how to bar every shutter")
  expect player.say("repair 3") == refusals.message(:second_chance)
  expect player.say("teach fish; done").contains("It works.")
  expect player.say("teach well") == refusals.message(:second_lesson)
}

test "a player who sleeps once hears the same history as one who comes up each century" (
  seed: Int,
  centuries: village.Centuries,
) {
  var at_once = Player(seed)
  _ = at_once.say("teach fish; done; sleep; teach well; done; watch fish; explain 2")
  var one_by_one = copy at_once
  _ = at_once.say("sleep {centuries}")
  _ = one_by_one.say("sleep;".repeat(centuries))
  expect at_once.say("chronicle all") == one_by_one.say("chronicle all")

  // A century later, nothing tells them apart.
  expect at_once.say("teach grain; done; sleep") == one_by_one.say("teach grain; done; sleep")
  expect at_once.village().customs == one_by_one.village().customs
  expect at_once.say("chronicle") == one_by_one.say("chronicle")
}

test "a refusal doesn't spend the one chance" {
  var player = Player(1)
  _ = player.say("teach channel; done; sleep")
  expect player.say("watch channel").contains("One chance")
  expect player.say("repair 99") == refusals.message(:unknown_step)
  expect player.say("explain 3 it matters").contains("You tell them that it matters.")
  expect player.say("ask 3").contains("We do that because it matters.")
  expect player.say("trace 3").contains("100 The Islander told them: \"It matters.\"")
  expect player.say("drop 3") == refusals.message(:second_chance)
  expect not player.say("watch channel").contains("One chance")
}

test "teaching a craft afresh replaces its custom, and counts as the one chance" {
  var player = Player(1)
  _ = player.say("teach fish; drop 4; done; sleep; watch fish; drop 1")
  expect player.say("teach fish") == refusals.message(:second_chance)
  expect player.say("sleep; teach fish").contains("it will put an end to")
  expect player.say("done").contains("It works.")
  expect player.village().customs.map(custom => (custom.taught_in, custom.steps.size)) == [(200, 5)]
  expect player.say("watch fish; drop 1") == refusals.message(:taught_today)
}

test "a step's number doesn't land on an earlier ceremony when a watch is refused" {
  var player = Player(0)
  expect player.say("teach channel; done; sleep; watch channel; watch fish; warn 1")
    == refusals.message(:not_watching)
}

test "a step's number doesn't land on an earlier ceremony after a misspelling or a lesson" {
  var player = Player(2)
  _ = player.say("teach fish; done; sleep; watch fish")
  _ = player.say(
    each(
      "watch chanel",
      "teach chanel",
      "teach well; done",
      "teach well; cancel",
      "teach well; done; watch fish; teach channel",
    )
  )
  expect player.say("drop 2") == refusals.message(:not_watching)
  expect player.say("watch fish; drop 2").contains("You tell them never again")
}

test "a remedy lands on the step with that number, and the numbers hold for the rest of the day" {
  var player = Player(each(0..8))
  _ = player.say("teach fish; done" + "; sleep".repeat(6) + "; watch fish")
  before = copy player.village().customs[0]
  shown = festivals.program(player.village(), before)
  verb = each("repair", "explain", "drop")
  for place, index in shown {
    var played = copy player
    _ = played.say("{verb} {place + 1}")
    after = played.village().customs[0]
    expect festivals.program(played.village(), after) == shown

    act = before.steps[index].act
    is_allowed = if verb == "repair" {
      act.action.effect is not :spoils(_) and (act.scale != :plain or not act.has_fit_material())
    } else {
      act.scale != :lost
    }

    expect (after.steps[index] != before.steps[index]) == is_allowed
  }
}

test "a step that's lost, taken up again and lost again between visits can be traced and repaired" {
  var player = Player(39)
  expect player.say("teach beacon; done" + "; sleep".repeat(5) + "; watch beacon")
    .contains("1. They black out the whole village")
  expect player.say("sleep; watch beacon")
    .contains("1. (They no longer bar every shutter, and sit in the dark.) 2. They glance")
  expect player.say("trace 1").ends_with("572 Reformers banned it as a vanity.")

  repaired = player.say("repair 1")
  expect repaired.contains("show them how to bar every shutter")
  expect not repaired.contains("a dozen lights")
}

test "a step that's lost twice between visits is listed in its place, for one visit" {
  var player = Player(2511)
  expect player.say("teach fish; done; sleep; sleep; sleep; watch fish")
    .contains("1. They raise a wooden finger ninety feet long")
  expect player.say("sleep; watch fish").contains(
    "1. (They no longer point sternly at the sky.) 2. (They no longer wait until somebody sneezes.) 3. They arrive walking backward."
  )

  later = player.say("sleep; watch fish")
  expect later.contains("1. They arrive walking backward. 2. They ring ninety bells")
  expect not later.contains("at the sky") and not later.contains("sneezes")
}

// A game in which the player is watching them lower a goat into the well, and that step's number.
fn watching_the_goat() -> (Player, Int) {
  for seed in 0..1000 {
    var player = Player(seed)
    watched = player.say("teach well; done; sleep; watch well")
    for number in 1..=9 {
      if watched.contains("{number}. They lower a goat into the well.") { return (player, number) }
    }
  }

  panic("some village takes to it")
}

test "nobody vouches for a harmful step" {
  (found, number) = watching_the_goat()
  var player = copy found
  if each(true, false) {
    expect not player.say("explain {number}; ask {number}").contains("We do that because")
  } else {
    refused = player.say("repair {number}")
    expect refused == refusals.message(:still_harmful) and not refused.contains("should be")
  }
}

const does_harm =
  "That step does harm, and a repair would not cure it. Type drop and its number to stop it."

test "a repair doesn't put the goat back in the well, or spend the chance" {
  var player = Player(85)
  expect player.say("teach well; done; sleep; sleep; watch well")
    .contains("9. (They no longer lower a goat into the well.)")
  expect player.say("repair 9") == "That step did nothing but harm, and is better left lost."

  repaired = player.say("repair 6")
  expect repaired.contains("show them how to drive the animals") and repaired.contains("It works.")
}

test "a repair of the goat that's still lowered leaves the chance to stop it" {
  var player = Player(24)
  watched = player.say("teach well; done; sleep; watch well")
  expect watched.contains("7. They lower a garlanded goat") and watched.contains("smells of goat")
  expect player.say("repair 7") == does_harm

  dropped = player.say("drop 7")
  expect dropped.contains("never again to lower a goat") and not dropped.contains("smells of goat")
}

test "a harm at its plain size is called a harm, until the chance is spent" {
  var player = Player(6)
  expect player.say("teach channel; done; sleep; watch channel")
    .contains("6. They drop a stone in the channel for each of the dead.")
  expect player.say("repair 6") == does_harm
  expect player.say("drop 6").contains("It works.")
  expect player.say("repair 6") == refusals.message(:second_chance)
}

test "a lesson can't use what has run out" {
  var player = Player(2)
  _ = player.say("teach fish; sing 3 out with the red; warn 5; done; sleep")
  expect not player.village().supplies.has(:salt)
  expect player.say("teach fish").contains("4. Rub the fish with kelp ash")
  expect player.say("use 4").contains("sea salt There is none to be had")
  expect player.say("use 4 salt") == refusals.message(:scarce_material)
}

test "the keeper and the farewell say whether a custom really works" {
  var player = Player(each(0..10))
  _ = player.say("teach fish; done; sleep; sleep; watch fish")
  custom = copy player.village().customs[0]
  expect player.say("ask").contains("you can see for yourself that it works") == custom.works()

  today = if custom.works() { "It works today" } else { "It does not work today" }
  expect player.say("quit").contains("for {custom.good_years} of its 200 years. {today}.")
}

test "the chimneys are counted on each arrival" {
  var player = Player(2)
  expect player.say("sleep").contains("12 chimneys")
    and player.say("sleep").contains("just as before")

  grown = player.say("teach fish; sing 3; warn 5; done; sleep")
  households = player.village().households
  expect grown.contains("{households} chimneys") and grown.contains("up from 12")
  expect player.say("teach fish; drop 2; done; sleep").contains("down from {households}")
}

test "help can be had anywhere, and a lesson's commands can't" {
  var player = Player(1)
  help = player.say("help")
  expect help.contains(
    "chronicle [all] Hear what happened since your last visit, or the whole history. sleep [N] Go under for a hundred years, or for N centuries. save"
  )
  expect help.contains("teach CRAFT") and player.say("teach fish; ?") == help
  expect player.say("done; sleep; watch fish; " + each("use 4", "use 4 chalk", "add hop", "done"))
    == refusals.message(:no_lesson_open)
}

test "a curious player meets the same history as one who never looks" (
  seed: Int,
  moves: List<Move>,
) {
  set_time_limit(120s)
  var incurious = Player(seed), curious = Player(seed)
  for move in moves {
    for line in move.typed() {
      _ = incurious.enter(line)
      _ = curious.enter(line)
    }

    // All that they see fits a terminal, and has its blanks filled in.
    for line in look_around(edit curious) {
      expect unicode.display_width(line) <= 78 and not line.replace("100%", "").contains("%")
    }

    // They end up back at the same ceremony, since that's what a step's number refers to.
    _ = curious.say("watch {incurious.sitting.game.watching?.name else "nothing"}")
  }

  expect curious.say("cancel; sleep; chronicle all")
    == incurious.say("cancel; sleep; chronicle all")
  expect curious.village().customs == incurious.village().customs
}

test "a player who returns after centuries still sees each plainly useful step" (seed: Int) {
  (craft, deed) = each(
    ("fish", "gut"),
    ("channel", "dig"),
    ("well", "scrub"),
    ("grain", "toss"),
    ("wounds", "press"),
  )
  var player = Player(seed)
  _ = player.say("teach {craft}; done" + "; sleep".repeat(8))
  watched = player.say("watch {craft}")
  expect watched.contains(deed) and not watched.contains("no longer {deed}")
}

test "a repair doesn't change what the ceremony is called that day" {
  var player = Player(2)
  watched = player.say("teach fish; sing 3 out with the red; warn 5; done; sleep; watch fish")
  expect watched.starts_with("THE WEDDING OF THE HERRING")
    and watched.contains("hill of powdered pearl")
  expect player.say("repair 4").contains("It works.")
  expect player.say("watch fish").starts_with("THE WEDDING OF THE HERRING")
}

test "an explanation that begins because of is read back whole" {
  var player = Player(2)
  expect player.say("teach fish; explain 2 because of the flies")
    .contains("2. Gut the catch with iron knives, because of the flies.")
  expect player.say("done; sleep; watch fish; explain 4 because of the rot")
    .starts_with("You tell them that it is because of the rot. Mabyn")
  expect player.say("ask 4").contains("We do that because of the rot.")
  expect player.say("trace 4").ends_with(`100 The Islander told them: "Because of the rot."`)

  expect player.say("sleep; watch fish").contains(`The crowd chants: "Of the, rot!"`)
  expect player.say("explain 3 of course old blood is sour")
    .starts_with("You tell them that of course old blood is sour.")
  expect player.say("trace 3").ends_with(`told them: "Of course old blood is sour."`)
}

// Words that an explanation might begin with, or that might be mistaken for those.
table Word   | typed: Str {
  of         | "of"
  shouted_of | "OF"
  offal      | "offal"
  course     | "course"
  rot        | "the rot"
}

test "an explanation makes sense wherever it's repeated" (first: Word, rest: List<Word>) {
  words = ([first] + rest).map(word => word.typed).join(" ")
  joiner = each("", "because ", "Because ")
  is_because_of = not joiner.is_empty() and first is :of | :shouted_of
  whole = if is_because_of { "because {words}" } else { copy words }
  statement = if is_because_of { "it is because {words}" } else { copy words }

  var player = Player(2)
  expect player.say("teach fish; explain 2 {joiner}{words}").contains("knives, because {words}. 3.")
  expect player.say("done; watch fish; trace 2").ends_with("knives, because {words}.")
  expect player.say("sleep; watch fish; explain 4 {joiner}{words}")
    .starts_with("You tell them that {statement}. ")
  expect player.say("ask 4").contains("We do that because {words}. ")
  expect player.say("trace 4").ends_with("The Islander told them: \"{capitalized(whole)}.\"")
  expect player.say("sleep; watch fish")
    .contains(chants.worn(words, 0) else panic("it has letters"))

  player = Player(24)
  expect player.say("teach well; done; sleep; watch well; explain 7 {joiner}{words}; ask 7")
    .contains("The Islander told us: '{whole}'. ")
}
