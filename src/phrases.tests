// How the player's own words are repeated. trimming.tests has what's kept of them.
import ./acts { Act }
import ./chants
import ./helpers { Player }
import ./page { capitalized }
import ./steps { Step }

test "an explanation that begins because of is read back whole" {
  var player = Player(2)
  expect player.say("teach fish; explain 2 because of the flies")
    .contains("2. Gut the catch with iron knives, because of the flies.")
  expect player.say("done; sleep; watch fish; explain 4 because of the rot")
    .starts_with("You tell them that it is because of the rot. Mabyn")
  expect player.say("ask 4").contains("We do that because of the rot.")
  expect player.say("trace 4").ends_with(`100 The Islander told them: "Because of the rot."`)

  expect player.say("sleep; watch fish").contains(`The crowd chants: "Of the, rot!"`)
  expect player.say("explain 3 of course old blood is sour")
    .starts_with("You tell them that of course old blood is sour.")
  expect player.say("trace 3").ends_with(`told them: "Of course old blood is sour."`)
}

// Words that an explanation might begin with, or that might be mistaken for those.
table Word   | typed: Str {
  of         | "of"
  shouted_of | "OF"
  offal      | "offal"
  course     | "course"
  rot        | "the rot"
}

test "an explanation makes sense wherever it's repeated" (first: Word, rest: List<Word>) {
  words = ([first] + rest).map(word => word.typed).join(" ")
  joiner = each("", "because ", "Because ")
  is_because_of = not joiner.is_empty() and first is :of | :shouted_of
  whole = if is_because_of { "because {words}" } else { copy words }
  statement = if is_because_of { "it is because {words}" } else { copy words }

  var player = Player(2)
  expect player.say("teach fish; explain 2 {joiner}{words}").contains("knives, because {words}. 3.")
  expect player.say("done; watch fish; trace 2").ends_with("knives, because {words}.")
  expect player.say("sleep; watch fish; explain 4 {joiner}{words}")
    .starts_with("You tell them that {statement}. ")
  expect player.say("ask 4").contains("We do that because {words}. ")
  expect player.say("trace 4").ends_with("The Islander told them: \"{capitalized(whole)}.\"")
  expect player.say("sleep; watch fish")
    .contains(chants.worn(words, 0) else panic("it has letters"))

  player = Player(24)
  expect player.say("teach well; done; sleep; watch well; explain 7 {joiner}{words}; ask 7")
    .contains("The Islander told us: '{whole}'. ")
}

test "a song keeps its because of, and a warning's lest becomes or else" {
  var player = Player(2)
  expect player.say("teach fish; done; sleep; watch fish; sing 3 because of the red")
    .starts_with(`You sing until they all have it by heart: "Because of the red."`)
  expect player.say("ask 3").contains("It is all in the song: 'because of the red'.")
  expect player.say("trace 3").ends_with(`taught them a song: "Because of the red."`)

  expect player.say("sleep; watch fish; warn 4 lest the crabs come")
    .starts_with("You lower your voice, and say that it must be done, or else the crabs come.")
  expect player.say("ask 4").contains(`"It must be done, or else the crabs come. Please keep`)
  expect player.say("trace 4").ends_with("that it must be done, or else the crabs come.")
}

test "a song or a warning that begins because of leaves all of its words to be chanted" {
  reason = Reason { manner: each(Manner.song, :warning), words: "because of the rot" }
  act = Act { action: :salt, material: :salt }
  var step = Step { act, origin: :lesson(0, 0), belief: :habit }
  step.record(5, :forgot(reason))
  expect step.forgotten_reason() == (reason, 5) and without_joiner(reason) == "because of the rot"
}
