// What a step's number refers to, and that looking changes nothing.
import system { FakeDisk }
import unicode
import ./helpers { Player }
import ./moves { Move, look_around }

// A generated line may be a `save`.
with Fs, Disk, FileInfo, FileControl = FakeDisk.new()

test "questions are about the ceremony that was last watched today" {
  var player = Player(1)
  expect player.say("teach fish; explain 2 guts go off first; done; ask 2")
    == refusals.message(:not_watching)
  expect player.say("watch fish; ask 2").contains("We do that because guts go off first.")
  expect player.say("ask 6") == refusals.message(:unknown_step)
  expect player.say("sleep; ask") == refusals.message(:not_watching)
  expect player.say("watch fish; ask").contains("A damp sort of person")
}

test "a step's number doesn't land on an earlier ceremony when a watch is refused" {
  var player = Player(0)
  expect player.say("teach channel; done; sleep; watch channel; watch fish; warn 1")
    == refusals.message(:not_watching)
}

test "a step's number doesn't land on an earlier ceremony after a misspelling or a lesson" {
  var player = Player(2)
  _ = player.say("teach fish; done; sleep; watch fish")
  _ = player.say(
    each(
      "watch chanel",
      "teach chanel",
      "teach well; done",
      "teach well; cancel",
      "teach well; done; watch fish; teach channel",
    )
  )
  expect player.say("drop 2") == refusals.message(:not_watching)
  expect player.say("watch fish; drop 2").contains("You tell them never again")
}

test "a curious player meets the same history as one who never looks" (
  seed: Int,
  moves: List<Move>,
) {
  set_time_limit(120s)
  var incurious = Player(seed), curious = Player(seed)
  for move in moves {
    for line in move.typed() {
      _ = incurious.enter(line)
      _ = curious.enter(line)
    }

    // All that they see fits a terminal, and has its blanks filled in.
    for line in look_around(edit curious) {
      expect unicode.display_width(line) <= 78 and not line.replace("100%", "").contains("%")
    }

    // They end up back at the same ceremony, since that's what a step's number refers to.
    _ = curious.say("watch {incurious.sitting.game.watching?.name else "nothing"}")
  }

  expect curious.say("cancel; sleep; chronicle all")
    == incurious.say("cancel; sleep; chronicle all")
  expect curious.village().customs == incurious.village().customs
}

test "a misspelled craft is refused as such even in a lesson, and leaves the lesson open" {
  var player = Player(1)
  expect player.say(each("teach", "watch paint dry")) == refusals.message(:unknown_craft)

  draft = player.say("teach fish; sing 2")
  expect player.say(each("teach wel", "watch wel")) == refusals.message(:unknown_craft)
  expect player.say(each("teach well", "watch well")) == refusals.message(:lesson_open)
  expect player.say("look") == draft
}
