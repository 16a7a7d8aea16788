import system { FakeDisk }
import ./helpers { Player }
import ./materials { Supplies }
import ./moves { Move, look_around }
import ./refusals

// A generated line may be a `save`.
with Fs, Disk, FileInfo, FileControl = FakeDisk.new()

test "a journal with a deed that couldn't have been done gives no village" {
  fish = Deed.teach(Lesson(:fish, Supplies()))
  well = Deed.teach(Lesson(:well, Supplies()))
  possible: List<Deed> = [fish, :sleep, :tend(0, 1, :drop), well]
  expect Journal { seed: 1, deeds: possible }.replayed()?.0.year == 100

  impossible: List<Deed> = each(
    [fish, well],
    [:tend(0, 1, :drop)],
    [fish, :tend(0, 1, :drop)],
    [fish, :sleep, :tend(0, 99, :drop)],
    [fish, :sleep, :tend(0, 1, :drop), :tend(0, 0, :drop)],
  )
  expect Journal { seed: 1, deeds: impossible + [:sleep] }.replayed() is none
}

test "a long sleep is replayed with no visit in the middle" {
  visits: List<(List<Deed>, Int)> = [
    ([:sleep, :sleep, :sleep, :sleep], 300),
    ([:sleep, :long_sleep(3)], 100),
    ([:long_sleep(3), :sleep], 300),
    ([:long_sleep(4)], 0),
  ]
  (deeds, left_in) = each(visits)
  (village, last_visit) =
    Journal { seed: 1, deeds }.replayed() else panic("a sleep is never refused")
  expect (village.year, last_visit.year) == (400, left_in)
}

test "only an accepted deed goes in the journal" {
  var player = Player(2)
  _ = player.say("look; done; teach well; cancel; teach fish; sing 3; warn 5; sleep")
  expect player.journal() == Journal { seed: 2 }

  _ = player.say("done; watch fish; drop 1; sleep; watch fish; ask 1; repair 1; repair 4; drop 1")
  expect player.journal().deeds is [:teach(_), :sleep, :tend(0, 3, :repair)]
}

test "a player who leaves after every move meets the same history as one who stays" (
  seed: Int,
  moves: List<Move>,
) {
  set_time_limit(120s)
  var staying = Player(seed)
  _ = staying.say("teach fish; done; sleep; teach beacon; done; sleep")
  var leaving = copy staying
  for move in moves {
    for line in move.typed() {
      _ = staying.enter(line)
      _ = leaving.enter(line)
    }

    _ = staying.say("cancel; watch nothing")  // Leaving ends a lesson or a watch, and so does this.
    leaving = Player.returning_to(leaving.journal())
    expect leaving.village().customs == staying.village().customs
      and leaving.journal() == staying.journal()
  }

  expect look_around(edit leaving) == look_around(edit staying)
  expect leaving.say("sleep; chronicle all") == staying.say("sleep; chronicle all")
}

test "leaving wins no second lesson and no second chance" {
  var left = Player(2)
  _ = left.say("teach fish; done; sleep; teach well; done; watch fish; drop 1")
  var player = Player.returning_to(left.journal())
  expect player.say("ask 1") == refusals.message(:not_watching)
  expect player.say("teach grain") == refusals.message(:second_lesson)
  expect player.say("watch fish; drop 2") == refusals.message(:second_chance)
  expect player.say("watch well; drop 2") == refusals.message(:taught_today)
}
