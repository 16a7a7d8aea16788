import ./materials { Supplies }

test "a journal with a deed that couldn't have been done gives no village" {
  fish = Deed.teach(Lesson(:fish, Supplies()))
  well = Deed.teach(Lesson(:well, Supplies()))
  possible: List<Deed> = [fish, :sleep, :tend(0, 1, :drop), well]
  expect Journal { seed: 1, deeds: possible }.replayed()?.year == 100

  impossible: List<Deed> = each(
    [fish, well],
    [:tend(0, 1, :drop)],
    [fish, :tend(0, 1, :drop)],
    [fish, :sleep, :tend(0, 99, :drop)],
    [fish, :sleep, :tend(0, 1, :drop), :tend(0, 0, :drop)],
  )
  expect Journal { seed: 1, deeds: impossible + [:sleep] }.replayed() is none
}

test "a long sleep is replayed with no visit in the middle" {
  visits: List<(List<Deed>, Int)> = [
    ([:sleep, :sleep, :sleep, :sleep], 300),
    ([:sleep, :long_sleep(3)], 100),
    ([:long_sleep(3), :sleep], 300),
    ([:long_sleep(4)], 0),
  ]
  (deeds, last_visit) = each(visits)
  village = Journal { seed: 1, deeds }.replayed() else panic("a sleep is never refused")
  expect (village.year, village.last_visit) == (400, last_visit)
}
