import codec
import ./helpers { Player }
import ./journals { Deed }
import ./lessons { Lesson }
import ./materials { Supplies }
import ./steps { Reason }

// A journal with every kind of deed, of remedy and of reason.
fn played() -> Journal {
  var player = Player(2)
  visits = [
    "teach fish; sing 3 out with the red; warn 5; done; sleep",
    "watch fish; repair 4; teach well; use 3 jet; drop 1; add bow to Émile; done; sleep",
    "watch fish; drop 1; watch well; explain 2 slime is bad; sleep",
  ]
  _ = player.say(visits.join(";"))
  player.journal()
}

test "a save reads back" (seed: Int) {
  expect played().deeds.size == 8
  journal = each(Journal { seed }, Journal { ..played(), seed })
  expect decode(encode(journal)) == journal
}

test "a save that's cut short or added to is refused" {
  saved = encode(played())
  for size in 0..saved.size { expect decode(saved[..size]) is none }
  for byte in 0..=255 { expect decode(saved + [u8(byte)]) is none }
  expect decode(saved + saved) is none
}

test "a save with any byte changed or missing is refused" {
  saved = encode(played())
  for at in 0..saved.size {
    expect decode(saved[..at] + saved[at + 1..]) is none
    for bits in 1..=255 {
      var damaged = copy saved
      damaged[at] ^= u8(bits)
      expect decode(damaged) is none
    }
  }
}

test "a forged save can't steer the terminal" {
  words = "\u{1b}[2J"
  var sung = Lesson(:fish, Supplies()), invented = copy sung
  sung.give_reason(0, :song, words)
  invented.invent(words)
  deed: Deed =
    each(:teach(sung), :teach(invented), :tend(0, 0, :tell(Reason { manner: :song, words })))
  expect decode(encode(Journal { seed: 1, deeds: [deed] })) is none
}

test "a save can hold only a sleep that a player could take" {
  journal = Journal { seed: 1, deeds: [:long_sleep(100)] }
  saved = encode(journal)
  expect decode(saved) == journal

  // The length is written in the byte where these two differ.
  shorter = bytes.encode(Journal { seed: 1, deeds: [:long_sleep(99)] })
  var body = bytes.encode(journal)
  at = List.filled_by(body.size, index => index).find_where(index => body[index] != shorter[index])
    else panic("they differ")
  centuries = each(99, 101)
  body[at] = u8(body[at] + centuries - 100)
  var forged = concat([header, body])
  forged.put_be32(crc.crc32(0, forged))
  expect (decode(forged) is none) == (centuries == 101)
}

// `played()`, as the first version that could save wrote it. Players have such files, so never
// renew this one. If the format changes, add another.
const first_save = """
  T25jZSBFdmVyeSBIdW5kcmVkIFllYXJzCoL1g+nsaMG4CYJAWgGdwM4mpQSEAsQRuqab6uBAgnnGPfbAf7JYP2l0IGlzIGNo
  ZWVyZnVsIHRvIGJlIG1ldCwgdGhvdWdoIHRoZSBmaXNoIGtlZXAgbm8gYmV0dGVyIGZvciBpdMBCqcDUiUCCecY99sB/sldy
  b3QgYmVnaW5zIGluIHRoZSBiZWxsecDyHeBAgnnGPfbASWtQb3V0IHdpdGggdGhlIHJlZMDM2MCPtUCCecY99sB/slg5ZHJh
  d2luZyB0aGUgd2F0ZXIgb3V0IGxlYXZlcyBub3RoaW5nIGZvciB0aGUgcm90IHRvIGRyaW5rwI+14ECCecY99sDOa1gxdGhl
  IGhlcnJpbmcgd2lsbCB0YWtlIG9mZmVuc2UgYW5kIG5ldmVyIGNvbWUgYmFja8AxQ8DiMsOD3QADwOYiwbgJgkBaAZ3AvIql
  BIQCxBG6ppvq4ECCecY99sB/slgsd2hhdCBncm93cyBvbiB0aGUgd2FsbCBlbmRzIHVwIGluIHRoZSBidWNrZXTAzVnAF+dA
  gnnGPfbAf7JYKndhdGVyIGxlYXZlcyBpdHMgZGlydCBiZWhpbmQgaW4gYSBmaW5lIGJlZMDeFuBAgnnGPfbAf7JYHGR1bmcg
  c29ha3MgZG93biB0byB0aGUgd2F0ZXLAl/rgQIJ5xj32wH+yWCNvbmUgZHJvd25lZCByYXQgY2FuIHBvaXNvbiBhIHN1bW1l
  csBNvuBNYm93IHRvIMOJbWlsZYJ5xj32wH+yWC5zb21lIHRoaW5ncyBhcmUgd29ydGggZG9pbmcgZm9yIHRoZWlyIG93biBz
  YWtlwO2QwOIyw4PdAAXAKSTDg90BBsG1MYJ5xj32wH+yTHNsaW1lIGlzIGJhZMDiMgI585YD
  """

test "a save from the first version opens as the same history" {
  saved = codec.from_base64(first_save.replace("\n", "")) else panic("it's base64")
  var player = Player.returning_to(decode(saved) else panic("it's a save"))
  village = copy player.village()
  expect (village.seed, village.year, village.households) == (2, 300, 14)
  expect village.customs.map(custom => (custom.craft, custom.good_years))
    == [(:fish, 220), (:well, 0)]
  expect village.chronicle.count(entry => entry.event is :tended(_)) == 3

  _ = player.enter("watch well")
  traces = [1, 2, 3, 4, 5, 6, 7].flat_map(number => player.enter("trace {number}").lines).join(" ")
  expect traces.contains("bow to Émile") and traces.contains("Slime is bad")
}

// Seed 39 after `teach beacon`, `done`, `sleep 5` and `sleep 7`, as the first version that had long
// sleeps wrote it. Never renew this one either.
const first_long_sleeps = """
  T25jZSBFdmVyeSBIdW5kcmVkIFllYXJzCoL1g+nsY8G4CYJAWgGdwJs9pQSEAsQRuqab6sBg1UCCecY99sB/slgkYSBib2F0
  IGNhbiBzdGVlciBmb3Igd2hhdCBpdCBjYW4gc2VlwG4D4ECCecY99sB/slgeYSB3ZWVrJ3Mgc29vdCBoYWx2ZXMgdGhlIGxp
  Z2h0wA2T4ECCecY99sB/slg2dGhlIGNoYW5uZWwgbW92ZXMsIGFuZCBib2F0cyBnbyB3aGVyZSB0aGUgbGlnaHQgcG9pbnRz
  wK5s4ECCecY99sB/slgqb25lIGxpZ2h0IGlzIGEgZ3VpZGUsIGFuZCB0d28gYXJlIGEgcmlkZGxlwGhG4ECCecY99sB/slgd
  c291bmQgZ29lcyB3aGVyZSBsaWdodCBjYW5ub3TAmxzBlQ4FwZUOBxgnkHXejA==
  """

test "a save with long sleeps opens as the same history, with the same last visit" {
  saved = codec.from_base64(first_long_sleeps.replace("\n", "")) else panic("it's base64")
  var player = Player.returning_to(decode(saved) else panic("it's a save"))
  expect (player.village().year, player.village().customs[0].good_years) == (1200, 180)
  expect player.enter("chronicle").lines[2].contains("515  Jory the Unready preached")

  // This was performed in the year 500, and lost by 600.
  expect player.enter("watch beacon").lines
    .has("  1. (They no longer bar every shutter, and sit in the dark.)")
}
