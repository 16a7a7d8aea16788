import ./helpers { Player }

test "the shore offers only what can be done" {
  var player = Player(1)
  expect player.say("look").ends_with("[teach fish | sleep | help]")
  expect player.say("teach fish; done").ends_with("[watch fish | sleep | help]")
  expect player.say("sleep").ends_with("[watch fish | teach channel | chronicle | sleep | help]")
}

test "the chimneys are counted on each arrival" {
  var player = Player(2)
  expect player.say("sleep").contains("12 chimneys")
    and player.say("sleep").contains("just as before")

  grown = player.say("teach fish; sing 3; warn 5; done; sleep")
  households = player.village().households
  expect grown.contains("{households} chimneys") and grown.contains("up from 12")
  expect player.say("teach fish; drop 2; done; sleep").contains("down from {households}")
}
