// These tests run the real main on a simulated machine.
import sim
import server/scenarios { becomes_true, read_file_bytes, run_command, start_command, write_file }
import ./helpers { as_one_line }
import ./journals { Deed }
import ./saves

test "a lesson, a century and a ceremony" with scenarios {
  scenarios.run(main, autostart: false, () => {
    played = run_command("--seed 7", input: "teach fish\ndone\nsleep\nwatch fish\nquit\nsleep\n")
    expect played.exit_code == 0 and played.stderr == ""
    expect played.stdout.contains("You taught it 100 years ago, as salting fish.")
    expect not played.stdout.contains("THE YEAR 200")
    expect played.stdout.ends_with("--seed 7.\n\n")
  })
}

test "the end of the input ends the game" with scenarios {
  scenarios.run(main, autostart: false, () => {
    played = run_command("", input: "sleep")
    expect played.exit_code == 0 and played.stdout.contains("12 households in the year 100")
  })
}

test "a lesson that's unfinished when the input ends is not taught" with scenarios {
  scenarios.run(main, autostart: false, () => {
    expect run_command("--seed 7", input: "teach fish\ndone\n").stdout.contains("was taught today")

    unfinished = run_command("--seed 7", input: "teach fish\n")
    expect unfinished.exit_code == 0 and unfinished.stdout.contains("WHAT YOU LEAVE BEHIND")
    expect not unfinished.stdout.contains("was taught today")
  })
}

test "a bad seed is refused" with scenarios {
  scenarios.run(main, autostart: false, () => {
    played = run_command("--seed fish")
    expect played.exit_code == 2 and played.stdout == ""
  })
}

// Runs a game that has to end well, and returns all that it printed as one line.
fn play(arguments: Str, lines: Str) -> Text {
  played = run_command(arguments, input: lines.replace("; ", "\n"))
  expect played.exit_code == 0 and played.stderr == ""
  as_one_line(played.stdout)
}

test "the first game in README.md runs as shown" with scenarios {
  scenarios.run(main, autostart: false, () => {
    played = play(
      "--seed 2",
      "teach fish; sing 3 out with the red; warn 5; done; sleep; watch fish; ask 4; trace 4; repair 4; sleep 10; chronicle",
    )
    shown: List<Text> = [
      "THE WEDDING OF THE HERRING",
      "4. They bury the whole catch in a hill of powdered pearl, and crown whichever child climbs it first.",
      `The crowd chants: "Drawing water, leaves nothing!"`,
      "It does not work.",
      "must be powdered like any bride",
      "99 For want of sea salt they took powdered pearl, which looked much the same.",
      "show them how to rub the fish with kelp ash",
      "It works. The lofts are hung with sound fish, and nobody dreads the winter.",
      "THE YEAR 1,100",
      "brings out the chronicle",
    ]
    var rest = played[..]
    for words in shown { rest = rest.cut_text(words).1 else panic("that comes next") }
    expect rest.contains("WHAT YOU LEAVE BEHIND")
  })
}

test "one village over four evenings, and two histories" with scenarios {
  scenarios.run(main, autostart: false, () => {
    first = play(
      "--seed 2",
      "teach fish; sing 3 out with the red; warn 5; done; save isle; sleep; watch fish; repair 4; teach well; add bow to the Gulls; quit",
    )
    expect first.ends_with("To come back to this day, start with --resume isle.")

    second = play(
      "--resume isle",
      "done; trace 4; watch fish; explain 4; trace 4; teach well; add bow to the Gulls; done",
    )
    expect second.starts_with(
      "THE YEAR 100 You take up the day where you left it. You count 27 chimneys in Skerryhithe. You can watch: fish The Wedding of the Herring. You can teach:"
    )
    expect second.contains("and you have not begun one. Watch a ceremony first.")
    expect second.contains(`They sing: "Out with the red." 4. They rub the fish with kelp ash.`)
    expect second.contains("The keepers have heard you out once")

    third = play(
      "--resume isle",
      "teach grain; sleep; save the village; save OtherIsle; watch well; save; drop 1; sleep; save isle",
    )
    expect third.contains("There is time for only one lesson on each visit.")
    expect third.contains("Save where? Try something like: save village. Saved in OtherIsle.")
    expect third.contains("as you do it. You tell them never again to point sternly at the sky.")
    expect third.contains("already something called isle. Choose another name.")
    expect third.contains("35 households in the year 300")
      and third.ends_with("--resume OtherIsle.")

    fourth = play("--resume isle", "watch well; chronicle all")
    expect fourth.starts_with(
      "THE YEAR 200 You take up the day where you left it. You count 52 chimneys in Skerryhithe. You still have your one chance with: fish, well. You can watch:"
    )
    expect fourth.contains("1. They point sternly at the sky.")
    expect fourth.contains("7. They bow to the Gulls.") and fourth.ends_with("--resume isle.")
  })
}

test "a step that's listed for one visit keeps its number in a resumed game" with scenarios {
  scenarios.run(main, autostart: false, () => {
    _ = play("--seed 39", "teach beacon; save dark; done; save nowhere/dark" + "; sleep".repeat(6))
    resumed = play("--resume dark", "watch beacon; repair 1")
    expect resumed.contains("1. (They no longer bar every shutter, and sit in the dark.)")
    expect resumed.contains("9. (They no longer eat one raw limpet each, in silence.)")
    expect resumed.contains("show them how to bar every shutter")
  })
}

test "a game that's resumed after a long sleep remembers the visit before it" with scenarios {
  scenarios.run(main, autostart: false, () => {
    left = play("--seed 40", "save deep; teach channel; done; sleep 10")
    expect left.contains("has done its job for 360 of its 1,000 years.")

    resumed = play("--resume deep", "chronicle")
    expect resumed.starts_with(
      "THE YEAR 1,000 You take up the day where you left it. You count 12 chimneys in Skerrymouth. You still have your one chance with: channel."
    )
    expect resumed.contains("and reads: 0 The Islander gave a lesson in clearing the channel.")
  })
}

test "a game that's saved before any deed can be resumed, whatever its name" with scenarios {
  scenarios.run(main, autostart: false, () => {
    name = each("isle", "-", "-x", "--seed", "Île.", "/tmp/isle")
    expect play("--seed 2", "save {name}").ends_with("--resume {name}.")
    expect play("--resume {name}", "").starts_with(
      "THE YEAR 0 You take up the day where you left it. You count 12 chimneys in Skerryhithe. You can teach:"
    )
  })
}

test "a file that can't be resumed is named, and left alone" with scenarios {
  scenarios.run(main, autostart: false, () => {
    _ = play("--seed 2", "teach fish; done; sleep; save isle")
    saved = read_file_bytes("isle") else panic("it was saved")
    write_file("notes.txt", "Buy salt.\n")
    write_file("empty", "")
    write_file("short", saved[..saved.size - 1])
    write_file("damaged", saved.replace("rot", "rat"))
    write_file("folder/isle", saved)

    name = each("missing", "notes.txt", "empty", "short", "damaged", "folder")
    before = read_file_bytes(name)
    refused = run_command("--resume {name}", input: "sleep\n")
    expect refused.exit_code == 1 and refused.stdout == ""
    expect refused.stderr.lines().size == 1 and refused.stderr.contains(name)
    expect read_file_bytes(name) == before
  })
}

test "--resume and --seed together are a usage error" with scenarios {
  scenarios.run(main, autostart: false, () => {
    _ = play("--seed 39", "save dark")
    refused = run_command("--resume dark --seed 39", input: "sleep\n")
    expect refused.exit_code == 2 and refused.stdout == ""
    expect refused.stderr.contains("--resume") and refused.stderr.contains("--seed")
  })
}

fn deeds_in(name: Str) -> List<Deed> {
  saved = read_file_bytes(name) else panic("the file is there")
  (saves.decode(saved) else panic("the file is a whole save")).deeds
}

// Types each line once the one before has been answered, and returns the replies that were seen.
fn replies_to(arguments: Str, lines: [Text]) -> List<Text> {
  game = start_command(arguments)
  var replies = List<Text>()
  _ = becomes_true(1m, () => game.stdout() != "" or game.exit_code() is not none)
  for line in lines {
    seen = game.stdout().size
    game.type_text("{line}\n")
    _ = becomes_true(1m, () => game.stdout().size > seen or game.exit_code() is not none)
    if game.stdout().size == seen { break }
    replies.push(game.stdout()[seen..])
  }

  game.close_input()
  _ = game.wait_for_exit(1m)
  replies
}

test "however a game is stopped, its file opens with every deed that was answered" with scenarios {
  scenarios.run(main, autostart: false, () => {
    _ = play("--seed 2", "teach fish; done; save isle")
    replies = simulate(() => replies_to("--resume isle", ["sleep", "sleep"]))
    answered = replies.find_last_where(reply => not reply.contains("Could not save")) else -1

    // One more may have been saved, whose reply was never seen.
    sleeps = deeds_in("isle").size - 1
    expect answered + 1 <= sleeps <= min(replies.size + 1, 2)
    expect play("--resume isle", "sleep").ends_with("--resume isle.")
    expect deeds_in("isle").size == sleeps + 2
  })
}

test "however a first save is stopped, it leaves a whole file or none" with scenarios {
  scenarios.run(main, autostart: false, () => {
    replies = simulate(() => replies_to("--seed 2", ["sleep", "save isle"]))
    if replies.any(reply => reply.contains("Saved in")) or read_file_bytes("isle") is not none {
      expect deeds_in("isle") == [:sleep]
    }
  })
}

test "when two games write one file at once, one is saved and the other is told" with scenarios {
  scenarios.run(main, autostart: false, () => {
    _ = play("--seed 2", "save isle")
    (arguments, last_line, name) =
      each(("--resume isle", "", "isle"), ("--seed 2", "save new", "new"))
    operation = each(1..=60)
    (first, second) = sim.pause_at_file_operation(
      operation,
      1m,
      () => play(arguments, "sleep; {last_line}"),
      _ => play(arguments, "teach fish; done; {last_line}"),
    )

    if operation == 60 { expect second is none }  // So no operation was left out.
    other = second else return

    // If one resumed after the other had saved, the file has both deeds. Otherwise one was refused.
    is_saved =
      [first, other].map(game => not game.contains("Could not") and not game.contains("already"))
    deeds = deeds_in(name)
    expect is_saved.has(true)
    expect is_saved == [deeds.has(:sleep), deeds.any(deed => deed is :teach(_))]
  })
}

test "a harmful step's keeper repeats because of, in a resumed game too" with scenarios {
  scenarios.run(main, autostart: false, () => {
    answer = "The Islander told us: 'because of the dung'. We mean to give it up"
    left = play(
      "--seed 24",
      "teach well; done; sleep; save isle; watch well; explain 7 because of the dung; ask 7",
    )
    expect left.contains("You tell them that it is because of the dung.") and left.contains(answer)

    resumed = play("--resume isle", "watch well; ask 7; trace 7")
    expect resumed.contains(answer) and resumed.contains(`told them: "Because of the dung."`)
  })
}
