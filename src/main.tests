// These tests run the real main on a simulated machine.
import server/scenarios { run_command }

test "a lesson, a century and a ceremony" with scenarios {
  scenarios.run(main, autostart: false, () => {
    played = run_command("--seed 7", input: "teach fish\ndone\nsleep\nwatch fish\nquit\nsleep\n")
    expect played.exit_code == 0 and played.stderr == ""
    expect played.stdout.contains("You taught it 100 years ago, as salting fish.")
    expect not played.stdout.contains("THE YEAR 200")
    expect played.stdout.ends_with("--seed 7.\n\n")
  })
}

test "the end of the input ends the game" with scenarios {
  scenarios.run(main, autostart: false, () => {
    played = run_command("", input: "sleep")
    expect played.exit_code == 0 and played.stdout.contains("12 households in the year 100")
  })
}

test "a lesson that's unfinished when the input ends is not taught" with scenarios {
  scenarios.run(main, autostart: false, () => {
    expect run_command("--seed 7", input: "teach fish\ndone\n").stdout.contains("was taught today")

    unfinished = run_command("--seed 7", input: "teach fish\n")
    expect unfinished.exit_code == 0 and unfinished.stdout.contains("WHAT YOU LEAVE BEHIND")
    expect not unfinished.stdout.contains("was taught today")
  })
}

test "a bad seed is refused" with scenarios {
  scenarios.run(main, autostart: false, () => {
    played = run_command("--seed fish")
    expect played.exit_code == 2 and played.stdout == ""
  })
}
