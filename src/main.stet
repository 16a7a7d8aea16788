// Reads the player's lines and prints the game's.
import cli
import io
import system
import ./page { Page }
import ./save_files { NotASave }
import ./sittings { Sitting }

// Teach shore dwellers a routine, and return each century to see what ceremony it has become.
data Options {
  seed: Int?,            // meet the same village as before
  resume: cli.AnyText?,  // come back to a saved game
} where seed is none or resume is none, "--resume and --seed can't be given together"

Options is cli.Cli { seed as "--seed N", resume as "--resume FILE" }

fn show(page: Page) {
  for line in page.lines { Console.print(line) }
  if not page.lines.is_empty() { Console.print("") }
}

fn main() -> u8 {
  options = cli.read<Options>("hundred-years") catch e { return cli.report(e) }
  var sitting = if options.resume?.text() is some(name) {
    Sitting.resume(name) catch e {
      return match e {
        io.Error(error) => io.report(1, "hundred-years: {error}")
        NotASave(_) => io.report(1, "hundred-years: {name}: not a saved game, or a damaged one")
      }
    }
  } else {
    Sitting(options.seed else Random.below(1_000_000))
  }

  show(if options.resume is none { sitting.game.opening() } else { sitting.game.reopening() })

  while not sitting.is_over {
    line = io.read_stdin_line(system.no_limit) catch e { return io.report(1, "hundred-years: {e}") }
    show(if line is some(typed) { sitting.answer(typed) } else { sitting.answer("quit") })
  }

  0
}
