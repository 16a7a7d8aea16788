// Reads the player's lines and prints the game's. This is the only module that uses ports.
import cli
import io
import system
import ./game { Game }
import ./page { Page }

// Teach shore dwellers a routine, and return each century to see what ceremony it has become.
data Options {
  seed: Int?,  // meet the same village as before
}

Options is cli.Cli { seed as "--seed N" }

fn show(page: Page) {
  for line in page.lines { Console.print(line) }
  if not page.lines.is_empty() { Console.print("") }
}

fn main() -> u8 {
  options = cli.read<Options>("hundred-years") catch e { return cli.report(e) }
  var game = Game(options.seed else Random.below(1_000_000))
  show(game.opening())

  while not game.is_over {
    line = io.read_stdin_line(system.no_limit) catch e { return io.report(1, "hundred-years: {e}") }
    show(if line is some(typed) { game.answer(typed) } else { game.answer("quit") })
  }

  0
}
