// A Hundred Helping Hands: reads the player's lines, and prints the village's answers.
import cli
import io
import ./session
import ./village { Village }

// Build up a farm in a village whose only currency is remembered help.
data Options {
  seed: Int?,  // play the village with this number, and not a random one
}

Options is cli.Cli { seed as "--seed N" }

fn play(seed: Int) {
  var village = Village(seed), input = io.stdin()
  Console.print("{session.welcome(village)}\nThis is village number {seed}. What will you do?")
  while input.read_line() is some(line) {
    response = session.respond(edit village, line.utf8_lossy())
    Console.print(
      if response.is_last { response.text.trim_end() } else { "{response.text}\nWhat will you do?" }
    )
    if response.is_last { return }
  }
}

fn main() -> u8 {
  options = cli.read<Options>("helping-hands") catch e { return cli.report(e) }
  play(options.seed else Random.below(100_000)) catch e {
    return io.report(1, "helping-hands: {e}")
  }

  0
}
