// Few Words at Altitude: reads the player's lines, and prints what follows from each.
import cli
import io
import ./game { Game }
import ./guide
import ./script { Line }

// Climb with a partner as the air shortens your sentences.
data Options {}

Options is cli.Cli

fn show(lines: [Line], is_typed: Bool) {
  for line in lines {
    // A terminal already shows what the player typed.
    if is_typed and line is :speech(speech) and speech.speaker is :player { continue }
    Console.print(line.text())
  }
}

fn climb() {
  is_typed = Terminal.is_terminal(:input) and Terminal.is_terminal(:output)
  for row in guide.help { Console.print(row) }
  var game = Game(), input = io.stdin()
  loop {
    show(game.take_lines(), is_typed)
    if game.is_over { return }
    if is_typed { io.write_stdout(game.prompt()) }
    if input.read_line() is some(line) { game.play(line.utf8_lossy()) } else { game.quit() }
  }
}

fn main() -> u8 {
  _ = cli.read<Options>("few-words") catch e { return cli.report(e) }
  climb() catch e { return io.report(1, "few-words: {e}") }
  0
}
