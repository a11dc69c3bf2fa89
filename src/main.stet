// sphinx
//
// Finds the player's number by yes-or-no questions, in spite of up to three lies.
import cli
import io
import system
import ./game
import ./voice

// Think of a number up to a million. The sphinx will find it, even if you lie three times.
data Options {}

Options is cli.Cli

type Unfinished = walked_away | input_ended

fn read_line() -> List<u8>? {
  io.write_stdout(voice.prompt)
  io.read_stdin_line(system.no_limit)
}

// Asks again until it understands, so that a typing mistake never counts as an answer.
fn read_answer() -> Bool {
  loop {
    line = read_line() else fail Unfinished.input_ended
    match voice.parse_reply(line) {
      some(:yes) => return true
      some(:no) => return false
      some(:quit) => fail Unfinished.walked_away
      none => io.write_stdout(voice.not_understood)
    }
  }
}

fn play_with_person() {
  io.write_stdout(voice.greeting())
  verdict = game.play((question, candidates) => {
    io.write_stdout(voice.ask(question, candidates))
    read_answer()
  }) catch Unfinished.walked_away {
    io.write_stdout(voice.farewell)
    return
  }

  io.write_stdout(voice.pronounce(verdict))
}

fn main() -> u8 {
  _ = cli.read<Options>("sphinx") catch e { return cli.report(e) }
  play_with_person() catch e {
    return match e {
      Unfinished(_) => io.report(1, "sphinx: the input ended before the game did")
      io.Error(reason) => io.report(2, "sphinx: {reason}")
    }
  }

  0
}
