// sphinx [--top N] [--lies K] [self-play [--games N] [--liar NAME] [--seed N]]
//
// Finds the player's number by yes-or-no questions, in spite of up to three lies.
import cli
import io
import ./command_line { SelfPlay }
import ./conversation { Unfinished, has_io_failed, play_with_person }
import ./self_play

// Returns the exit code.
fn play_with_liars(request: SelfPlay) -> u8 {
  SelfPlay { rules, tactics, games, .. } = request
  seed = request.seed else u64(Random.below(1_000_000_000))
  start = Clock.monotonic()
  outcomes = self_play.run(rules, tactics, games, seed)
  seconds = (Clock.monotonic() - start).float_seconds()
  io.write_stdout(self_play.report(rules, outcomes))
  io.write_stdout("That took {seconds.to_fixed(2)} seconds, with --seed {seed}.\n")
  if self_play.total(outcomes).won == games { return 0 }
  io.report(1, "sphinx: a verdict was wrong")
}

fn run() -> u8 {
  // A request for a game always starts one.
  claim after command_line.read returned :play(_) { play_with_person called }

  // Either kind of play has just the rules that were chosen, and self-play has the count too.
  claim before play_with_person(played) {
    last command_line.read returned :play(chosen) and chosen == played
  }

  claim before self_play.run(played, _, games, _) {
    last command_line.read returned :self_play(chosen)
      and chosen.rules == played
      and chosen.games == games
  }

  match command_line.read() {
    :play(rules) => play_with_person(rules)
    :self_play(request) => return play_with_liars(request)
    // The help is written here, so that a failure to write it has the same exit code as any other.
    :help(text) => io.write_stdout(text)
    :refused(problem) => return cli.report(problem)
  }

  0
}

fn main() -> u8 {
  // `has_io_failed` sees every read and write. With `prints_help: false`, cli prints nothing here.
  claim never uses Stdin except [io.read_stdin_line]
  claim never uses Stdout except [io.write_stdout, cli.read, cli.report]
  claim if has_io_failed() { result == 2 }
  claim if conversation.read_answer failed Unfinished.input_ended { result == 1 }

  // No liar can beat her, so no test can reach a wrong verdict.
  claim if io.write_stdout never failed {
    every self_play.run(_, _, games, _) returned outcomes {
      result == if self_play.total(outcomes).won == games { 0 } else { 1 }
    }
  }

  run() catch e {
    match e {
      Unfinished(_) => io.report(1, "sphinx: the input ended before the game did")
      io.Error(reason) => io.report(2, "sphinx: {reason}")
    }
  }
}
