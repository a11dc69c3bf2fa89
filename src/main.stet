// sphinx [--top N] [--lies K] [self-play [--games N] [--liar NAME] [--seed N]]
//
// Finds the player's number by yes-or-no questions, in spite of up to three lies.
import cli
import io
import ./conversation { Unfinished, has_io_failed, play_with_person }
import ./liar { Tactic }
import ./rules { Rules, parse_rules }
import ./self_play

// Think of a number up to a million. The sphinx will find it, even if you lie three times.
data Options {
  // the highest number: 10, 100, 1,000, 10,000, 100,000 or 1,000,000 (the default)
  top: List<cli.AnyText>,
  // how many lies are allowed: 0, 1, 2 or 3 (the default)
  lies: List<cli.AnyText>,
  command: Command?,
}

type Command =
  | self_play(SelfPlay)  // watch the sphinx play against simulated liars

data SelfPlay {
  games: Text = "6000",  // how many games to play (at least 1)
  liar: Tactic?,         // play against this liar only
  seed: u64?,            // repeat the games of an earlier run
}

Options is cli.Cli { top as "--top N", lies as "--lies K", command as "COMMAND" }
SelfPlay is cli.Cli { games as "--games N", liar as "--liar", seed as "--seed N" }

// Returns the exit code.
fn play_with_liars(rules: Rules, options: SelfPlay) -> u8 {
  // It asks for as many games as were typed.
  claim before self_play.run(_, _, asked, _) {
    last self_play.parse_games(options.games) returned typed and typed == asked
  }

  games = self_play.parse_games(options.games) catch e {
    return cli.report(cli.invalid("sphinx", e.message))
  }

  seed = options.seed else u64(Random.below(1_000_000_000))
  tactics: List<Tactic> = if options.liar is some(tactic) { [tactic] } else { Tactic.all }
  start = Clock.monotonic()
  outcomes = self_play.run(rules, tactics, games, seed)
  seconds = (Clock.monotonic() - start).float_seconds()
  io.write_stdout(self_play.report(rules, outcomes))
  io.write_stdout("That took {seconds.to_fixed(2)} seconds, with --seed {seed}.\n")
  if self_play.total(outcomes).won == games { return 0 }
  io.report(1, "sphinx: a verdict was wrong")
}

fn run() -> u8 {
  // A command line with no command always starts a game, unless its --top or --lies is refused.
  claim after cli.read<Options>(_) returned options {
    options.command is not none or parse_rules failed _ or play_with_person called
  }

  // Neither kind of play starts with any rules but those that were chosen.
  claim before play_with_person(played) { last parse_rules returned chosen and chosen == played }
  claim before self_play.run(played, _, _, _) {
    last parse_rules returned chosen and chosen == played
  }

  // The help is written here, so that a failure to write it has the same exit code as any other.
  options = cli.read<Options>("sphinx", prints_help: false) catch e {
    if e.reason is not :help { return cli.report(e) }

    // cli says this of every List, but ours are only lists so that a second value can be refused.
    for line in e.help {
      io.write_stdout("{line}\n".replace(" (can be repeated)", ""))
    }

    return 0
  }

  rules = parse_rules(
    options.top.map(word => word.text()),
    options.lies.map(word => word.text()),
  ) catch e {
    return cli.report(cli.invalid("sphinx", e.message))
  }

  if options.command is some(:self_play(settings)) { return play_with_liars(rules, settings) }
  play_with_person(rules)
  0
}

fn main() -> u8 {
  // `has_io_failed` sees every read and write. With `prints_help: false`, cli prints nothing here.
  claim never uses Stdin except [io.read_stdin_line]
  claim never uses Stdout except [io.write_stdout, cli.read, cli.report]
  claim if has_io_failed() { result == 2 }
  claim if conversation.read_answer failed Unfinished.input_ended { result == 1 }

  // No liar can beat her, so no test can reach a wrong verdict.
  claim if io.write_stdout never failed {
    every self_play.run(_, _, games, _) returned outcomes {
      result == if self_play.total(outcomes).won == games { 0 } else { 1 }
    }
  }

  run() catch e {
    match e {
      Unfinished(_) => io.report(1, "sphinx: the input ended before the game did")
      io.Error(reason) => io.report(2, "sphinx: {reason}")
    }
  }
}
