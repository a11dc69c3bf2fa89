// sphinx [--top N] [--lies K] [self-play [--games N] [--liar NAME] [--seed N]]
//
// Finds the player's number by yes-or-no questions, in spite of up to three lies.
import cli
import io
import system
import ./candidates { Candidates }
import ./game { Verdict }
import ./liar { Tactic }
import ./question { Question }
import ./rules { Rules, parse_rules }
import ./self_play
import ./voice

// Think of a number up to a million. The sphinx will find it, even if you lie three times.
data Options {
  // the highest number: 10, 100, 1,000, 10,000, 100,000 or 1,000,000 (the default)
  top: List<cli.AnyText>,
  // how many lies are allowed: 0, 1, 2 or 3 (the default)
  lies: List<cli.AnyText>,
  command: Command?,
}

type Command =
  | self_play(SelfPlay)  // watch the sphinx play against simulated liars

data SelfPlay {
  games: Text = "6000",  // how many games to play (at least 1)
  liar: Tactic?,         // play against this liar only
  seed: u64?,            // repeat the games of an earlier run
}

Options is cli.Cli { top as "--top N", lies as "--lies K", command as "COMMAND" }
SelfPlay is cli.Cli { games as "--games N", liar as "--liar", seed as "--seed N" }

type Unfinished = walked_away | input_ended

spec fn has_io_failed() -> Bool { io.write_stdout failed _ or io.read_stdin_line failed _ }

fn read_line() -> List<u8>? {
  io.write_stdout(voice.prompt)
  io.read_stdin_line(system.no_limit)
}

// Asks again until it understands, so that a typing mistake never counts as an answer.
fn read_answer() -> Bool {
  claim if succeeds {
    last io.read_stdin_line returned some(line)
      and voice.parse_reply(line) == if result { :yes } else { :no }
  }

  // It never passes over a reply that it understands.
  claim before io.read_stdin_line(_) {
    every io.read_stdin_line(_) returned line {
      line is some(typed) and voice.parse_reply(typed) is none
    }
  }

  // It gives up only at a q or at the end of the input, and never takes one for the other.
  claim (fails Unfinished.walked_away)
    == (last io.read_stdin_line returned some(line) and voice.parse_reply(line) == :quit)
  claim (fails Unfinished.input_ended) == (last io.read_stdin_line returned none)
  claim if has_io_failed() { fails io.Error }

  loop {
    line = read_line() else fail Unfinished.input_ended
    match voice.parse_reply(line) {
      some(:yes) => return true
      some(:no) => return false
      some(:quit) => fail Unfinished.walked_away
      none => io.write_stdout(voice.not_understood)
    }
  }
}

fn ask_person(remark: Str, question: Question, candidates: Candidates) -> Bool {
  claim before read_answer {
    last io.write_stdout(shown) returned _ and shown.ends_with(voice.ask(question, candidates))
  }

  claim never uses Stdin except [read_answer]
  claim read_answer.calls.size <= 1
  claim if succeeds { last read_answer returned is_yes and is_yes == result }

  io.write_stdout(remark + voice.ask(question, candidates))
  read_answer()
}

spec fn yeses_read() -> Int {
  io.read_stdin_line.calls.count(call => {
    call.result is some(some(line)) and voice.parse_reply(line) == :yes
  })
}

// The player has no appeal to make, or says yes to everything.
spec fn has_dropped_appeal() -> Bool {
  yeses_read() >= 2
    or io.read_stdin_line returned none
    or any io.read_stdin_line(_) returned some(line) {
      line.trim().is_empty() or voice.parse_reply(line) is some(:no) | some(:quit)
    }
}

// It's easy to misread a range, and so to tell a lie too many without knowing it.
fn hear_appeal(verdict: Verdict) {
  // An appeal is never lost: she answers the number that was typed, unless the player drops it.
  claim if succeeds and not has_dropped_appeal() {
    last io.read_stdin_line returned some(line)
      and voice.parse_number(line, verdict.rules.top) is some(number)
      and io.write_stdout(voice.answer_appeal(verdict, number)) returned _
  }

  // Once it's dropped she reads no more, so `yes | sphinx` isn't asked for a number forever.
  claim before io.read_stdin_line(_) { not has_dropped_appeal() }
  claim if has_io_failed() { fails io.Error }

  io.write_stdout(voice.invite_appeal)
  var has_said_yes = false
  while read_line() is some(line) and not line.trim().is_empty() {
    invariant yeses_read() == Int(has_said_yes)

    if voice.parse_reply(line) is some(reply) {
      // The first yes may mean that she's wrong, so she still asks for the number.
      if reply is not :yes or has_said_yes { return }
      has_said_yes = true
    } else if voice.parse_number(line, verdict.rules.top) is some(number) {
      io.write_stdout(voice.answer_appeal(verdict, number))
      return
    }

    io.write_stdout(voice.not_a_number(verdict.rules.top))
  }
}

// The verdict that the game reached has been written, just as the voice words it.
spec fn has_shown_verdict() -> Bool {
  last game.play returned verdict and io.write_stdout(voice.pronounce(verdict)) returned _
}

fn play_with_person(rules: Rules) {
  // Whatever is typed, she never runs out of questions or of numbers.
  claim never panics except ["deep recursion"]

  // The game that she describes and plays is the one that was chosen.
  claim before game.play(played, _) {
    played == rules and io.write_stdout(voice.greeting(rules)) returned _
  }

  // It gets to the verdict, unless the player leaves or the input or the output breaks.
  claim if succeeds {
    has_shown_verdict() or read_answer failed Unfinished.walked_away
  }

  claim if fails { has_io_failed() or read_answer failed Unfinished.input_ended }

  // What's recorded is the question that was just shown and the reply that was just read. The
  // heading was for the game as it then stood.
  claim before Candidates.record(candidates, answer) {
    last ask_person(_, shown, counted) returned is_yes
      and shown == answer.question
      and counted == candidates
      and is_yes == answer.is_yes
  }

  // No reply is lost.
  claim before ask_person(_, _, _) {
    after ask_person(_, _, _) returned _ { Candidates.record called }
  }

  // An appeal comes after the verdict, and is against that verdict.
  claim before hear_appeal(appealed) {
    has_shown_verdict() and last game.play returned verdict and appealed == verdict
  }

  // Every verdict can be appealed.
  claim if succeeds {
    hear_appeal returned _ or read_answer failed Unfinished.walked_away
  }

  // Nothing else can read a reply, and so lose it.
  claim never uses Stdin except [ask_person, hear_appeal]

  io.write_stdout(voice.greeting(rules))
  var banter = voice.Banter.new(rules)
  verdict = game.play(rules, (question, candidates) => {
    ask_person(banter.remark(candidates), question, candidates)
  }) catch Unfinished.walked_away {
    io.write_stdout(voice.farewell)
    return
  }

  io.write_stdout(voice.pronounce(verdict))
  hear_appeal(verdict)
}

// Returns the exit code.
fn play_with_liars(rules: Rules, options: SelfPlay) -> u8 {
  // It asks for as many games as were typed.
  claim before self_play.run(_, _, asked, _) {
    last self_play.parse_games(options.games) returned typed and typed == asked
  }

  games = self_play.parse_games(options.games) catch e {
    return cli.report(cli.invalid("sphinx", e.message))
  }

  seed = options.seed else u64(Random.below(1_000_000_000))
  tactics: List<Tactic> = if options.liar is some(tactic) { [tactic] } else { Tactic.all }
  start = Clock.monotonic()
  outcomes = self_play.run(rules, tactics, games, seed)
  seconds = (Clock.monotonic() - start).float_seconds()
  io.write_stdout(self_play.report(rules, outcomes))
  io.write_stdout("That took {seconds.to_fixed(2)} seconds, with --seed {seed}.\n")
  if self_play.total(outcomes).won == games { return 0 }
  io.report(1, "sphinx: a verdict was wrong")
}

fn run() -> u8 {
  // A command line with no command always starts a game, unless its --top or --lies is refused.
  claim after cli.read<Options>(_) returned options {
    options.command is not none or parse_rules failed _ or play_with_person called
  }

  // Neither kind of play starts with any rules but those that were chosen.
  claim before play_with_person(played) { last parse_rules returned chosen and chosen == played }
  claim before self_play.run(played, _, _, _) {
    last parse_rules returned chosen and chosen == played
  }

  // The help is written here, so that a failure to write it has the same exit code as any other.
  options = cli.read<Options>("sphinx", prints_help: false) catch e {
    if e.reason is not :help { return cli.report(e) }

    // cli says this of every List, but ours are only lists so that a second value can be refused.
    for line in e.help {
      io.write_stdout("{line}\n".replace(" (can be repeated)", ""))
    }

    return 0
  }

  rules = parse_rules(
    options.top.map(word => word.text()),
    options.lies.map(word => word.text()),
  ) catch e {
    return cli.report(cli.invalid("sphinx", e.message))
  }

  if options.command is some(:self_play(settings)) { return play_with_liars(rules, settings) }
  play_with_person(rules)
  0
}

fn main() -> u8 {
  // `has_io_failed` sees every read and write. With `prints_help: false`, cli prints nothing here.
  claim never uses Stdin except [io.read_stdin_line]
  claim never uses Stdout except [io.write_stdout, cli.read, cli.report]
  claim if has_io_failed() { result == 2 }
  claim if read_answer failed Unfinished.input_ended { result == 1 }

  // No liar can beat her, so no test can reach a wrong verdict.
  claim if io.write_stdout never failed {
    every self_play.run(_, _, games, _) returned outcomes {
      result == if self_play.total(outcomes).won == games { 0 } else { 1 }
    }
  }

  run() catch e {
    match e {
      Unfinished(_) => io.report(1, "sphinx: the input ended before the game did")
      io.Error(reason) => io.report(2, "sphinx: {reason}")
    }
  }
}
