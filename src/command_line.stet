// Reads the command line, and words its help and its refusals.
import cli
import ./liar { Tactic }
import ./numerals { spells }
import ./rules { Lies, Rules, Top }

// Think of a number up to a million. The sphinx will find it, even if you lie three times.
data Options {
  // the highest number: 10, 100, 1,000, 10,000, 100,000 or 1,000,000 (the default)
  top: List<cli.AnyText>,
  // how many lies are allowed: 0, 1, 2 or 3 (the default)
  lies: List<cli.AnyText>,
  command: Command?,
}

type Command =
  | self_play(SelfPlayOptions)  // watch the sphinx play against simulated liars

data SelfPlayOptions {
  games: Text = "6000",  // how many games to play (at least 1)
  liar: Tactic?,         // play against this liar only
  seed: u64?,            // repeat the games of an earlier run
}

Options is cli.Cli { top as "--top N", lies as "--lies K", command as "COMMAND" }
SelfPlayOptions is cli.Cli { games as "--games N", liar as "--liar", seed as "--seed N" }

// What a command line asks for, once its options have been checked.
pub type Request = play(Rules) | self_play(SelfPlay) | help(Text) | refused(cli.Error)

pub data SelfPlay { rules: Rules, tactics: List<Tactic>, games: Games, seed: u64? }

pub type Games = Int where it >= 1

table Refusal    | message: LogLine {
  bad_top        | "--top has to be 10, 100, 1,000, 10,000, 100,000 or 1,000,000"
  bad_lies       | "--lies has to be 0, 1, 2 or 3"
  two_tops       | "--top was given two different values"
  two_lies       | "--lies was given two different values"
  bad_games      | "--games has to be an integer"
  games_overflow | "--games is out of range"
  too_few_games  | "--games must be at least 1"
}

pub fn read() -> Request {
  // A command line with no command always asks for a game, unless its --top or --lies is refused.
  claim after cli.read<Options>(_) returned options {
    options.command is not none or parse_rules failed _ or result is :play(_)
  }

  // A request has the rules and the count of games that were typed.
  claim if result is :play(rules) { last parse_rules returned chosen and chosen == rules }
  claim if result is :self_play(request) {
    last parse_rules returned chosen and chosen == request.rules
  }

  claim if result is :self_play(request) {
    last cli.read<Options> returned options
      and options.command is some(:self_play(typed))
      and last parse_games(typed.games) returned games
      and games == request.games
  }

  options = cli.read<Options>("sphinx", prints_help: false) catch e {
    return if e.reason is :help { :help(help_text(e.help)) } else { :refused(e) }
  }

  parse_request(options) catch refusal { :refused(cli.invalid("sphinx", refusal.message)) }
}

// cli says that every List can be repeated, but ours are only lists so that a second value can be
// refused.
fn help_text(lines: [LogLine]) -> Text {
  lines.map(line => "{line}\n".replace(" (can be repeated)", "")).join("")
}

fn parse_request(options: Options) -> Request {
  rules = parse_rules(options.top.map(word => word.text()), options.lies.map(word => word.text()))
  match options.command {
    none => :play(rules)
    some(:self_play(typed)) => :self_play(SelfPlay {
      rules,
      tactics: if typed.liar is some(tactic) { [tactic] } else { Tactic.all },
      games: parse_games(typed.games),
      seed: typed.seed,
    })
  }
}

// Takes every value that was given for each option, so that a later one can't hide an earlier one.
fn parse_rules(top_words: [Text], lies_words: [Text]) -> Rules {
  // No value is ignored.
  claim if succeeds {
    (every word in top_words { spells(word, result.top) })
      and every word in lies_words { spells(word, result.lies_allowed) }
  }

  // An option that isn't given has the owner's default, whatever the constants say.
  claim if succeeds and top_words.is_empty() { result.top == 1_000_000 }
  claim if succeeds and lies_words.is_empty() { result.lies_allowed == 3 }

  var rules = Rules {}
  for at, word in top_words {
    number = numerals.parse_strictly(word) else fail Refusal.bad_top
    top = Top.of(number) else fail Refusal.bad_top
    if at > 0 and top != rules.top { fail Refusal.two_tops }
    rules.top = top
  }

  for at, word in lies_words {
    number = numerals.parse_strictly(word) else fail Refusal.bad_lies
    lies = Lies.of(number) else fail Refusal.bad_lies
    if at > 0 and lies != rules.lies_allowed { fail Refusal.two_lies }
    rules.lies_allowed = lies
  }

  rules
}

fn parse_games(word: Str) -> Games {
  // A count can be given back just as the report writes it.
  claim every games: Games {
    if word == decimal_with_commas(games) { succeeds and result == games }
  }

  // Otherwise it has to be a plain integer.
  claim if word.to_int() is some(games) and games >= 1 { succeeds and result == games }
  claim if succeeds {
    word == decimal_with_commas(result) or word.to_int() == result
  }

  number = numerals.parse(word) catch e {
    fail if e is :too_large { Refusal.games_overflow } else { Refusal.bad_games }
  }

  Games.of(number) else fail Refusal.too_few_games
}
