// The options, their refusals and the help.
import server/scenarios { CommandResult, run_command }
import ./main { with_tool }
import ./rules { all_rules }
import ./self_play { Outcome, Tally }

// The command played just these games, and reported them.
fn check_report(played: CommandResult, rules: Rules, tactics: [Tactic], games: Int, seed: u64) {
  expect played.stderr == "" and played.exit_code == 0
  outcomes = self_play.run(rules, tactics, games, seed)
  expect played.stdout.starts_with(self_play.report(rules, outcomes))
  expect played.stdout.ends_with("with --seed {seed}.\n")
}

fn check_refusal(command: Str, message: Str) {
  refused = run_command(command)
  expect refused.exit_code == 2 and refused.stdout == ""
  expect refused.stderr == "sphinx: {message} (see --help)\n"
}

test "each game can be chosen, with all of its top's commas or none" {
  rules = each(all_rules)
  top = each("{rules.top}", rules.top.with_commas())
  expect parse_rules([top], ["{rules.lies_allowed}"]) == rules
  expect parse_rules([top], []) == Rules { top: rules.top }
  expect parse_rules([], ["{rules.lies_allowed}"]) == Rules { lies_allowed: rules.lies_allowed }
}

test "any other top is refused" {
  word: Text =
    each("", "0", "1", "500", "10000000", "1,00", "1000,000", "10,", "010", "+10", " 10", "1e3")
  expect parse_rules([word], []) fails :bad_top
}

test "any other number of lies is refused" {
  word: Text = each("", "4", "-1", "-0", "+1", "01", "1.0", "one")
  expect parse_rules([], [word]) fails :bad_lies
}

test "an option may be repeated only with the same value" {
  expect parse_rules(["1000", "1,000"], ["2", "2"]) == Rules { top: 1000, lies_allowed: 2 }
  expect parse_rules(["1000000", "10"], []) fails :two_tops
  expect parse_rules([], ["1", "3"]) fails :two_lies
  expect parse_rules(["500", "10"], []) fails :bad_top
}

test "a bad top or number of lies is refused before a game starts" with scenarios {
  with_tool(() => {
    bad_top = "--top has to be 10, 100, 1,000, 10,000, 100,000 or 1,000,000"
    bad_lies = "--lies has to be 0, 1, 2 or 3"
    (command, message) = each(
      ("--top 500", bad_top),
      ("--top 010", bad_top),
      ("--top -x", bad_top),
      ("--top 500 self-play --top 100", bad_top),
      ("--lies -1", bad_lies),
      ("self-play --top 100 --lies 4", bad_lies),
      ("--top 10 self-play --top 100", "--top was given two different values"),
      ("self-play --top 10 --top 100", "--top was given two different values"),
      ("--lies 1 --lies 2", "--lies was given two different values"),
    )

    check_refusal(command, message)
  })
}

test "self-play takes a count, a liar and a seed" with scenarios {
  with_tool(() => {
    played = run_command("self-play --games 20 --liar cunning --seed 5")
    check_report(played, Rules {}, [:cunning], 20, 5)

    expect run_command("self-play --games 1").stdout.contains("in 1 of 1 game.")
    expect run_command("self-play --games 0").exit_code == 2
    expect run_command("self-play --liar nobody").exit_code == 2
  })
}

test "a count of games may have all of its commas" with scenarios {
  with_tool(() => {
    (typed, games) = each(("1,000", 1000), ("12,345", 12_345))
    played = run_command("self-play --top 10 --lies 0 --games {typed} --seed 1")
    check_report(played, Rules { top: 10, lies_allowed: 0 }, Tactic.all, games, 1)
  })
}

test "any count of games in a report can be given back as it's written" (games: Games) {
  written =
    self_play.report(Rules {}, [Outcome { tactic: :eager, tally: Tally { games, won: games } }])

  // The row and the last line each have the games played and the games won.
  counts = written.words().filter(word => word[0] is '1'..='9')
  expect counts.map(word => parse_games(word)) == [games, games, games, games]
}

test "a count of games with no comma may have a plus or leading zeros" with scenarios {
  with_tool(() => {
    typed = each("+7", "007")
    expect run_command("self-play --games {typed}").stdout.contains("in 7 of 7 games.")
  })
}

test "a bad count of games is refused, and so is a seed with commas" with scenarios {
  with_tool(() => {
    (option, message) = each(
      ("--games 0", "--games must be at least 1"),
      ("--games -1", "--games must be at least 1"),
      ("--games 1e3", "--games has to be an integer"),
      ("--games=", "--games has to be an integer"),
      ("--games 9223372036854775808", "--games is out of range"),
      ("--games 9,223,372,036,854,775,808", "--games is out of range"),
      ("--seed 1,000", "--seed has to be an integer"),
    )

    check_refusal("self-play {option}", message)
  })
}

test "a count of games with a comma out of place is refused" with scenarios {
  with_tool(() => {
    typed = each("1,00", "1000,000", ",100", "100,", "0,100", "01,000", "+1,000", "1,,000", ",")
    check_refusal("self-play --games {typed}", "--games has to be an integer")
  })
}

test "self-play takes the last of a repeated count, liar or seed" with scenarios {
  with_tool(() => {
    first = each("3", "1,000", "1,00", "none")
    played = run_command(
      "self-play --games {first} --liar eager --seed 4 --games 20 --liar cunning --seed 5"
    )
    check_report(played, Rules {}, [:cunning], 20, 5)
  })
}

test "self-play draws a new seed each time, and sets every liar to play" with scenarios {
  with_tool(() => {
    first = run_command("self-play --games 6")
    second = run_command("self-play --games 6")
    expect first.stdout.cut_text("--seed ").1 != second.stdout.cut_text("--seed ").1
    seed = first.stdout.cut_text("--seed ").1?.trim_suffix(".\n").to_u64() else panic("no seed")
    check_report(first, Rules {}, Tactic.all, 6, seed)
  })
}

test "self-play takes the top and the lies, before its name or after it" with scenarios {
  with_tool(() => {
    command = each(
      "self-play --top 1,000 --lies 1",
      "--top 1000 --lies 1 self-play",
      "--lies=1 self-play --top=1000",
    )

    played = run_command("{command} --games 20 --seed 5")
    check_report(played, Rules { top: 1000, lies_allowed: 1 }, Tactic.all, 20, 5)
  })
}

test "the help gives the values and defaults of the top and the lies, and no more" with scenarios {
  with_tool(() => {
    help = run_command(each("--help", "-h", "help", "self-play --help", "help self-play"))
    (option, about) = each(
      ("--top N", "the highest number: 10, 100, 1,000, 10,000, 100,000 or 1,000,000 (the default)"),
      ("--lies K", "how many lies are allowed: 0, 1, 2 or 3 (the default)"),
    )

    expect help.exit_code == 0
    expect help.stdout.cut_text(option).1?.cut('\n').0.trim() == about
  })
}

// The numbers and the choices that a line of the help names.
fn offered_values(line: Str) -> List<Text> {
  (about, choices) = line.cut_text("one of")
  words = about.words().filter(word => word.bytes.any(byte => byte.is_digit()))
    + (choices else "").words().list()
  words.map(word => "{word.trim_chars(ascii_set("(),"))}")
}

test "she accepts each value and each repeat that the help offers" with scenarios {
  with_tool(() => {
    command = each("", "self-play --games 1")
    help = run_command("{command} --help").stdout
    lines = help.lines().filter(line => line.starts_with("  --"))
    expect not lines.is_empty()
    for line in lines {
      (option, _) = line.trim().cut(' ')
      var offers = offered_values(line).map(value => "{option} {value}")
      expect offers.is_empty() == (option == "--seed")
      if line.contains("repeated") { offers.push(offers.join(" ")) }
      for offer in offers {
        played = run_command("{command} {offer}", input: "q\n")
        expect played.stderr == "" and played.exit_code == 0
      }
    }
  })
}
