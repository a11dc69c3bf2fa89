// What a player reads, from the greeting to the verdict. What follows is in appeal.tests.
import server/scenarios { run_command, start_command }
import ./appeal { check_failed_appeal }
import ./main { with_tool }
import ./player { Played, called_false, false_notes, play_to_verdict, start_game }
import ./question { Number }
import ./rules { all_rules }

// She has named the secret and just the lies that were told, and is waiting for an appeal.
fn check_verdict(screen: Str, rules: Rules, secret: Int, played: Played) {
  Played { told, notes } = played
  expect screen.contains("Your number is {secret.with_commas()}.\n")
  expect called_false(screen) == told
  expect screen.contains(
    ["You never lied", "You lied once", "You lied twice", "You lied three times"][told.size]
  )
  expect screen.contains("kept one lie for the road")
    == (told.size == 2 and rules.lies_allowed == 3)
  expect screen.ends_with("{false_notes(notes, secret)}{voice.invite_appeal}> ")
}

type Turn = Int where 1 <= it <= 33
type LyingTurns = List<Turn> where it.size <= 3

test "with no options, a player may lie up to three times, and leave by pressing Enter" (
  secret: Number,
  lie_at: LyingTurns,
) with scenarios {
  with_tool(() => {
    sphinx = start_command("")
    played = play_to_verdict(sphinx, secret, lie_at.map(turn => Int(turn)))
    sphinx.type_text("\n")
    expect sphinx.wait_for_exit(1s) == 0
    check_verdict(sphinx.stdout(), Rules {}, secret, played)
  })
}

test "in each game, a player is told their number and their lies, and nothing untrue" (
  drawn: Number,
  lie_at: [Turn; 3],
) with scenarios {
  set_time_limit(120s)
  with_tool(() => {
    for rules in all_rules {
      sphinx = start_game(rules)
      secret = (drawn - 1) % rules.top + 1
      turns = lie_at[..rules.lies_allowed].map(turn => (turn - 1) % rules.promise() + 1)
      played = play_to_verdict(sphinx, secret, turns, rules)
      check_verdict(sphinx.stdout(), rules, secret, played)
      check_failed_appeal(sphinx, rules, played.notes, secret % rules.top + 1)
    }
  })
}

test "a question with three ranges is shown whole, and listed whole if the answer was false"
    with scenarios {
  with_tool(() => {
    sphinx = start_command("")
    secret = 337_955
    played = play_to_verdict(sphinx, secret, [21, 27, 30])
    expect played.told.any(turn => played.notes[turn - 1].ranges.size == 3)
    check_verdict(sphinx.stdout(), Rules {}, secret, played)
  })
}

test "she doesn't invite a fourth lie after saying that three are spent" with scenarios {
  with_tool(() => {
    sphinx = start_command("")
    _ = play_to_verdict(sphinx, 1000, [1, 2, 3])
    (_, some(later)) =
      sphinx.stdout().cut_text("Three lies are spent") else panic("no third accusation")
    expect not later.contains("If you have a lie left")
  })
}

test "a reply that isn't understood doesn't count as an answer" with scenarios {
  with_tool(() => {
    plain = run_command("", input: "y\n".repeat(33))
    asked = plain.stdout.count("Is your number")
    muddled = run_command("", input: "maybe\n\ny\n".repeat(asked) + "y\n".repeat(33 - asked))
    expect plain.exit_code == 0 and muddled.exit_code == 0
    expect muddled.stdout.replace("> {voice.not_understood}", "") == plain.stdout
  })
}
