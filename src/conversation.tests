// What a player reads, from the greeting to the verdict. What follows is in appeal.tests.
import server/scenarios { run_command, start_command }
import ./appeal { check_failed_appeal }
import ./main { with_tool }
import ./player { Played, called_false, false_notes, play_to_verdict, start_game }
import ./question { Number }
import ./rules { all_rules }

test "she gives the rules before the first question" with scenarios {
  with_tool(() => {
    (rules, _) = run_command("", input: "q\n").stdout.cut_text("Question 1 ")
    expect rules.contains(
      each(
        "from 1 to 1,000,000,",
        "33 questions at most",
        "lie to me three times",
        "includes both of its ends",
      )
    )
  })
}

type Turn = Int where 1 <= it <= 33
type LyingTurns = List<Turn> where it.size <= 3

test "a player who reads the screen is told their number and their lies" (
  secret: Number,
  lie_at: LyingTurns,
) with scenarios {
  with_tool(() => {
    sphinx = start_command("")
    Played { told, notes } = play_to_verdict(sphinx, secret, lie_at.map(turn => Int(turn)))
    sphinx.type_text("\n")
    expect sphinx.wait_for_exit(1s) == 0
    expect sphinx.stdout().contains("Your number is {secret.with_commas()}.\n")
    expect called_false(sphinx.stdout()) == told
    expect sphinx.stdout().contains(
      ["You never lied", "You lied once", "You lied twice", "You lied three times"][told.size]
    )
    expect sphinx.stdout().ends_with("{false_notes(notes, secret)}{voice.invite_appeal}> ")
  })
}

test "in each game, a player is told their number and their lies, and nothing untrue" (
  drawn: Number,
  lie_at: [Turn; 3],
) with scenarios {
  set_time_limit(120s)
  with_tool(() => {
    for rules in all_rules {
      sphinx = start_game(rules)
      secret = (drawn - 1) % rules.top + 1
      turns = lie_at[..rules.lies_allowed].map(turn => (turn - 1) % rules.promise() + 1)
      Played { told, notes } = play_to_verdict(sphinx, secret, turns, rules)
      screen = sphinx.stdout()
      expect screen.contains("Your number is {secret.with_commas()}.\n")
      expect called_false(screen) == told
      expect screen.contains("kept one lie for the road")
        == (told.size == 2 and rules.lies_allowed == 3)
      expect screen.ends_with("{false_notes(notes, secret)}{voice.invite_appeal}> ")
      check_failed_appeal(sphinx, rules, notes, secret % rules.top + 1)
    }
  })
}

test "a question with three ranges is shown whole, and listed whole if the answer was false"
    with scenarios {
  with_tool(() => {
    sphinx = start_command("")
    secret = 337_955
    Played { told, notes } = play_to_verdict(sphinx, secret, [21, 27, 30])
    expect told.any(turn => notes[turn - 1].ranges.size == 3)
    expect sphinx.stdout().contains("Your number is {secret.with_commas()}.\n")
    expect sphinx.stdout().ends_with("{false_notes(notes, secret)}{voice.invite_appeal}> ")
  })
}

test "she doesn't invite a fourth lie after saying that three are spent" with scenarios {
  with_tool(() => {
    sphinx = start_command("")
    _ = play_to_verdict(sphinx, 1000, [1, 2, 3])
    (_, some(later)) =
      sphinx.stdout().cut_text("Three lies are spent") else panic("no third accusation")
    expect not later.contains("If you have a lie left")
  })
}

test "a reply that isn't understood doesn't count as an answer" with scenarios {
  with_tool(() => {
    plain = run_command("", input: "y\n".repeat(33))
    asked = plain.stdout.count("Is your number")
    muddled = run_command("", input: "maybe\n\ny\n".repeat(asked) + "y\n".repeat(33 - asked))
    expect plain.exit_code == 0 and muddled.exit_code == 0
    expect muddled.stdout.replace("> {voice.not_understood}", "") == plain.stdout
  })
}
