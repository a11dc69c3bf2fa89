// What happens after the verdict.
import server/scenarios { run_command, start_command }
import ./main { with_tool }
import ./player { Played, called_false, count_false, false_notes, play_to_verdict, start_game }
import ./question { Number }
import ./rules { all_rules }
import ./voice

test "a player who lied four times is shown all four" with scenarios {
  with_tool(() => {
    sphinx = start_command("")
    Played { told, notes } = play_to_verdict(sphinx, 271_828, [1, 9, 10, 20])
    expect not sphinx.stdout().contains("Your number is 271,828.")

    sphinx.type_text("0\n271,828\n")
    expect sphinx.wait_for_exit(1s) == 0
    (_, some(appeal)) =
      sphinx.stdout().cut_text(voice.not_a_number(1_000_000)) else panic("0 was accepted")
    expect appeal.contains("Then you lied 4 times") and called_false(appeal) == told
    expect appeal.ends_with("three:\n{false_notes(notes, 271_828)}\nShe eats you.\n")
  })
}

test "an appeal for any other number is shown all that was false of it" (
  secret: Number,
  claimed: Number,
) with scenarios {
  if claimed == secret { return }
  with_tool(() => {
    sphinx = start_command("")
    notes = play_to_verdict(sphinx, secret, []).notes
    sphinx.type_text("{claimed}\n")
    expect sphinx.wait_for_exit(1s) == 0
    lies = count_false(notes, claimed)
    expect lies > 3
      and sphinx.stdout().ends_with(
        "> \nThen you lied {lies} times, and the sphinx allows three:\n{false_notes(notes, claimed)}\nShe eats you.\n"
      )
  })
}

// Only 1 to 5 stand at the second question, but 9 is "4 or more" all the same.
test "an appeal judges \"or more\" by its words, even for a number that had fallen" with scenarios {
  with_tool(() => {
    first_lie = "\n  Question 1: is it 6 or more?\n  You said no.\n"
    second_lie = "\n  Question 2: is it 4 or more?\n  You said no.\n"
    (typed, expected) = each(
      ("n\ny\nn\n9\n", "once, and the sphinx allows none:\n{first_lie}"),
      ("n\nn\nn\nn\n9\n", "2 times, and the sphinx allows none:\n{first_lie}{second_lie}"),
    )

    screen = run_command("--top 10 --lies 0", input: typed).stdout
    expect screen.contains("(5 numbers still stand)\nIs your number 4 or more?\n")
    expect screen.ends_with("Then you lied {expected}\nShe eats you.\n")
  })
}

test "an appeal with a digit missing after its comma is asked for again" with scenarios {
  with_tool(() => {
    sphinx = start_command("")
    told = play_to_verdict(sphinx, 271_828, [1, 9, 10, 20]).told
    sphinx.type_text("271,82\n271,828\n")
    expect sphinx.wait_for_exit(1s) == 0
    (_, some(appeal)) = sphinx.stdout().cut_text(voice.invite_appeal) else panic("no appeal")
    expect called_false(appeal) == told
  })
}

test "an appeal may be dropped, or may agree with the verdict" with scenarios {
  with_tool(() => {
    honest_about_1 = "n\n".repeat(28)
    dropped = run_command("", input: honest_about_1 + each("", "\n1\n", "q\n1\n", "n\n1\n"))
    expect dropped.exit_code == 0 and dropped.stdout.ends_with("{voice.invite_appeal}> ")
    agreed = run_command("", input: honest_about_1 + each("1\n", "y\n1\n"))
    expect agreed.stdout.ends_with("That is what I said.\n")
  })
}

test "an appeal asks again once for each line that isn't a number" with scenarios {
  with_tool(() => {
    muddled = each(1, 2)
    played = run_command("", input: "n\n".repeat(28) + "none\n".repeat(muddled) + "1\n")
    again = "Give me a whole number from 1 to 1,000,000, or press Enter.\n> ".repeat(muddled)
    expect played.exit_code == 0
    expect played.stdout.ends_with("{voice.invite_appeal}> {again}\nThat is what I said.\n")
  })
}

// What a player might type after she has named 1, in a game whose top is 10.
type AppealLine = yes | muddled | drops | agrees

const appeal_lines: List<(Text, AppealLine)> = [
  ("y", :yes),
  ("Y", :yes),
  ("yes", :yes),
  (" YeS ", :yes),
  ("wrong", :muddled),
  ("y y", :muddled),
  ("11", :muddled),
  ("", :drops),
  ("No", :drops),
  ("q", :drops),
  ("1", :agrees),
]

// All that she should write after the appeal's first prompt.
fn appeal_screen(lines: [AppealLine]) -> Text {
  again = "Give me a whole number from 1 to 10, or press Enter.\n> "
  for at, line in lines {
    if line is :agrees { return "{again.repeat(at)}\nThat is what I said.\n" }
    if line is :drops or (line is :yes and lines[..at].has(:yes)) { return again.repeat(at) }
  }

  again.repeat(lines.size)
}

type AppealPick = Int where 0 <= it < appeal_lines.size

test "after the verdict, she asks again until she has a number or the appeal is dropped" (
  picks: List<AppealPick>,
) with scenarios {
  with_tool(() => {
    typed = picks.map(pick => "{appeal_lines[pick].0}\n").join("")
    played = run_command("--top 10 --lies 0", input: "n\n".repeat(4) + typed)
    (_, some(appeal)) = played.stdout.cut_text("{voice.invite_appeal}> ") else panic("no appeal")
    expect appeal == appeal_screen(picks.map(pick => appeal_lines[pick].1))
    expect played.exit_code == 0 and played.stderr == ""
  })
}

// The input stays open, so it isn't its end that stops her.
test "in each game, a player who only says yes is asked again once, and then it ends"
    with scenarios {
  with_tool(() => {
    rules = each(all_rules)
    sphinx = start_game(rules)
    sphinx.type_text("y\n".repeat(100))
    expect sphinx.wait_for_exit(1s) == 0
    again = "Give me a whole number from 1 to {rules.top.with_commas()}, or press Enter.\n> "
    expect sphinx.stdout().ends_with("{voice.invite_appeal}> {again}")
  })
}
