// What happens after the verdict.
import server/scenarios { HostProcess, run_command, start_command }
import ./main { with_tool }
import ./player {
  Note, Played, called_false, count_false, false_notes, play_to_verdict, start_game,
}
import ./question { Number }
import ./rules { Rules, all_rules }
import ./voice

fn asking_again(top: Int) -> Text {
  "Give me a whole number from 1 to {top.with_commas()}, or press Enter.\n> "
}

// An appeal above the top is asked for again, and one for a number that she didn't name takes too
// many lies. conversation.tests ends each of its 24 games with this, to save playing them twice.
pub fn check_failed_appeal(sphinx: HostProcess, rules: Rules, notes: [Note], claimed: Int) {
  screen = sphinx.stdout()
  sphinx.type_text("{rules.top + 1}\n{claimed}\n")
  expect sphinx.wait_for_exit(1s) == 0
  lies = count_false(notes, claimed)
  times: Text = if lies == 1 { "once" } else { "{lies} times" }
  allowed = ["none", "one", "two", "three"][rules.lies_allowed]
  expect lies > rules.lies_allowed
  expect sphinx.stdout()
    == screen
      + asking_again(rules.top)
      + "\nThen you lied {times}, and the sphinx allows {allowed}:\n"
      + "{false_notes(notes, claimed)}\nShe eats you.\n"
}

test "a player who lied four times is shown all four" with scenarios {
  with_tool(() => {
    sphinx = start_command("")
    Played { told, notes } = play_to_verdict(sphinx, 271_828, [1, 9, 10, 20])
    expect not sphinx.stdout().contains("Your number is 271,828.")

    sphinx.type_text("0\n271,828\n")
    expect sphinx.wait_for_exit(1s) == 0
    (_, some(appeal)) =
      sphinx.stdout().cut_text(voice.not_a_number(1_000_000)) else panic("0 was accepted")
    expect appeal.contains("Then you lied 4 times") and called_false(appeal) == told
    expect appeal.ends_with("three:\n{false_notes(notes, 271_828)}\nShe eats you.\n")
  })
}

test "an appeal for any other number is shown all that was false of it" (
  secret: Number,
  claimed: Number,
) with scenarios {
  if claimed == secret { return }
  with_tool(() => {
    sphinx = start_command("")
    notes = play_to_verdict(sphinx, secret, []).notes
    check_failed_appeal(sphinx, Rules {}, notes, claimed)
  })
}

// Only 1 to 5 stand at the second question, but 9 is "4 or more" all the same.
test "an appeal judges \"or more\" by its words, even for a number that had fallen" with scenarios {
  with_tool(() => {
    first_lie = "\n  Question 1: is it 6 or more?\n  You said no.\n"
    second_lie = "\n  Question 2: is it 4 or more?\n  You said no.\n"
    (typed, expected) = each(
      ("n\ny\nn\n9\n", "once, and the sphinx allows none:\n{first_lie}"),
      ("n\nn\nn\nn\n9\n", "2 times, and the sphinx allows none:\n{first_lie}{second_lie}"),
    )

    screen = run_command("--top 10 --lies 0", input: typed).stdout
    expect screen.contains("(5 numbers still stand)\nIs your number 4 or more?\n")
    expect screen.ends_with("Then you lied {expected}\nShe eats you.\n")
  })
}

test "an appeal with a digit missing after its comma is asked for again" with scenarios {
  with_tool(() => {
    sphinx = start_command("")
    told = play_to_verdict(sphinx, 271_828, [1, 9, 10, 20]).told
    sphinx.type_text("271,82\n271,828\n")
    expect sphinx.wait_for_exit(1s) == 0
    (_, some(appeal)) = sphinx.stdout().cut_text(voice.invite_appeal) else panic("no appeal")
    expect called_false(appeal) == told
  })
}

// What a player might type after she has named 1.
type AppealLine = yes | muddled | drops | agrees

const appeal_lines: List<(Text, AppealLine)> = [
  ("y", :yes),
  ("Y", :yes),
  ("yes", :yes),
  (" YeS ", :yes),
  ("wrong", :muddled),
  ("none", :muddled),
  ("y y", :muddled),
  ("11", :muddled),  // This one is only for a top of 10.
  ("", :drops),
  ("n", :drops),
  ("No", :drops),
  ("q", :drops),
  ("1", :agrees),
]

// All that she should write after the appeal's first prompt.
fn appeal_screen(top: Int, lines: [AppealLine]) -> Text {
  again = asking_again(top)
  for at, line in lines {
    if line is :agrees { return "{again.repeat(at)}\nThat is what I said.\n" }
    if line is :drops or (line is :yes and lines[..at].has(:yes)) { return again.repeat(at) }
  }

  again.repeat(lines.size)
}

// In each of these games, she names 1 after this many noes.
table Game | options: Str        | top: Int  | noes: Int {
  smallest | "--top 10 --lies 0" | 10        | 4
  largest  | ""                  | 1_000_000 | 28
}

fn check_appeal(game: Game, typed: [Text]) {
  meanings = Map.of_pairs(appeal_lines)
  input = "n\n".repeat(game.noes) + typed.map(line => "{line}\n").join("")
  played = run_command(game.options, input: input)
  (_, some(appeal)) = played.stdout.cut_text("{voice.invite_appeal}> ") else panic("no appeal")
  expect appeal
    == appeal_screen(game.top, typed.map(line => meanings.get(line) else panic("an unknown line")))
  expect played.exit_code == 0 and played.stderr == ""
}

type AppealPick = Int where 0 <= it < appeal_lines.size

test "after the verdict, she asks again until she has a number or the appeal is dropped" (
  picks: List<AppealPick>,
) with scenarios {
  with_tool(() => check_appeal(:smallest, picks.map(pick => appeal_lines[pick].0)))
}

test "an appeal goes the same way in the default game" with scenarios {
  dropped: List<List<Text>> = [[], ["", "1"], ["q", "1"], ["n", "1"]]
  agreed: List<List<Text>> = [["1"], ["y", "1"], ["none", "1"], ["none", "none", "1"]]
  with_tool(() => check_appeal(:largest, each(dropped + agreed)))
}

// The input stays open, so it isn't its end that stops her.
test "in each game, a player who only says yes is asked again once, and then it ends"
    with scenarios {
  with_tool(() => {
    rules = each(all_rules)
    sphinx = start_game(rules)
    sphinx.type_text("y\n".repeat(100))
    expect sphinx.wait_for_exit(1s) == 0
    expect sphinx.stdout().ends_with("{voice.invite_appeal}> {asking_again(rules.top)}")
  })
}
